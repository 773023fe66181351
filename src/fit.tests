// This takes 90 to 110 steps.
const position = Requirements {
  kind: :capacitor,
  min_value: 90,
  max_value: 110,
  min_rating: 50,
  lead_spacing: 5,
}

fn part(value: Amount, tolerance: Str) -> Spec {
  Spec {
    kind: :capacitor,
    value,
    tolerance: Tolerance.parse(tolerance) else panic("that's a tolerance"),
    rating: 50,
    lead_spacing: 5,
  }
}

test "a tolerance range may touch the allowed range's ends, but not pass them by any amount" {
  expect fits(part(100, "10%"), position)
  expect misfit(part(100, "-10.0001/+10%"), position) == :may_be_too_low
  expect misfit(part(100, "-10/+10.0001%"), position) == :may_be_too_high
  expect misfit(part(105, "5%"), position) == :may_be_too_high
}

test "a higher rating will do, but a wider lead spacing won't" {
  exact = part(100, "0%")
  expect fits(Spec { ..exact, rating: 51 }, position)
  expect misfit(Spec { ..exact, rating: 49 }, position) == :underrated
  expect misfit(Spec { ..exact, lead_spacing: each(4, 6) }, position) == :wrong_lead_spacing
}

test "a plain capacitor can stand in for a polarized one, but not the other way around" {
  exact = part(100, "0%")
  expect fits(exact, Requirements { ..position, kind: :polarized_capacitor })
  expect misfit(Spec { ..exact, kind: each(:polarized_capacitor, :resistor) }, position)
    == :wrong_kind
}

test "the largest values don't overflow" {
  largest = 1_000_000_000_000_000_000
  any_value = Requirements { ..position, min_value: 0, max_value: largest }
  expect fits(part(largest, "-100/+0%"), any_value)
  expect misfit(part(largest, "-0/+1000%"), any_value) == :may_be_too_high
}
