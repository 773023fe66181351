import ./access { Kits, Positions }
import ./fit { Requirements, Spec }
import ./parts { Stock }
import ./quantity { Amount, Tolerance }

fn part(id: Int, stock: Stock, value: Amount = 100) -> Part {
  tolerance = Tolerance { ppm_below: 0, ppm_above: 0 }
  Part {
    id: Id<Parts>(id),
    sku: "P{id}",
    description: "",
    spec: Spec { kind: :resistor, value, tolerance, rating: 1, lead_spacing: 1 },
    stock,
    reserved: 0,
    revision: 1,
  }
}

fn slot(id: Int, usual: Part, approved: [Part] = []) -> Slot {
  position = Position {
    id: Id<Positions>(id),
    kit_id: Id<Kits>(1),
    label: "R{id}",
    usual_part_id: usual.id,
    requirements: Requirements {
      kind: :resistor,
      min_value: 90,
      max_value: 110,
      min_rating: 1,
      lead_spacing: 1,
    },
    revision: 1,
  }

  Slot { position, usual, approved }
}

fn summary(slots: [Slot], boxes: Boxes) -> Text {
  packed = plan(slots, boxes) catch shortage {
    return "short of {shortage.unfilled.map(slot => slot.position.label).join(",")}"
  }

  packed.lines.map(line => "{line.part.sku}:{line.labels.join(",")}").join(" ")
}

test "a substitute is only used where the usual part runs short" {
  (usual, spare) = (part(1, 20), part(2, 100))
  slots = [slot(1, usual, [spare]), slot(2, usual)]
  expect summary(slots, 10) == "P1:R1,R2"
  expect summary(slots, 11) == "P2:R1 P1:R2"
  expect summary(slots, 21) == "short of R2"
}

test "a substitute's stock also has to cover the positions where it's the usual part" {
  (missing, spare) = (part(1, 0), part(2, 20))
  slots = [slot(1, missing, [spare]), slot(2, spare)]
  expect summary(slots, 10) == "P2:R1,R2"
  expect summary(slots, 11) == "short of R1"
}

test "pieces that are reserved aren't packed" {
  (usual, spare) = (Part { ..part(1, 30), reserved: 20 }, Part { ..part(2, 30), reserved: 19 })
  slots = [slot(1, usual, [spare])]
  expect summary(slots, 10) == "P1:R1"
  expect summary(slots, 11) == "P2:R1"
  expect summary(slots, 12) == "short of R1"
}

test "a part that doesn't fit isn't packed, even if it's the usual one or is approved" {
  (too_high, spare) = (part(1, 100, 111), part(2, 100))
  expect summary([slot(1, too_high, [spare])], 1) == "P2:R1"
  expect summary([slot(1, part(3, 0), [too_high])], 1) == "short of R1"
}

expect summary([], 1) == ""
expect summary([slot(1, part(1, 1_000_000_000_000))], each(1, 1_000_000_000)) == "P1:R1"

type Few = Int where 0 <= it <= 3

// `plan` checks its own answer, so this tests that the solver always finds one that passes.
test "every small kit gets a plan or a shortage" (
  positions: [(Few, [Bool; 4]); 6],
  stock: [Few; 4],
  has_misfit: Bool,
) {
  shelf = List.filled_by(
    4,
    at => part(at, stock[at] * 2 + 1, if has_misfit and at == 0 { 1 } else { 100 }),
  )
  slots = List.filled_by(6, at => {
    (usual, is_approved) = positions[at]
    slot(
      at,
      shelf[usual],
      shelf.filter(other => other.id != shelf[usual].id and is_approved[other.id.value]),
    )
  })

  for size in 1..=6 { expect summary(slots[..size], each(1, 2)) != "" }
}

// Position n takes part n or part n + 1, and there's one of each but for the missing part 0.
test "a shortage is passed along the longest chain of positions" {
  set_time_limit(120s)
  size = 200
  var slots = List.filled_by(size, at => slot(at, part(at, min(at, 1)), [part(at + 1, 1)]))
  if each(false, true) { slots.reverse() }
  expect plan(slots, 1).corrections.size == size

  slots.push(slot(size, part(size, 1)))
  expect plan(slots, 1) fails Shortage { unfilled: [_] }
}

test "the check refuses a way that's needlessly worse or over the stock, whatever the prices" {
  (usual, spare) = (part(1, 1), part(2, 2))
  slots = [slot(1, usual, [spare]), slot(2, usual, [spare])]
  expect prices_show_best([usual, spare], Map.of_pairs([(usual.id, 1)]), slots, 1)

  prices: Prices = Map.of_pairs([(usual.id, each(0..5)), (spare.id, each(0..5))])
  ways: List<Way> = [
    [spare, spare],
    [usual, none],
    [none, none],
    [usual, usual],
    [usual, part(3, 9)],
  ]
  for way in ways { expect not prices_show_best(way, prices, slots, 1) }
}
