import ./access { Kits, Positions }
import ./fit { Requirements, Spec }
import ./parts { Stock }
import ./quantity { Amount, Tolerance }

fn part(id: Int, stock: Stock, value: Amount = 100) -> Part {
  tolerance = Tolerance { ppm_below: 0, ppm_above: 0 }
  Part {
    id: Id<Parts>(id),
    sku: "P{id}",
    description: "",
    spec: Spec { kind: :resistor, value, tolerance, rating: 1, lead_spacing: 1 },
    stock,
  }
}

fn slot(id: Int, usual: Part, approved: [Part] = []) -> Slot {
  position = Position {
    id: Id<Positions>(id),
    kit_id: Id<Kits>(1),
    label: "R{id}",
    usual_part_id: usual.id,
    requirements: Requirements {
      kind: :resistor,
      min_value: 90,
      max_value: 110,
      min_rating: 1,
      lead_spacing: 1,
    },
    revision: 1,
  }

  Slot { position, usual, approved }
}

fn summary(slots: [Slot], boxes: Boxes) -> Text {
  packed = plan(slots, boxes) catch shortage {
    return "short of {shortage.unfilled.map(slot => slot.position.label).join(",")}"
  }

  packed.lines.map(line => "{line.part.sku}:{line.labels.join(",")}").join(" ")
}

test "a substitute is only used where the usual part runs short" {
  (usual, spare) = (part(1, 20), part(2, 100))
  slots = [slot(1, usual, [spare]), slot(2, usual)]
  expect summary(slots, 10) == "P1:R1,R2"
  expect summary(slots, 11) == "P2:R1 P1:R2"
  expect summary(slots, 21) == "short of R2"
}

test "a substitute's stock also has to cover the positions where it's the usual part" {
  (missing, spare) = (part(1, 0), part(2, 20))
  slots = [slot(1, missing, [spare]), slot(2, spare)]
  expect summary(slots, 10) == "P2:R1,R2"
  expect summary(slots, 11) == "short of R1"
}

test "a part that doesn't fit isn't packed, even if it's the usual one or is approved" {
  (too_high, spare) = (part(1, 100, 111), part(2, 100))
  expect summary([slot(1, too_high, [spare])], 1) == "P2:R1"
  expect summary([slot(1, part(3, 0), [too_high])], 1) == "short of R1"
}

expect summary([], 1) == ""
expect summary([slot(1, part(1, 1_000_000_000_000))], each(1, 1_000_000_000)) == "P1:R1"
