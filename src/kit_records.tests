import ./approvals { Status }
import ./fit { Requirements, Spec }
import ./parts { Stock }
import ./quantity { Tolerance }

fn part(id: Int, stock: Stock) -> Part {
  tolerance = Tolerance { ppm_below: 0, ppm_above: 0 }
  exact = Spec { kind: :resistor, value: 1, tolerance, rating: 1, lead_spacing: 1 }
  Part {
    id: Id<Parts>(id),
    sku: "P{id}",
    description: "",
    spec: exact,
    stock,
    reserved: 0,
    revision: 1,
  }
}

// Position 7 is at revision 2. Its usual part has run out, and part 2 fits it.
pub fn records(position: Int, revision: Int, status: Status) -> KitRecords {
  r7 = Position {
    id: Id<Positions>(7),
    kit_id: Id<Kits>(1),
    label: "R7",
    usual_part_id: Id<Parts>(1),
    requirements: Requirements {
      kind: :resistor,
      min_value: 1,
      max_value: 1,
      min_rating: 1,
      lead_spacing: 1,
    },
    revision: 2,
  }

  approval = Approval {
    id: 1,
    position_id: Id<Positions>(position),
    revision,
    part_id: Id<Parts>(2),
    status,
    approved_by: 1,
    approved_at: Moment.epoch(),
    ended_at: none,
  }

  KitRecords { positions: [r7], approvals: [approval], parts: [part(1, 0), part(2, 5)] }
}

test "an approval that was read only counts if it's active, and for this position and revision" {
  expect records(7, 2, :active).plan(1).picks.map(pick => pick.part.sku) == ["P2"]
  expect records(8, 2, :active).plan(1) fails Shortage { .. }
  expect records(7, 1, :active).plan(1) fails Shortage { .. }
  expect records(7, 2, each(:withdrawn, :canceled)).plan(1) fails Shortage { .. }
}
