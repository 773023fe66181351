// A kit's positions, approvals and parts, as they are now. A new list is worked out from these
// rows, and a run's parts are checked against them. A proof can't see what a query does, so which
// approvals count is decided here, from the rows' own columns. A query that read too many couldn't
// get a part packed.
import sql { Row }
import server/db { Tx }
import server/row_ids { Id }
import ./access { Kits, Parts, Positions }
import ./approvals { Approval }
import ./fit
import ./kits { Boxes }
import ./packing { Plan, Shortage, Slot }
import ./parts { Part }
import ./positions { Position }

pub type KitRecords {
  pub readonly positions: List<Position>,
  approvals: List<Approval>,
  pub readonly parts: List<Part>,
}

pub fn load(edit tx: Tx, kit_id: Id<Kits>) -> KitRecords {
  in_kit =
    tx.all<Position>("select * from {access.positions()} where kit_id = {kit_id} order by id")
  active = tx.all<Approval>("""
    select * from {access.approvals()}
    where position_id = any({in_kit.map(position => position.id)}) and status = 'active'
    order by id
    """)

  var part_ids = Set.of(in_kit.map(position => position.usual_part_id))
  part_ids.extend(active.map(approval => approval.part_id))
  named = tx.all<Part>("select * from {access.parts()} where id = any({part_ids.keys()})")
  KitRecords { positions: in_kit, approvals: active, parts: named }
}

pub fn KitRecords.plan(self, boxes: Boxes) -> Plan {
  // Each position gets one of the parts that were read, and it's safe there.
  claim if succeeds {
    result.picks.size == @positions.size and every at, pick in result.picks {
      pick.position == @positions[at]
        and pick.usual.id == pick.position.usual_part_id
        and @parts.has(pick.part)
        and fit.is_safe(pick.part.spec, pick.position.requirements)
    }
  }

  // No substitute is packed without an active approval of that part, for that very position, as
  // its requirements now stand.
  claim if succeeds {
    every pick in result.picks {
      pick.part.id == pick.position.usual_part_id or any approval in @approvals {
        approval.part_id == pick.part.id and is_in_force(approval, pick.position)
      }
    }
  }

  // All that packing.plan claims holds here too, of slots that leave out no approval in force.
  claim if succeeds {
    packing.plan(@slots(), boxes) returns made and result == made
  }

  claim if fails Shortage(shortage) {
    packing.plan(@slots(), boxes) fails Shortage(reported) and shortage == reported
  }

  packing.plan(@slots(), boxes)
}

// The part that a run puts in a position.
pub data Placement { position_id: Id<Positions>, part_id: Id<Parts> }
pub Placement is Row

// Whether a box can be packed like this now. The placements are in order of their positions' ids.
pub fn KitRecords.allows(self, placements: [Placement]) -> Bool {
  // Each position gets one part, which is safe there, and is its usual one or is actively approved.
  claim if result {
    placements.size == @positions.size and every at, position in @positions {
      placements[at].position_id == position.id and @may_place(placements[at].part_id, position)
    }
  }

  slots = @slots()
  if placements.size != slots.size { return false }
  for at, slot in slots {
    Placement { position_id, part_id } = placements[at]
    if position_id != slot.position.id { return false }
    part = if part_id == slot.usual.id {
      slot.usual
    } else {
      slot.approved.first_where(approved => approved.id == part_id) else return false
    }

    if not fit.fits(part.spec, slot.position.requirements) { return false }
  }

  true
}

pub spec fn KitRecords.may_place(self, part_id: Id<Parts>, position: Position) -> Bool {
  (any part in @parts {
    part.id == part_id and fit.is_safe(part.spec, position.requirements)
  })
    and (part_id == position.usual_part_id or any approval in @approvals {
      approval.part_id == part_id and is_in_force(approval, position)
    })
}

spec fn is_in_force(approval: Approval, position: Position) -> Bool {
  approval.status == :active
    and approval.position_id == position.id
    and approval.revision == position.revision
}

fn KitRecords.slots(self) -> List<Slot> {
  claim result.size == @positions.size
  claim every at, slot in result { slot.position == @positions[at] and @has_right_parts(slot) }

  parts_by_id = Map.of(@parts, part => (part.id, part))
  prove every id, part in parts_by_id { part.id == id and @parts.has(part) }
  approved = approved_ids(@approvals)
  var slots = List<Slot>()
  for at, position in @positions {
    invariant slots.size == at
    invariant every done, slot in slots {
      slot.position == @positions[done] and @has_right_parts(slot)
    }

    ids = approved.get((position.id, position.revision)) else []
    slots.push(Slot {
      position,
      usual: named_part(parts_by_id, position.usual_part_id),
      approved: ids.map(id => named_part(parts_by_id, id)),
    })
  }

  slots
}

// The slot has its usual part, and each part with an approval in force, and no other.
spec fn KitRecords.has_right_parts(self, slot: Slot) -> Bool {
  slot.usual.id == slot.position.usual_part_id
    and @parts.has(slot.usual)
    and (every part in slot.approved {
      @parts.has(part) and any approval in @approvals {
        approval.part_id == part.id and is_in_force(approval, slot.position)
      }
    })
    and every approval in @approvals {
      if is_in_force(approval, slot.position) {
        any part in slot.approved { part.id == approval.part_id }
      }
    }
}

fn named_part(parts_by_id: Map<Id<Parts>, Part>, id: Id<Parts>) -> Part {
  parts_by_id.get(id) else panic("a foreign key keeps each part that's named")
}

// Groups the actively approved parts by their position and its revision.
fn approved_ids(approvals: [Approval]) -> Map<(Id<Positions>, Int), List<Id<Parts>>> {
  claim every position: Position {
    (result.get((position.id, position.revision)) else []) == ids_in_force(approvals, position)
  }

  var approved = Map<(Id<Positions>, Int), List<Id<Parts>>>()
  for approval in approvals {
    if approval.status == :active {
      approved.get_or_insert((approval.position_id, approval.revision), []).push(approval.part_id)
    }
  }

  approved
}

spec fn ids_in_force(approvals: [Approval], position: Position) -> [Id<Parts>] {
  approvals.filter(approval => is_in_force(approval, position)).map(approval => approval.part_id)
}
