// Decides whether an earlier run's list and slip may be used again, since the kit, its parts and
// its approvals may all have changed. They may if all of these hold:
//
// 1. The list has just the kit's labels, written as they are now.
// 2. Each position's part fits there, and is its usual one or is actively approved.
// 3. The slip names just the positions whose part isn't the usual one.
// 4. Each part that's taken is shown with the spec and description that it has now, and each "In
//    place of" names its position's usual part. How that usual part is worded isn't checked.
//
// Whether there's enough of each part is another question, which repeating.stet asks first.
import server/row_ids { Id }
import ./access { Parts }
import ./kit_records { KitRecords, Placement }
import ./packing_list { CorrectionView, LineView }
import ./parts { Part, PartFacts }
import ./written { WrittenSpec }

type Line = LineView<PartFacts>
type SlipEntry = CorrectionView<PartFacts>

// Returns the part for each of the kit's positions, or none if the list is outdated.
pub fn place_again(kit: KitRecords, lines: [Line], slip: [SlipEntry]) -> List<Placement>? {
  claim if result is some(placements) {
    placements == place_by_label(kit, parts_by_label(lines))
      and is_true_now(kit, lines, slip, placements)
  }

  placements = try place_by_label(kit, parts_by_label(lines))
  is_usable = kit.allows(placements)
    and slip_names_the_substitutes(kit, slip.map(entry => entry.position), placements)
    and wording_is_current(kit, lines, slip)
  if is_usable { placements } else { none }
}

// ## The rule, for proofs

// Points 2 to 4. `runs.save_new` requires them of every run, so a new list is proved to meet them
// too.
pub spec fn is_true_now(
  kit: KitRecords,
  lines: [Line],
  slip: [SlipEntry],
  placements: [Placement],
) -> Bool {
  placements.size == kit.positions.size
    and (every at, position in kit.positions {
      placements[at].position_id == position.id and kit.may_place(placements[at].part_id, position)
    })
    and (every label: Text {
      (any entry in slip { entry.position == label }) == is_substituted(kit, label, placements)
    })
    and is_truly_shown(kit, lines, slip)
}

pub spec fn is_substituted(kit: KitRecords, label: Text, placements: [Placement]) -> Bool {
  require placements.size == kit.positions.size

  any at, position in kit.positions {
    position.label == label and placements[at].part_id != position.usual_part_id
  }
}

pub spec fn is_truly_shown(kit: KitRecords, lines: [Line], slip: [SlipEntry]) -> Bool {
  (every line in lines { has_part_like(kit, line.part) }) and every entry in slip {
    has_part_like(kit, entry.use) and any position in kit.positions {
      position.label == entry.position and position.usual_part_id == entry.in_place_of.id
    }
  }
}

// Revisions aren't compared, since a part that's been changed back is the same again.
spec fn has_part_like(kit: KitRecords, shown: PartFacts) -> Bool {
  any part in kit.parts {
    part.id == shown.id
      and part.description == shown.description
      and WrittenSpec.of(part.spec) == shown.spec
  }
}

// ## The checks
// Point 2 is `KitRecords.allows`, since a report of packed boxes has to pass it too.

fn parts_by_label(lines: [Line]) -> Map<Text, Id<Parts>> {
  Map.of_pairs(lines.flat_map(line => line.positions.map(label => (label, line.part.id))))
}

// Point 1. Puts a list's parts in the positions that have their labels now.
fn place_by_label(kit: KitRecords, listed: Map<Text, Id<Parts>>) -> List<Placement>? {
  claim (result is not none) == every label: Text {
    listed.has(label) == any position in kit.positions { position.label == label }
  }

  claim if result is some(placements) {
    placements.size == kit.positions.size and every at, position in kit.positions {
      placements[at].position_id == position.id
        and listed.get(position.label) == placements[at].part_id
    }
  }

  labels = Set.of(kit.positions.map(position => position.label))
  if labels != Set.of(listed.keys()) { return none }
  kit.positions.map(position => {
    Placement { position_id: position.id, part_id: listed[position.label] }
  })
}

// Point 3.
fn slip_names_the_substitutes(kit: KitRecords, on_slip: [Text], placements: [Placement]) -> Bool {
  require placements.size == kit.positions.size

  // A builder is told of every part that differs from today's instructions, and of no other.
  claim result == every label: Text { on_slip.has(label) == is_substituted(kit, label, placements) }

  var differing = Set<Text>()
  for at, position in kit.positions {
    invariant every label: Text {
      differing.has(label) == any done in 0..at {
        kit.positions[done].label == label
          and placements[done].part_id != kit.positions[done].usual_part_id
      }
    }

    if placements[at].part_id != position.usual_part_id { differing.add(position.label) }
  }

  differing == Set.of(on_slip)
}

// Point 4.
fn wording_is_current(kit: KitRecords, lines: [Line], slip: [SlipEntry]) -> Bool {
  claim if result { is_truly_shown(kit, lines, slip) }

  parts_by_id = Map.of(kit.parts, part => (part.id, part))
  usual_parts = Map.of(kit.positions, position => (position.label, position.usual_part_id))
  lines.all(line => is_current(line.part, parts_by_id)) and slip.all(entry => {
    is_current(entry.use, parts_by_id) and usual_parts.get(entry.position) == entry.in_place_of.id
  })
}

fn is_current(shown: PartFacts, parts_by_id: Map<Id<Parts>, Part>) -> Bool {
  part = parts_by_id.get(shown.id) else return false
  part.description == shown.description and WrittenSpec.of(part.spec) == shown.spec
}
