// Works out what goes in a kit's boxes.
import server/row_ids { Id }
import ./access { Parts }
import ./allocation { Choice }
import ./fit
import ./kits { Boxes }
import ./parts { Part }
import ./positions { Position }

// A position, with the parts that its records name.
pub data Slot { position: Position, usual: Part, approved: List<Part> }

// The part that a position gets.
pub data Pick { position: Position, usual: Part, part: Part }

// One part on the list. Each box gets a piece for each label.
pub data Line { part: Part, labels: List<Text> }

pub data Plan { picks: List<Pick>, lines: List<Line>, corrections: List<Pick> }

// As few slots as possible that have to stay empty for the others to be filled.
pub data Shortage { unfilled: List<Slot> }

pub fn plan(slots: [Slot], boxes: Boxes) -> Plan {
  // Each position gets one part, which is safe there, and is its usual one or an approved one.
  claim if succeeds {
    result.picks.size == slots.size and every at, slot in slots { fills(result.picks[at], slot) }
  }

  // The list has those parts, so a box has as many pieces as the board has positions.
  claim if succeeds { lists_exactly(result.lines, result.picks) }
  claim if succeeds { result.lines.sum(line => line.labels.size) == slots.size }

  // A builder is told of every part that differs from the instructions, and of no other.
  claim if succeeds {
    every pick: Pick {
      result.corrections.has(pick) == (result.picks.has(pick) and pick.part.id != pick.usual.id)
    }
  }

  // The solver isn't proved, so this one holds because it's checked below.
  claim if succeeds {
    every line in result.lines { line.labels.size * boxes <= line.part.stock }
  }

  picks = pick_parts(slots, boxes)
  lines = group_by_part(picks)
  if lines.any(line => line.labels.size > line.part.stock / boxes) {
    panic("the allocation stays within the stock")
  }

  corrections = picks.filter(pick => pick.part.id != pick.usual.id)
  Plan { picks, lines, corrections }
}

spec fn fills(pick: Pick, slot: Slot) -> Bool {
  pick.position == slot.position and pick.usual == slot.usual and may_take(slot, pick.part)
}

spec fn may_take(slot: Slot, part: Part) -> Bool {
  fit.is_safe(part.spec, slot.position.requirements)
    and (part == slot.usual or slot.approved.has(part))
}

// Each picked part has one line, with the labels of just the positions that get it.
spec fn lists_exactly(lines: [Line], picks: [Pick]) -> Bool {
  (every pick in picks { lines.count(line => line.part.id == pick.part.id) == 1 })
    and every line in lines {
      picks.any(pick => pick.part == line.part)
        and line.labels
          == picks.filter(pick => pick.part.id == line.part.id).map(pick => pick.position.label)
    }
}

fn pick_parts(slots: [Slot], boxes: Boxes) -> List<Pick> {
  claim if succeeds {
    result.size == slots.size and every at, slot in slots { fills(result[at], slot) }
  }

  chosen = choose(slots, boxes)
  var picks = List<Pick>(), unfilled = List<Slot>()
  for at, slot in slots {
    invariant if unfilled.is_empty() {
      picks.size == at and every done in 0..at { fills(picks[done], slots[done]) }
    }

    match chosen[at] {
      some(choice) =>
        picks.push(Pick { position: slot.position, usual: slot.usual, part: slot.usable()[choice] })
      none => unfilled.push(slot)
    }
  }

  if not unfilled.is_empty() { fail Shortage { unfilled } }
  picks
}

// Even the usual part may not fit, if a buyer has corrected its spec.
fn Slot.usable(self) -> List<Part> {
  claim every part in result { may_take(self, part) }

  var candidates: List<Part> = [@usual]
  candidates.extend(@approved)
  candidates.filter(part => fit.fits(part.spec, @position.requirements))
}

// Returns an index into each slot's usable parts. All the boxes are packed alike, so a part can
// fill one position for each `boxes` pieces in stock.
fn choose(slots: [Slot], boxes: Boxes) -> List<Size?> {
  var numbers = Map<Id<Parts>, Size>(), room = List<Size>(), choices = List<List<Choice>>()
  for slot in slots {
    var own_choices = List<Choice>()
    for part in slot.usable() {
      number = numbers.get_or_insert(part.id, room.size)
      if number == room.size { room.push(part.stock / boxes) }
      own_choices.push(Choice { part: number, is_substitute: part.id != slot.usual.id })
    }

    choices.push(own_choices)
  }

  allocation.allocate(choices, room)
}

fn group_by_part(picks: [Pick]) -> List<Line> {
  claim lists_exactly(result, picks)
  claim result.sum(line => line.labels.size) == picks.size

  var lines = List<Line>()
  for done, pick in picks {
    invariant lists_exactly(lines, picks[..done])
    invariant lines.sum(line => line.labels.size) == done

    match lines.find_where(line => line.part.id == pick.part.id) {
      some(at) => lines[at].labels.push(pick.position.label)
      none => lines.push(Line { part: pick.part, labels: [pick.position.label] })
    }
  }

  lines
}
