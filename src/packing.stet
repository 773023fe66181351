// Works out what goes in a kit's boxes.
part optimality

import server/row_ids { Id }
import ./access { Parts }
import ./allocation { Choice }
import ./fit
import ./kits { Boxes }
import ./parts { Part }
import ./positions { Position }

// A position, with the parts that its records name.
pub data Slot { position: Position, usual: Part, approved: List<Part> }

// The part that a position gets.
pub data Pick { position: Position, usual: Part, part: Part }

// One part on the list. Each box gets a piece for each label.
pub data Line { part: Part, labels: List<Text> }

pub data Plan { picks: List<Pick>, lines: List<Line>, corrections: List<Pick> }

// As few slots as possible that have to stay empty for the others to be filled.
pub data Shortage { unfilled: List<Slot> }

pub fn plan(slots: [Slot], boxes: Boxes) -> Plan {
  // Each position gets one part, which is safe there, and is its usual one or an approved one.
  claim if succeeds {
    result.picks.size == slots.size and every at, slot in slots { fills(result.picks[at], slot) }
  }

  // The list has those parts, so a box has as many pieces as the board has positions.
  claim if succeeds { lists_exactly(result.lines, result.picks) }
  claim if succeeds { result.lines.sum(line => line.labels.size) == slots.size }

  // A builder is told of every part that differs from the instructions, and of no other.
  claim if succeeds {
    every pick: Pick {
      result.corrections.has(pick) == (result.picks.has(pick) and pick.part.id != pick.usual.id)
    }
  }

  // The solver isn't proved, so the rest of these hold because `best_way` checks its answer.
  claim if succeeds {
    every line in result.lines { line.labels.size * boxes <= line.part.available() }
  }

  // There's only a shortage if no way fills every position, and none leaves fewer empty.
  claim if fails Shortage(shortage) {
    every way: Way {
      if is_possible(way, slots, boxes) { gaps(way) >= shortage.unfilled.size > 0 }
    }
  }

  // All the positions that it doesn't name can be filled.
  claim if fails Shortage(shortage) {
    any way: Way {
      is_possible(way, slots, boxes) and shortage.unfilled == left_empty(way, slots)
    }
  }

  // No way of filling every position needs fewer substitutes.
  claim if succeeds {
    every way: Way {
      if is_possible(way, slots, boxes) and gaps(way) == 0 {
        substitutes(way, slots) >= result.corrections.size
      }
    }
  }

  // A builder never gets a substitute while there's enough of a safe usual part available.
  claim if succeeds {
    every pick in result.corrections {
      not fit.is_safe(pick.usual.spec, pick.position.requirements)
        or (result.picks.count(other => other.part.id == pick.usual.id) + 1) * boxes
          > pick.usual.available()
    }
  }

  best = best_way(slots, boxes)
  picks = pick_parts(slots, best)
  proof picks_count_as_way(picks, best, slots)
  lines = group_by_part(picks)
  prove every line in lines { line.labels.size == uses_of(line.part.id, best) }
  prove every pick in picks { uses_of(pick.part.id, best) * boxes <= pick.part.available() }
  corrections = picks.filter(pick => pick.part.id != pick.usual.id)
  prove gaps(best) == 0 and corrections.size == substitutes(best, slots)
  prove every pick in picks {
    if pick.part.id != pick.usual.id and fit.is_safe(pick.usual.spec, pick.position.requirements) {
      is_used_up(pick.usual, best, boxes)
    }
  }

  Plan { picks, lines, corrections }
}

spec fn fills(pick: Pick, slot: Slot) -> Bool {
  pick.position == slot.position and pick.usual == slot.usual and may_take(slot, pick.part)
}

spec fn may_take(slot: Slot, part: Part) -> Bool {
  fit.is_safe(part.spec, slot.position.requirements)
    and (part == slot.usual or slot.approved.has(part))
}

// Each picked part has one line, with the labels of just the positions that get it.
spec fn lists_exactly(lines: [Line], picks: [Pick]) -> Bool {
  (every pick in picks { lines.count(line => line.part.id == pick.part.id) == 1 })
    and every line in lines {
      picks.any(pick => pick.part == line.part)
        and line.labels
          == picks.filter(pick => pick.part.id == line.part.id).map(pick => pick.position.label)
    }
}

// ## Ways to fill a box

// The part that each slot gets, if any.
type Way = List<Part?>

// Each part may go where it is, and there's enough of it for all its positions in every box.
spec fn is_possible(way: [Part?], slots: [Slot], boxes: Int) -> Bool {
  way.size == slots.size and every at, slot in slots {
    if way[at] is some(part) {
      may_take(slot, part) and uses_of(part.id, way) * boxes <= part.available()
    }
  }
}

spec fn uses_of(id: Id<Parts>, way: [Part?]) -> Int { way.count(taken => taken?.id == id) }
spec fn gaps(way: [Part?]) -> Int { way.count(taken => taken is none) }

spec fn substitutes(way: [Part?], slots: [Slot]) -> Int {
  range_list(0, slots.size).count(at => is_substitute(way, slots, at))
}

spec fn is_substitute(way: [Part?], slots: [Slot], at: Int) -> Bool {
  0 <= at < min(way.size, slots.size) and way[at] is some(part) and part.id != slots[at].usual.id
}

spec fn left_empty(way: [Part?], slots: [Slot]) -> [Slot] {
  claim if way.size == slots.size { result.size == gaps(way) }

  if way.size == 0 or slots.size == 0 { return [] }
  earlier = left_empty(way[..way.size - 1], slots[..slots.size - 1])
  if way[way.size - 1] is none { earlier + [slots[slots.size - 1]] } else { earlier }
}

fn pick_parts(slots: [Slot], way: [Part?]) -> List<Pick> {
  require way.size == slots.size
  claim if fails Shortage(shortage) {
    shortage.unfilled == left_empty(way, slots) and gaps(way) > 0
  }

  claim if succeeds {
    result.size == slots.size and every at, slot in slots { is_pick(result[at], slot, way[at]) }
  }

  var picks = List<Pick>(), unfilled = List<Slot>()
  for at, slot in slots {
    invariant unfilled == left_empty(way[..at], slots[..at])

    match way[at] {
      some(part) => picks.push(Pick { position: slot.position, usual: slot.usual, part })
      none => unfilled.push(slot)
    }
  }

  if not unfilled.is_empty() { fail Shortage { unfilled } }
  picks
}

spec fn is_pick(pick: Pick, slot: Slot, taken: Part?) -> Bool {
  pick.position == slot.position and pick.usual == slot.usual and taken == pick.part
}

proof fn picks_count_as_way(picks: [Pick], way: [Part?], slots: [Slot]) {
  require picks.size == slots.size, way.size == slots.size
  require every at, slot in slots { is_pick(picks[at], slot, way[at]) }
  claim every id: Id<Parts> { picks.count(pick => pick.part.id == id) == uses_of(id, way) }
  claim picks.count(pick => pick.part.id != pick.usual.id) == substitutes(way, slots)
}

// Even the usual part may not fit, if a buyer has corrected its spec.
fn Slot.usable(self) -> List<Part> {
  claim every part: Part { result.has(part) == may_take(self, part) }

  var candidates: List<Part> = [@usual]
  candidates.extend(@approved)
  candidates.filter(part => fit.fits(part.spec, @position.requirements))
}

fn best_way(slots: [Slot], boxes: Boxes) -> Way {
  claim is_best(result, slots, boxes)

  (way, prices) = choose(slots, boxes)
  if not prices_show_best(way, prices, slots, boxes) {
    panic("the allocation is the best one within the stock")
  }

  way
}

// All the boxes are packed alike, so a part can fill one position for each `boxes` that are
// available.
fn choose(slots: [Slot], boxes: Boxes) -> (Way, Prices) {
  var numbers = Map<Id<Parts>, Size>(), room = List<Size>(), choices = List<List<Choice>>()
  for slot in slots {
    var own_choices = List<Choice>()
    for part in slot.usable() {
      number = numbers.get_or_insert(part.id, room.size)
      if number == room.size { room.push(part.available() / boxes) }
      own_choices.push(Choice { part: number, is_substitute: part.id != slot.usual.id })
    }

    choices.push(own_choices)
  }

  chosen = allocation.allocate(choices, room)
  prices = allocation.prices(choices, chosen, room.size, gap_cost(slots.size))
  way = List.filled_by(slots.size, at => chosen[at].map(choice => slots[at].usable()[choice]))
  (way, Map.of(numbers.entry_list(), entry => (entry.key, prices[entry.value])))
}

fn group_by_part(picks: [Pick]) -> List<Line> {
  claim lists_exactly(result, picks)
  claim result.sum(line => line.labels.size) == picks.size

  var lines = List<Line>()
  for done, pick in picks {
    invariant lists_exactly(lines, picks[..done])
    invariant lines.sum(line => line.labels.size) == done

    match lines.find_where(line => line.part.id == pick.part.id) {
      some(at) => lines[at].labels.push(pick.position.label)
      none => lines.push(Line { part: pick.part, labels: [pick.position.label] })
    }
  }

  lines
}
