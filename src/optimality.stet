// Checks that a way to fill the boxes is the best one, without trusting the solver that found it.
//
// The solver gives each part a price. A position pays its part's price, and 1 more if that's a
// substitute. If every position has its cheapest option, and only parts that are used up have a
// price, then no other way is better. That's proved here, and is linear programming's weak duality.
part of packing

type Prices = Map<Id<Parts>, Size>

// It's possible, and no other has fewer gaps, or as few with fewer substitutes.
spec fn is_best(way: [Part?], slots: [Slot], boxes: Int) -> Bool {
  is_possible(way, slots, boxes)
    and (every other: Way {
      if is_possible(other, slots, boxes) { is_no_worse(way, other, slots) }
    })
    and every at, slot in slots {
      if is_substitute(way, slots, at) and may_take(slot, slot.usual) {
        is_used_up(slot.usual, way, boxes)
      }
    }
}

spec fn is_no_worse(way: [Part?], other: [Part?], slots: [Slot]) -> Bool {
  gaps(way) < gaps(other)
    or (gaps(way) == gaps(other) and substitutes(way, slots) <= substitutes(other, slots))
}

spec fn is_used_up(part: Part, way: [Part?], boxes: Int) -> Bool {
  (uses_of(part.id, way) + 1) * boxes > part.available()
}

// One empty position costs more than a substitute in every position.
fn gap_cost(positions: Size) -> Int { positions + 1 }

fn prices_show_best(way: [Part?], prices: Prices, slots: [Slot], boxes: Boxes) -> Bool {
  claim if result { is_best(way, slots, boxes) }

  if way.size != slots.size { return false }
  used = count_uses(way)
  for at, slot in slots {
    invariant every done in 0..at { is_settled(slots[done], way[done], way, prices, boxes) }

    if not slot.is_settled(way[at], way, used, prices, boxes) { return false }
  }

  prove every other: Way {
    if is_possible(other, slots, boxes) { is_no_worse(way, other, slots) }
  } by {
    settled_is_no_worse(way, other, prices, slots, boxes)
  }

  true
}

fn count_uses(way: [Part?]) -> Map<Id<Parts>, Int> {
  claim every id: Id<Parts> { (result.get(id) else 0) == uses_of(id, way) }

  var used = Map<Id<Parts>, Int>()
  for taken in way {
    if taken is some(part) { used.get_or_insert(part.id, 0) += 1 }
  }

  used
}

fn Slot.is_settled(
  self,
  taken: Part?,
  way: [Part?],
  used: Map<Id<Parts>, Int>,
  prices: Prices,
  boxes: Boxes,
) -> Bool {
  proved require every id: Id<Parts> { (used.get(id) else 0) == uses_of(id, way) }
  claim if result { is_settled(self, taken, way, prices, boxes) }

  usable = @usable()
  var paid = gap_cost(way.size)
  if taken is some(part) {
    if not usable.has(part) or (used.get(part.id) else 0) > part.available() / boxes {
      return false
    }

    paid = @charge(part, prices)
  }

  paid <= gap_cost(way.size) and usable.all(part => {
    @charge(part, prices) >= paid
      and ((prices.get(part.id) else 0) == 0
        or (used.get(part.id) else 0) >= part.available() / boxes)
  })
}

fn Slot.charge(self, part: Part, prices: Prices) -> Int {
  (prices.get(part.id) else 0) + if part.id == @usual.id { 0 } else { 1 }
}

// ## Why that's enough

// The slot has a part that it can have, or none, and no option is cheaper.
spec fn is_settled(slot: Slot, taken: Part?, way: [Part?], prices: Prices, boxes: Int) -> Bool {
  paid = payment(slot, taken, prices, way.size)
  (if taken is some(part) {
    may_take(slot, part) and uses_of(part.id, way) * boxes <= part.available()
  })
    and paid <= payment(slot, none, prices, way.size)
    and every part: Part {
      if may_take(slot, part) {
        paid <= payment(slot, part, prices, way.size)
          and (price_of(part, prices) == 0 or is_used_up(part, way, boxes))
      }
    }
}

spec fn price_of(taken: Part?, prices: Prices) -> Int {
  part = taken else return 0
  prices.get(part.id) else 0
}

spec fn payment(slot: Slot, taken: Part?, prices: Prices, positions: Int) -> Int {
  part = taken else return positions + 1
  price_of(part, prices) + if part.id == slot.usual.id { 0 } else { 1 }
}

spec fn total_price(way: [Part?], prices: Prices) -> Int {
  way.sum(taken => price_of(taken, prices))
}

// What the first `count` positions pay.
spec fn total_paid(way: [Part?], prices: Prices, slots: [Slot], count: Int) -> Int {
  require 0 <= count <= way.size

  gaps(way[..count]) * (way.size + 1)
    + range_list(0, count).count(at => is_substitute(way, slots, at))
    + total_price(way[..count], prices)
}

proof fn settled_is_no_worse(
  way: [Part?],
  other: [Part?],
  prices: Prices,
  slots: [Slot],
  boxes: Int,
) {
  require boxes > 0, way.size == slots.size, is_possible(other, slots, boxes)
  require every at, slot in slots { is_settled(slot, way[at], way, prices, boxes) }
  claim is_no_worse(way, other, slots)

  // This way uses up each priced part, so the other spends no more on prices.
  fewer_uses_cost_less(other, way, prices)

  // Yet the other pays at least as much in all, so its gaps and substitutes cost no less.
  payments_add_up(way, other, prices, slots, slots.size)
}

proof fn payments_add_up(way: [Part?], other: [Part?], prices: Prices, slots: [Slot], count: Int) {
  require way.size == slots.size, other.size == slots.size, 0 <= count <= slots.size
  require every at, slot in slots {
    payment(slot, way[at], prices, slots.size) <= payment(slot, other[at], prices, slots.size)
  }

  decreases count
  claim total_paid(way, prices, slots, count) <= total_paid(other, prices, slots, count)

  if count > 0 {
    payments_add_up(way, other, prices, slots, count - 1)

    // Each total grows by that position's payment.
    one_more_payment(way, prices, slots, count - 1)
    one_more_payment(other, prices, slots, count - 1)
  }
}

proof fn one_more_payment(way: [Part?], prices: Prices, slots: [Slot], at: Int) {
  require way.size == slots.size, 0 <= at < slots.size
  claim total_paid(way, prices, slots, at + 1)
    == total_paid(way, prices, slots, at) + payment(slots[at], way[at], prices, slots.size)
}

// Each priced piece of one way is paired with a piece of the same part in the other.
proof fn fewer_uses_cost_less(fewer: [Part?], more: [Part?], prices: Prices) {
  require every taken in fewer {
    if taken is some(part) and price_of(part, prices) > 0 {
      uses_of(part.id, fewer) <= uses_of(part.id, more)
    }
  }

  decreases fewer.size
  claim total_price(fewer, prices) <= total_price(more, prices)

  if fewer.size > 0 {
    rest = fewer[..fewer.size - 1]
    if fewer[fewer.size - 1] is some(part) and price_of(part, prices) > 0 {
      if more.find_where(taken => taken?.id == part.id) is some(at) {
        fewer_uses_cost_less(rest, more.without(at), prices)
      }
    } else {
      fewer_uses_cost_less(rest, more, prices)
    }
  }
}
