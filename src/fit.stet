// Whether a part can safely go in a position.
import json { Json }
import sql { Row }
import ./quantity { Amount, Measure, Tolerance, million }

pub table Kind        | value_measure: Measure | rating_measure: Measure {
  resistor            | :resistance            | :power
  capacitor           | :capacitance           | :voltage
  polarized_capacitor | :capacitance           | :voltage
}

pub Kind is Json
pub Kind is Row

// What a part is.
pub data Spec {
  kind: Kind,
  value: Amount,
  tolerance: Tolerance,
  rating: Amount,
  lead_spacing: Amount,
}

pub Spec is Row

// What a position needs. The range includes both of its ends.
pub data Requirements {
  kind: Kind,
  min_value: Amount,
  max_value: Amount,
  min_rating: Amount,
  lead_spacing: Amount,
}

pub Requirements is Row

pub table Misfit     | reason: Literal {
  wrong_kind         | "it's the wrong kind of part"
  may_be_too_low     | "its tolerance range goes below the allowed range"
  may_be_too_high    | "its tolerance range goes above the allowed range"
  underrated         | "its rating is below the minimum"
  wrong_lead_spacing | "its lead spacing is different"
}

// Returns the first reason that the part can't go there, or none if it can.
pub fn misfit(part: Spec, needs: Requirements) -> Misfit? {
  claim (result is none) == is_safe(part, needs)

  // The ends of the tolerance range are compared in millionths of a step, so they aren't rounded.
  lowest = i128(part.value) * (million - part.tolerance.ppm_below)
  highest = i128(part.value) * (million + part.tolerance.ppm_above)
  if not accepts(needs.kind, part.kind) { return :wrong_kind }
  if lowest < i128(needs.min_value) * million { return :may_be_too_low }
  if highest > i128(needs.max_value) * million { return :may_be_too_high }
  if part.rating < needs.min_rating { return :underrated }
  if part.lead_spacing != needs.lead_spacing { return :wrong_lead_spacing }
  none
}

pub fn fits(part: Spec, needs: Requirements) -> Bool {
  claim result == is_safe(part, needs)

  misfit(part, needs) is none
}

// Returns requirements that a part meets just if it fits all of these positions. That's none if
// there are no positions, or if no one kind and lead spacing suits them all.
pub fn strictest(all_needs: [Requirements]) -> Requirements? {
  claim every part: Spec {
    (result is some(joint) and is_safe(part, joint)) == is_safe_in_all(part, all_needs)
  }

  var joint = try all_needs.first()
  for needs in all_needs { joint = try both(joint, needs) }
  joint
}

fn both(a: Requirements, b: Requirements) -> Requirements? {
  claim every part: Spec {
    (result is some(joint) and is_safe(part, joint)) == (is_safe(part, a) and is_safe(part, b))
  }

  kind = if accepts(a.kind, b.kind) { b.kind } else { a.kind }
  if not accepts(b.kind, kind) or a.lead_spacing != b.lead_spacing { return none }
  Requirements {
    kind,
    min_value: max(a.min_value, b.min_value),
    max_value: min(a.max_value, b.max_value),
    min_rating: max(a.min_rating, b.min_rating),
    lead_spacing: a.lead_spacing,
  }
}

table accepts(position: Kind, part: Kind) -> Bool {
  :resistor                          | :resistor            => true
  :capacitor or :polarized_capacitor | :capacitor           => true
  :polarized_capacitor               | :polarized_capacitor => true
  _                                  | _                    => false
}

// ## The rule, for claims

pub spec fn is_safe(part: Spec, needs: Requirements) -> Bool {
  (part.kind == needs.kind or (part.kind == :capacitor and needs.kind == :polarized_capacitor))
    and (part.value - needs.min_value) * 1_000_000 >= part.value * part.tolerance.ppm_below
    and (needs.max_value - part.value) * 1_000_000 >= part.value * part.tolerance.ppm_above
    and part.rating >= needs.min_rating
    and part.lead_spacing == needs.lead_spacing
}

// A part that's used nowhere has no substitutes.
pub spec fn is_safe_in_all(part: Spec, all_needs: [Requirements]) -> Bool {
  all_needs.size > 0 and every needs in all_needs { is_safe(part, needs) }
}

// Whichever piece comes out of the bag, and however far it is from its nominal value, the circuit
// gets a value that it allows.
pub proof fn no_piece_is_out_of_range(part: Spec, needs: Requirements, error_ppm: Int) {
  require fits(part, needs)
  require -part.tolerance.ppm_below <= error_ppm <= part.tolerance.ppm_above
  claim needs.min_value * million <= part.value * (million + error_ppm) <= needs.max_value * million
}

// Ohms are never taken for farads, nor watts for volts, and no part is put where it could be
// reversed unless it can stand that.
pub proof fn no_part_is_of_a_harmful_kind(part: Spec, needs: Requirements) {
  require fits(part, needs)
  claim part.kind.value_measure == needs.kind.value_measure
  claim part.kind.rating_measure == needs.kind.rating_measure
  claim if part.kind == :polarized_capacitor { needs.kind == :polarized_capacitor }
}
