// What a written quantity means, for claims. It's stated from the SI's prefixes and from decimal
// notation, and shares nothing with the code that reads them.
part of quantity

// ## Units

// How many steps there are in a unit, such as "kΩ", which is a prefix and then a symbol.
spec fn Measure.size_of(self, unit: [u8]) -> Int? {
  nm_per_inch = 254 * 10.power(5)
  if self == :length and unit == "in".bytes { return nm_per_inch }
  if self == :length and unit == "mil".bytes { return nm_per_inch / 1000 }

  // A prefix has up to two bytes.
  @size_if_cut(unit, 0) else @size_if_cut(unit, 1) else @size_if_cut(unit, 2)
}

spec fn Measure.size_if_cut(self, unit: [u8], at: Int) -> Int? {
  if at < 0 or at > unit.size or not @has_symbol(unit[at..]) { return none }
  power = try prefix_power(unit[..at])
  if power < @step_power() { none } else { 10.power(power - @step_power()) }
}

spec fn prefix_power(prefix: [u8]) -> Int? {
  match prefix {
    "f" => -15
    "p" => -12
    "n" => -9
    "u" | "µ" | "\u{3bc}" => -6
    "m" => -3
    "" => 0
    "k" | "K" => 3
    "M" => 6
    "G" => 9
    "T" => 12
    else => none
  }
}

spec fn Measure.has_symbol(self, symbol: [u8]) -> Bool {
  match self {
    :resistance => symbol is "" | "Ω" | "\u{2126}" | "R" | "ohm" | "ohms" | "Ohm" | "Ohms"
    :capacitance => symbol is "" | "F"
    :power => symbol is "W"
    :voltage => symbol is "V"
    :length => symbol is "m"
  }
}

spec fn Measure.step_power(self) -> Int {
  match self {
    :resistance | :power | :voltage => -6
    :capacitance => -15
    :length => -9
  }
}

// A unit can't be taken for part of the number before it.
spec fn is_wordlike(unit: [u8]) -> Bool {
  every byte in unit { not '0' <= byte <= '9' and byte != '.' and byte != ' ' }
}

// ## Numbers

spec fn are_digits(bytes: [u8]) -> Bool {
  every byte in bytes { '0' <= byte <= '9' }
}

spec fn is_number(whole: [u8], fraction: [u8]) -> Bool {
  are_digits(whole) and are_digits(fraction) and whole.size + fraction.size > 0
}

spec fn number_text(whole: [u8], fraction: [u8]) -> [u8] {
  if fraction.size == 0 { whole } else { whole + ['.'] + fraction }
}

// The text is like "47k", "4.7 k", ".47k" or "4k7".
spec fn Numeral.spells(self, text: [u8]) -> Bool {
  (whole, fraction, unit) = (@whole.bytes, @fraction.bytes, @unit.bytes)
  is_number(whole, fraction)
    and (text == number_text(whole, fraction) + unit
      or text == number_text(whole, fraction) + [' '] + unit
      or (whole.size > 0 and unit.size > 0 and text == whole + unit + fraction))
}

// `whole.fraction` of a unit is exactly this many steps, or else it isn't a possible Amount.
spec fn is_reading(steps: Amount?, whole: [u8], fraction: [u8], unit: Int) -> Bool {
  is_ratio(steps, value_of_digits(whole + fraction, 10) * unit, 10.power(fraction.size))
}

spec fn is_ratio(steps: Amount?, numerator: Int, denominator: Int) -> Bool {
  match steps {
    some(count) => count * denominator == numerator
    none => every count: Amount { count * denominator != numerator }
  }
}

// Two quantities compare as the exact fractions that they spell, whatever their units.
pub proof fn quantities_compare_exactly(
  measure: Measure,
  a: Str,
  left: Numeral,
  b: Str,
  right: Numeral,
) {
  require left.spells(a.bytes), measure.unit_size(left.unit) is not none
  require right.spells(b.bytes), measure.unit_size(right.unit) is not none

  spec left_side = measure.numerator(left) * 10.power(right.fraction.size)
  spec right_side = measure.numerator(right) * 10.power(left.fraction.size)
  claim if measure.parse(a) is some(x) and measure.parse(b) is some(y) {
    (x == y) == (left_side == right_side) and (x < y) == (left_side < right_side)
  }

  if measure.parse(a) is some(x) and measure.parse(b) is some(y) {
    prove x * 10.power(left.fraction.size) == measure.numerator(left)
    prove y * 10.power(right.fraction.size) == measure.numerator(right)
    cross_multiply(x, 10.power(left.fraction.size), y, 10.power(right.fraction.size))
  }
}

spec fn Measure.numerator(self, numeral: Numeral) -> Int {
  value_of_digits(numeral.whole.bytes + numeral.fraction.bytes, 10)
    * (@size_of(numeral.unit.bytes) else 0)
}

// ## Tolerances

pub spec fn Tolerance.is_written_as(self, text: [u8]) -> Bool {
  any below: Text {
    any above: Text {
      has_sides(text, below.bytes, above.bytes)
        and is_percentage(below.bytes, @ppm_below)
        and is_percentage(above.bytes, @ppm_above)
    }
  }
}

// The minus sign marks the lower side, whichever comes first.
spec fn has_sides(text: [u8], below: [u8], above: [u8]) -> Bool {
  is_both = text == below + "%" or text == "±" + below + "%" or text == "+/-" + below + "%"
  (is_both and above == below)
    or text == "-" + below + "/+" + above + "%"
    or text == "-" + below + "%/+" + above + "%"
    or text == "+" + above + "/-" + below + "%"
    or text == "+" + above + "%/-" + below + "%"
}

spec fn is_percentage(text: [u8], ppm: Amount) -> Bool {
  any numeral: Numeral {
    numeral.spells(text)
      and numeral.unit == ""
      and is_reading(ppm, numeral.whole.bytes, numeral.fraction.bytes, 1_000_000 / 100)
  }
}

// ## Lemmas

// The sizes that the lemmas cover. A unit of another size needs a line here and in `digit_count`.
spec fn is_decimal_unit(size: Int) -> Bool {
  size is 1 | 1_000 | 10_000 | 25_400 | 1_000_000 | 25_400_000 | 1_000_000_000 | 1_000_000_000_000
    | 1_000_000_000_000_000 | 1_000_000_000_000_000_000
}

proof fn cross_multiply(x: Int, x_scale: Int, y: Int, y_scale: Int) {
  require x_scale >= 1, y_scale >= 1
  claim (x < y) == (x * x_scale * y_scale < y * y_scale * x_scale)
  claim (x > y) == (x * x_scale * y_scale > y * y_scale * x_scale)
}

proof fn leading_zero_is_nothing(number: [u8]) {
  claim value_of_digits(['0'] + number, 10) == value_of_digits(number, 10)
}

proof fn zeros_change_nothing(whole: [u8], fraction: [u8], kept: Int, unit: Int) {
  require 0 <= kept <= fraction.size, every at in kept..fraction.size { fraction[at] == '0' }
  decreases fraction.size
  claim every steps: Amount? {
    is_reading(steps, whole, fraction, unit) == is_reading(steps, whole, fraction[..kept], unit)
  }

  if kept < fraction.size {
    shorter = fraction[..fraction.size - 1]
    zeros_change_nothing(whole, shorter, kept, unit)
    prove 10.power(fraction.size) == 10 * 10.power(shorter.size)
  }
}

// A number with more digits than the reader can hold is too fine or too large in any unit.
proof fn long_number_is_refused(whole: [u8], places: [u8], unit: Int) {
  require places.size == 0 or places[places.size - 1] != '0'
  claim if are_digits(places)
      and is_decimal_unit(unit)
      and (value_of_digits(whole + places, 10) > max_amount or 10.power(places.size) > max_amount) {
    is_reading(none, whole, places, unit)
  }

  if are_digits(places) and is_decimal_unit(unit) {
    number = value_of_digits(whole + places, 10)

    // Its last place isn't a zero, so it has few enough places, and is no larger than its amount.
    prove places.size == 0 or number % 10 != 0
    prove every count: Amount {
      if count * 10.power(places.size) == number * unit {
        10.power(places.size) <= unit and number <= count
      }
    } by {
      only_so_many_places(number, places.size, unit, count)
    }
  }
}

proof fn only_so_many_places(number: Int, places: Int, unit: Int, count: Int) {
  require is_decimal_unit(unit), places >= 0, number >= 0, places == 0 or number % 10 != 0
  require count * 10.power(places) == number * unit
  claim 10.power(places) <= unit

  // With as many places as the unit has digits, the number would have to end in a zero.
  too_many = digit_count(unit)
  if places >= too_many {
    power_of_sum(10, too_many, places - too_many)
    ends_in_zero(number, unit, count * 10.power(places - too_many))
  }
}

proof fn ends_in_zero(number: Int, unit: Int, times: Int) {
  require is_decimal_unit(unit), times * 10.power(digit_count(unit)) == number * unit
  claim number % 10 == 0
}

spec fn digit_count(unit: Int) -> Int {
  claim result >= 1
  claim if is_decimal_unit(unit) { 10.power(result - 1) <= unit }

  match unit {
    1_000 => 4
    10_000 | 25_400 => 5
    1_000_000 => 7
    25_400_000 => 8
    1_000_000_000 => 10
    1_000_000_000_000 => 13
    1_000_000_000_000_000 => 16
    1_000_000_000_000_000_000 => 19
    else => 1
  }
}
