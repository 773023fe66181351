// Exact quantities. Each is a whole number of its measure's smallest step, so that values written
// with different prefixes are equal as numbers. Text that would need rounding is refused.
part notation

import sql { Row }

// A step is 1 µΩ, 1 fF, 1 µW, 1 µV or 1 nm.
pub type Measure = resistance | capacitance | power | voltage | length

const max_amount = 1_000_000_000_000_000_000

pub type Amount = Int where 0 <= it <= max_amount

type UnitSize = Int where 1 <= it <= max_amount

data Unit { symbol: Text, size: UnitSize }

// The units that an amount is printed in, smallest first. Each size is a power of ten.
fn Measure.units(self) -> List<Unit> {
  match self {
    :resistance => by_thousands(["µΩ", "mΩ", "Ω", "kΩ", "MΩ", "GΩ", "TΩ"])
    :capacitance => by_thousands(["fF", "pF", "nF", "µF", "mF", "F"])
    :power => by_thousands(["µW", "mW", "W", "kW"])
    :voltage => by_thousands(["µV", "mV", "V", "kV"])
    :length => by_thousands(["nm", "µm", "mm"])
  }
}

fn by_thousands(symbols: [Str]) -> List<Unit> {
  List.filled_by(symbols.size, at => Unit { symbol: symbols[at], size: 1000.pow(at) })
}

// Only a resistance can be a bare number: "104" on a capacitor doesn't mean 104 F. Case matters,
// since mΩ isn't MΩ.
fn Measure.unit_size(self, written: Str) -> UnitSize? {
  claim if result is some(size) { size == @size_of(written.bytes) }
  claim if result is some(size) { is_wordlike(written.bytes) and is_decimal_unit(size) }

  size_in_steps(self, if self == :resistance { without_ohms(written) } else { written })
}

// The Greek mu and the ohm sign look just like the micro sign and the omega that are printed.
table size_in_steps(measure: Measure, unit: Str) -> UnitSize? {
  :resistance  | "u" or "µ" or "\u{3bc}"    => 1
  :resistance  | "m"                        => 1_000
  :resistance  | ""                         => 1_000_000
  :resistance  | "k" or "K"                 => 1_000_000_000
  :resistance  | "M"                        => 1_000_000_000_000
  :resistance  | "G"                        => 1_000_000_000_000_000
  :resistance  | "T"                        => 1_000_000_000_000_000_000
  :capacitance | "fF"                       => 1
  :capacitance | "pF" or "p"                => 1_000
  :capacitance | "nF" or "n"                => 1_000_000
  :capacitance | "uF" or "µF" or "\u{3bc}F" => 1_000_000_000
  :capacitance | "u" or "µ" or "\u{3bc}"    => 1_000_000_000
  :capacitance | "mF"                       => 1_000_000_000_000
  :capacitance | "F"                        => 1_000_000_000_000_000
  :power       | "uW" or "µW" or "\u{3bc}W" => 1
  :power       | "mW"                       => 1_000
  :power       | "W"                        => 1_000_000
  :power       | "kW"                       => 1_000_000_000
  :voltage     | "uV" or "µV" or "\u{3bc}V" => 1
  :voltage     | "mV"                       => 1_000
  :voltage     | "V"                        => 1_000_000
  :voltage     | "kV"                       => 1_000_000_000
  :length      | "nm"                       => 1
  :length      | "um" or "µm" or "\u{3bc}m" => 1_000
  :length      | "mm"                       => 1_000_000
  :length      | "mil"                      => 25_400
  :length      | "in"                       => 25_400_000
  _            | _                          => none
}

fn without_ohms(symbol: Str) -> Str {
  for name in ["Ω", "\u{2126}", "ohms", "ohm", "Ohms", "Ohm", "R"] {
    if symbol.strip_suffix(name) is some(prefix) { return prefix }
  }

  symbol
}

const digits = ascii_set("0123456789")

// Reads text such as "4.7 kΩ", "100nF" or "0.1in". A unit may stand for the point, as in "4k7".
pub fn Measure.parse(self, text: Str) -> Amount? {
  // Whatever is accepted is a number and a known unit.
  claim if result is not none {
    any numeral: Numeral {
      numeral.spells(text.bytes) and @unit_size(numeral.unit) is not none
    }
  }

  // Any such text gives its exact amount, and is only refused if that's too fine or too large.
  claim every numeral: Numeral {
    if numeral.spells(text.bytes) and @unit_size(numeral.unit) is some(size) {
      is_reading(result, numeral.whole.bytes, numeral.fraction.bytes, size)
    }
  }

  found = try Numeral.read(text)
  to_amount(found.whole, found.fraction, try @unit_size(found.unit))
}

// The digits before and after the point, and the unit.
pub data Numeral { whole: Text, fraction: Text, unit: Text }

// This only divides the text up, and doesn't test the fraction or the unit.
fn Numeral.read(text: Str) -> Numeral? {
  claim if result is some(found) and are_digits(found.fraction.bytes) { found.spells(text.bytes) }
  claim every numeral: Numeral {
    if numeral.spells(text.bytes) and is_wordlike(numeral.unit.bytes) { result == numeral }
  }

  (whole, fraction, rest) = try split_number(text)
  if fraction.is_empty() and rest.find_in(digits) is some(at) {
    return Numeral { whole, fraction: rest[at..], unit: rest[..at] }
  }

  Numeral { whole, fraction, unit: rest.trim_prefix(" ") }
}

// Returns the digits before the point, those after it, and the text that follows.
fn split_number(text: Str) -> (Str, Str, Str)? {
  (whole, rest) = split_digits(text)
  if rest.strip_prefix(".") is some(after_point) {
    (fraction, unit) = split_digits(after_point)
    return if fraction.is_empty() { none } else { (whole, fraction, unit) }
  }

  if whole.is_empty() { none } else { (whole, "", rest) }
}

fn split_digits(text: Str) -> (Str, Str) {
  end = text.skip(0, digits)
  (text[..end], text[end..])
}

fn to_amount(whole: Str, fraction: Str, unit: UnitSize) -> Amount? {
  claim if result is not none { are_digits(whole.bytes) and are_digits(fraction.bytes) }
  claim if are_digits(whole.bytes) and are_digits(fraction.bytes) and is_decimal_unit(unit) {
    is_reading(result, whole.bytes, fraction.bytes, unit)
  }

  places = without_trailing_zeros(fraction)
  proof zeros_change_nothing(whole.bytes, fraction.bytes, places.size, unit)
  proof long_number_is_refused(whole.bytes, places.bytes, unit)
  proof leading_zero_is_nothing(whole.bytes + places.bytes)
  numerator = try "0{whole}{places}".parse_digits(10)
  in_steps(try Amount.of(numerator), try UnitSize.of(try 10.checked_pow(places.size)), unit)
}

fn without_trailing_zeros(fraction: Str) -> Str {
  claim result.size <= fraction.size and result.bytes == fraction.bytes[..result.size]
  claim every at in result.size..fraction.size { fraction[at] == '0' }
  claim result.size == 0 or result[result.size - 1] != '0'

  last = fraction.bytes.find_last_where(digit => digit != '0') else return ""
  fraction[..last + 1]
}

// Converts numerator / denominator of a unit into steps.
fn in_steps(numerator: Amount, denominator: UnitSize, unit: UnitSize) -> Amount? {
  // Nothing is rounded, and only an amount that's too fine or too large is refused.
  claim if result is some(steps) { steps * denominator == numerator * unit }
  claim (result is none)
    == (numerator * unit % denominator != 0 or numerator * unit / denominator > max_amount)

  scaled = i128(numerator) * unit
  if scaled % denominator != 0 or scaled / denominator > max_amount { return none }
  Int(scaled / denominator)
}

// Prints all of an amount's digits, in the largest unit that it has at least one of.
pub fn Measure.format(self, amount: Amount) -> Text {
  units = @units()
  if amount == 0 { return "0 {units[2].symbol}" }
  unit = units.last_where(unit => unit.size <= amount) else panic("the first unit is one step")
  "{decimal(amount, unit.size)} {unit.symbol}"
}

// `unit` is a power of ten.
fn decimal(amount: Amount, unit: UnitSize) -> Text {
  if amount % unit == 0 { return "{amount / unit}" }
  fraction = (amount % unit).zero_pad("{unit}".size - 1)
  "{amount / unit}.{without_trailing_zeros(fraction)}"
}

// ## Tolerances

pub const million = 1_000_000

// In parts per million of the nominal value. Electrolytic capacitors often have unequal sides.
pub type PpmBelow = Int where 0 <= it <= million
pub type PpmAbove = Int where 0 <= it <= 10 * million
pub data Tolerance { ppm_below: PpmBelow, ppm_above: PpmAbove }
pub Tolerance is Row

const ppm_per_percent = 10_000

// Reads "5%", "±5%", "-20/+80%" or "+80%/-20%".
pub fn Tolerance.parse(text: Str) -> Tolerance? {
  // Each side is exactly the percentage that's written for it.
  claim if result is some(tolerance) { tolerance.is_written_as(text.bytes) }

  (below, above) = try split_sides(text)
  Tolerance {
    ppm_below: try PpmBelow.of(try parse_percent(below)),
    ppm_above: try PpmAbove.of(try parse_percent(above)),
  }
}

// Returns the numbers for the lower side and the upper side.
fn split_sides(text: Str) -> (Text, Text)? {
  claim if result is some((below, above)) { has_sides(text.bytes, below.bytes, above.bytes) }

  sides = try text.strip_suffix("%")
  if (sides.strip_prefix("+/-") else sides.strip_prefix("±")) is some(both) { return (both, both) }
  (head, tail) = sides.cut('/')
  second = tail else return (sides, sides)
  first = head.trim_suffix("%")
  if first.strip_prefix("-") is some(below) { return (below, try second.strip_prefix("+")) }
  (try second.strip_prefix("-"), try first.strip_prefix("+"))
}

fn parse_percent(text: Str) -> Amount? {
  claim if result is some(ppm) { is_percentage(text.bytes, ppm) }

  found = try Numeral.read(text)
  if found.unit.is_empty() { to_amount(found.whole, found.fraction, ppm_per_percent) } else { none }
}

pub fn Tolerance.format(self) -> Text {
  (below, above) = (decimal(@ppm_below, ppm_per_percent), decimal(@ppm_above, ppm_per_percent))
  if below == above { "±{below}%" } else { "-{below}/+{above}%" }
}
