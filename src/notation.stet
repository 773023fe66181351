// What a written quantity means, for claims. It's stated from the SI's prefixes and from decimal
// notation, and shares nothing with the code that reads them.
part of quantity

// ## Units

// How many steps there are in a unit, such as "kΩ", which is a prefix and then a symbol.
spec fn Measure.size_of(self, unit: [u8]) -> Int? {
  nm_per_inch = 254 * 10.power(5)
  if self == :length and unit == "in".bytes { return nm_per_inch }
  if self == :length and unit == "mil".bytes { return nm_per_inch / 1000 }

  // A prefix has up to two bytes.
  @size_if_cut(unit, 0) else @size_if_cut(unit, 1) else @size_if_cut(unit, 2)
}

spec fn Measure.size_if_cut(self, unit: [u8], at: Int) -> Int? {
  if at < 0 or at > unit.size or not @has_symbol(unit[at..]) { return none }
  power = try prefix_power(unit[..at])
  if power < @step_power() { none } else { 10.power(power - @step_power()) }
}

spec fn prefix_power(prefix: [u8]) -> Int? {
  match prefix {
    "f" => -15
    "p" => -12
    "n" => -9
    "u" | "µ" | "\u{3bc}" => -6
    "m" => -3
    "" => 0
    "k" | "K" => 3
    "M" => 6
    "G" => 9
    "T" => 12
    else => none
  }
}

spec fn Measure.has_symbol(self, symbol: [u8]) -> Bool {
  match self {
    :resistance => symbol is "" | "Ω" | "\u{2126}" | "R" | "ohm" | "ohms" | "Ohm" | "Ohms"
    :capacitance => symbol is "" | "F"
    :power => symbol is "W"
    :voltage => symbol is "V"
    :length => symbol is "m"
  }
}

spec fn Measure.step_power(self) -> Int {
  match self {
    :resistance | :power | :voltage => -6
    :capacitance => -15
    :length => -9
  }
}
