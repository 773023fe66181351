test "a value is the same however it's written" {
  ohms =
    each("4.7k", "4k7", "4K7", "4700", "4700R", "4700 ohms", "4.70 kΩ", "4.7k\u{2126}", "0.0047M")
  expect Measure.resistance.parse(ohms) == 4_700_000_000

  farads = each("0.1uF", ".1 µF", "0.1\u{3bc}F", "100n", "100 nF", "100000pF", "0.0000001F", "0u1")
  expect Measure.capacitance.parse(farads) == 100_000_000
}

expect Measure.length.parse(each("2.54mm", "0.1 in", "100mil", "2540um")) == 2_540_000
expect Measure.power.parse(each("0.25W", "250 mW")) == 250_000
expect Measure.voltage.parse(each("6.3V", "6V3", "0.0063 kV", "6300mV")) == 6_300_000

expect Measure.resistance.parse("1m") == 1000
  and Measure.resistance.parse("1M") == 1_000_000_000_000

expect Measure.resistance.parse("1.00000000000000000000000000 TΩ") == max_amount

// Text that's unclear, too fine or too large is refused.
expect Measure.resistance.parse(each("", "k", ".", "1.", "-1", "+1", "1e3", "1\u{0}", "٤")) is none
expect Measure.resistance.parse(each("4,700", "4 700", "4.7k7", "4k7k", "4k7_0", "4k-7")) is none
expect Measure.resistance.parse(each("1.2.3", "10nF", "0.0000001", "9".repeat(23))) is none
expect Measure.resistance.parse("1.000000000000000001T") is none
expect Measure.capacitance.parse(each("104", "1MF", "10k", "1f", "1m", "0.0001pF", "1001F")) is none
expect Measure.voltage.parse(each("50", "50W")) is none
expect Measure.power.parse(each("0.25", "1/4W", "50V")) is none
expect Measure.length.parse(each("5", "5m")) is none

expect Measure.resistance.format(4_700_000_000) == "4.7 kΩ"
expect Measure.resistance.format(0) == "0 Ω"
expect Measure.capacitance.format(100_000_000) == "100 nF"
expect Measure.length.format(5_080_000) == "5.08 mm"
expect Measure.voltage.format(1_000_001) == "1.000001 V"

test "what's printed reads back" (measure: Measure, amount: Amount) {
  expect measure.parse(measure.format(amount)) == amount
}

test "each prefix is a thousand of the one before" (count: u16) {
  (measure, smaller, larger) = each(
    (Measure.resistance, "uR", "mR"),
    (:resistance, "m", ""),
    (:resistance, "", "k"),
    (:resistance, "k", "M"),
    (:resistance, "M", "G"),
    (:resistance, "G", "T"),
    (:capacitance, "fF", "pF"),
    (:capacitance, "pF", "nF"),
    (:capacitance, "nF", "uF"),
    (:capacitance, "uF", "mF"),
    (:capacitance, "mF", "F"),
    (:power, "uW", "mW"),
    (:power, "mW", "W"),
    (:power, "W", "kW"),
    (:voltage, "uV", "mV"),
    (:voltage, "mV", "V"),
    (:voltage, "V", "kV"),
    (:length, "nm", "um"),
    (:length, "um", "mm"),
    (:length, "mil", "in"),
  )
  in_larger = "{count / 1000}.{(count % 1000).zero_pad(3)}{larger}"
  expect measure.parse("{count}{smaller}") == measure.parse(in_larger)
  if count <= 1000 { expect measure.parse(in_larger) is not none }
}

// The proof says what a unit is worth if it's accepted, and this says which are.
test "each measure takes every prefix and symbol that it should" {
  for micro in ["u", "µ", "\u{3bc}"] {
    for symbol in ["", "Ω", "\u{2126}", "R", "ohm", "ohms", "Ohm", "Ohms"] {
      for prefix in [micro, "m", "", "k", "K", "M", "G", "T"] {
        expect Measure.resistance.parse("1{prefix}{symbol}") is not none
      }
    }

    for prefix in ["f", "p", "n", micro, "m", ""] {
      expect Measure.capacitance.parse("1{prefix}F") is not none
    }

    for prefix in ["p", "n", micro] { expect Measure.capacitance.parse("1{prefix}") is not none }
    for prefix in ["n", micro, "m"] { expect Measure.length.parse("1{prefix}m") is not none }
    for prefix in [micro, "m", "", "k"] {
      expect Measure.power.parse("1{prefix}W") is not none
      expect Measure.voltage.parse("1{prefix}V") is not none
    }
  }
}

test "no text makes the reader panic" (measure: Measure, text: Text) {
  _ = measure.parse(text)
  _ = measure.parse("4{text}7")
}

expect Tolerance.parse(each("0.5%", "±.5%", "+/-0.50 %", "-0.5/+0.5%"))
  == Tolerance { ppm_below: 5000, ppm_above: 5000 }

expect Tolerance.parse(each("-20/+80%", "+80/-20%", "-20%/+80%", "+80%/-20%"))
  == Tolerance { ppm_below: 200_000, ppm_above: 800_000 }

expect Tolerance.parse(each("", "%", "5", "-5%", "+5%", "20/80%", "-20/-80%", "5%%")) is none
expect Tolerance.parse(each("101%", "-0/+1001%", "0.00001%", "5k%")) is none

test "a printed tolerance reads back" (tolerance: Tolerance) {
  expect Tolerance.parse(tolerance.format()) == tolerance
}
