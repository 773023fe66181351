// Specifications as people write them, with units, in requests and replies.
import error
import json { Json }
import ./fit { Kind, Requirements, Spec }
import ./quantity { Amount, Measure, Tolerance }

pub data WrittenSpec { kind: Kind, value: Text, tolerance: Text, rating: Text, lead_spacing: Text }
pub WrittenSpec is Json

pub fn WrittenSpec.of(part: Spec) -> WrittenSpec {
  WrittenSpec {
    kind: part.kind,
    value: part.kind.value_measure.format(part.value),
    tolerance: part.tolerance.format(),
    rating: part.kind.rating_measure.format(part.rating),
    lead_spacing: Measure.length.format(part.lead_spacing),
  }
}

pub fn WrittenSpec.parse(self) -> Spec {
  // Each field is read from its own text, and the spec is only refused if one can't be.
  claim if succeeds {
    result.kind == @kind
      and @kind.value_measure.parse(@value) == result.value
      and result.tolerance.is_written_as(@tolerance.bytes)
      and @kind.rating_measure.parse(@rating) == result.rating
      and Measure.length.parse(@lead_spacing) == result.lead_spacing
  }

  claim fails
    == (@kind.value_measure.parse(@value) is none
      or Tolerance.parse(@tolerance) is none
      or @kind.rating_measure.parse(@rating) is none
      or Measure.length.parse(@lead_spacing) is none)

  Spec {
    kind: @kind,
    value: parse_field("spec.value", @value, @kind.value_measure),
    tolerance: error.check_field(
      "spec.tolerance",
      Tolerance.parse(@tolerance),
      "must be like 5% or -20/+80%",
    ),
    rating: parse_field("spec.rating", @rating, @kind.rating_measure),
    lead_spacing: parse_field("spec.lead_spacing", @lead_spacing, :length),
  }
}

pub data WrittenRequirements {
  kind: Kind,
  min_value: Text,
  max_value: Text,
  min_rating: Text,
  lead_spacing: Text,
}

pub WrittenRequirements is Json

pub fn WrittenRequirements.of(needs: Requirements) -> WrittenRequirements {
  WrittenRequirements {
    kind: needs.kind,
    min_value: needs.kind.value_measure.format(needs.min_value),
    max_value: needs.kind.value_measure.format(needs.max_value),
    min_rating: needs.kind.rating_measure.format(needs.min_rating),
    lead_spacing: Measure.length.format(needs.lead_spacing),
  }
}

pub fn WrittenRequirements.parse(self) -> Requirements {
  // Each field is read from its own text, and all that can be are accepted if the range is in
  // order.
  claim if succeeds {
    result.kind == @kind
      and @kind.value_measure.parse(@min_value) == result.min_value
      and @kind.value_measure.parse(@max_value) == result.max_value
      and @kind.rating_measure.parse(@min_rating) == result.min_rating
      and Measure.length.parse(@lead_spacing) == result.lead_spacing
  }

  claim succeeds
    == (@kind.value_measure.parse(@min_value) is some(lowest)
      and @kind.value_measure.parse(@max_value) is some(highest)
      and lowest <= highest
      and @kind.rating_measure.parse(@min_rating) is not none
      and Measure.length.parse(@lead_spacing) is not none)

  min_value = parse_field("requirements.min_value", @min_value, @kind.value_measure)
  max_value = parse_field("requirements.max_value", @max_value, @kind.value_measure)
  if max_value < min_value {
    fail error.with_field(error.bad_request("can't be below min_value"), "requirements.max_value")
  }

  Requirements {
    kind: @kind,
    min_value,
    max_value,
    min_rating: parse_field("requirements.min_rating", @min_rating, @kind.rating_measure),
    lead_spacing: parse_field("requirements.lead_spacing", @lead_spacing, :length),
  }
}

fn parse_field(field: Str, text: Str, measure: Measure) -> Amount {
  error.check_field(field, measure.parse(text), hint(measure))
}

table hint(measure: Measure) -> Literal {
  :resistance  => "must be a resistance like 4.7k, in whole µΩ up to 1 TΩ"
  :capacitance => "must be a capacitance like 100nF, in whole fF up to 1000 F"
  :power       => "must be a power like 0.25W, in whole µW"
  :voltage     => "must be a voltage like 50V, in whole µV"
  :length      => "must be a length like 2.54mm or 0.1in, in whole nm"
}
