// The packing list and the correction slip, as plain text to print.
import unicode
import ./kits { Boxes }
import ./packing { Pick, Plan }
import ./packing_list { LineView }
import ./parts { PartFacts }
import ./written { WrittenSpec }

// A form feed puts the slip on a page of its own.
pub fn pages(
  kit_name: Str,
  boxes: Boxes,
  lines: [LineView<PartFacts>],
  correction_slip: Text?,
) -> Text {
  var text = list(kit_name, boxes, lines)
  if correction_slip is some(page) {
    text.add("\nPut a correction slip in each box.\n\u{c}\n{page}")
  }

  text
}

fn list(kit_name: Str, boxes: Boxes, lines: [LineView<PartFacts>]) -> Text {
  var rows: List<List<Text>> = [["Per box", "Total", "SKU", "Part", "Positions"]]
  for line in lines { rows.push(cells(line)) }

  title = "Packing list: {kit_name}, {boxes.with_noun("box", "boxes")}"
  "{title}\n\n{unicode.format_table(rows, [:right, :right])}"
}

fn cells(line: LineView<PartFacts>) -> List<Text> {
  ["{line.per_box}", "{line.total}", line.part.sku, describe(line.part), line.positions.join(" ")]
}

// Returns none if the instructions are right as they are.
pub fn slip(kit_name: Str, plan: Plan) -> Text? {
  if plan.corrections.is_empty() { return none }
  """
    Correction slip: {kit_name}

    Some parts in this box differ from those in the instructions.

    {plan.corrections.map(pick => correction(pick)).join("\n")}
    """
}

fn correction(pick: Pick) -> Text {
  var text = "{pick.position.label}\n"
  text.add("  Use:         {describe(pick.part.facts())} [{pick.part.sku}]\n")
  text.add("  In place of: {describe(pick.usual.facts())} [{pick.usual.sku}]\n")

  // The instructions may be for a part that can go in either way around.
  if pick.part.spec.kind == :polarized_capacitor {
    text.add("  This part is polarized. Match its + and - leads to the board.\n")
  }

  text
}

fn describe(part: PartFacts) -> Text {
  WrittenSpec { kind, value, tolerance, rating, .. } = part.spec
  summary = "{value} {tolerance} {rating} {kind.name.replace("_", " ")}"
  if part.description.is_blank() { summary } else { "{summary}, {part.description}" }
}
