// The packing list and the correction slip, as plain text to print.
import unicode
import ./kits { Boxes }
import ./packing { Line, Pick, Plan }
import ./parts { Part }
import ./written { WrittenSpec }

// A form feed puts the slip on a page of its own.
pub fn pages(kit_name: Str, boxes: Boxes, plan: Plan) -> Text {
  var text = list(kit_name, boxes, plan)
  if slip(kit_name, plan) is some(page) { text.add("\u{c}\n{page}") }
  text
}

fn list(kit_name: Str, boxes: Boxes, plan: Plan) -> Text {
  var rows: List<List<Text>> = [["Per box", "Total", "SKU", "Part", "Positions"]]
  for line in plan.lines { rows.push(cells(line, boxes)) }

  title = "Packing list: {kit_name}, {boxes.with_noun("box", "boxes")}"
  reminder = if plan.corrections.is_empty() { "" } else { "\nPut a correction slip in each box.\n" }
  "{title}\n\n{unicode.format_table(rows, [:right, :right])}{reminder}"
}

fn cells(line: Line, boxes: Boxes) -> List<Text> {
  per_box = line.labels.size
  ["{per_box}", "{per_box * boxes}", line.part.sku, describe(line.part), line.labels.join(" ")]
}

// Returns none if the instructions are right as they are.
pub fn slip(kit_name: Str, plan: Plan) -> Text? {
  if plan.corrections.is_empty() { return none }
  """
    Correction slip: {kit_name}

    Some parts in this box differ from those in the instructions.

    {plan.corrections.map(pick => correction(pick)).join("\n")}
    """
}

fn correction(pick: Pick) -> Text {
  var text = "{pick.position.label}\n"
  text.add("  Use:         {describe(pick.part)} [{pick.part.sku}]\n")
  text.add("  In place of: {describe(pick.usual)} [{pick.usual.sku}]\n")

  // The instructions may be for a part that can go in either way around.
  if pick.part.spec.kind == :polarized_capacitor {
    text.add("  This part is polarized. Match its + and - leads to the board.\n")
  }

  text
}

fn describe(part: Part) -> Text {
  WrittenSpec { kind, value, tolerance, rating, .. } = WrittenSpec.of(part.spec)
  summary = "{value} {tolerance} {rating} {kind.name.replace("_", " ")}"
  if part.description.is_blank() { summary } else { "{summary}, {part.description}" }
}
