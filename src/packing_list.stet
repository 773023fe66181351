// Packers get a kit's revised list. It's worked out on each request, from one snapshot, so it can't
// rely on an approval that has ended. The slip comes in the same reply as its list, since the
// stock could change between two requests.
import json { Json }
import server/db { Tx }
import server/http { SignedIn }
import server/row_ids { Id }
import server/verbs { Verbs }
import ./access { Kits, User }
import ./fit
import ./kit_records
import ./kits { Boxes, Kit }
import ./packing { Plan, Shortage }
import ./parts { PartView }
import ./positions { PositionView }
import ./printout

pub fn add_routes(edit router: http.Router<User>) {
  router.with(http.Options { cpu: 5s }, group => {
    group.query("GET /kits/:id/packing-list", show_list)
    group.query("GET /kits/:id/packing-list.txt", print_list)
  })
}

data Run is http.Query { boxes: Boxes }

data LineView is Json { part: PartView, positions: List<Text>, per_box: Int, total: Int }
data CorrectionView is Json { position: Text, use: PartView, in_place_of: PartView }

data ListView is Json {
  kit: Kit,
  boxes: Int,
  lines: List<LineView>,
  corrections: List<CorrectionView>,
  correction_slip: Text?,
}

fn show_list(_: SignedIn<User>, edit tx: Tx, id: Id<Kits>, run: Run) -> http.Response {
  kit = kits.find(edit tx, id)
  records = kit_records.load(edit tx, id)
  plan = records.plan(run.boxes) catch shortage { return refusal(shortage) }
  http.json(200, json.encode(list_view(kit, run.boxes, plan)))
}

// A form feed puts the slip on a page of its own.
fn print_list(_: SignedIn<User>, edit tx: Tx, id: Id<Kits>, run: Run) -> http.Response {
  kit = kits.find(edit tx, id)
  records = kit_records.load(edit tx, id)
  plan = records.plan(run.boxes) catch shortage { return refusal(shortage) }
  var pages = printout.list(kit.name, run.boxes, plan)
  if printout.slip(kit.name, plan) is some(slip) { pages.add("\u{c}\n{slip}") }
  http.text(200, pages)
}

fn list_view(kit: Kit, boxes: Boxes, plan: Plan) -> ListView {
  lines = plan.lines.map(line => LineView {
    part: line.part.view(),
    positions: line.labels,
    per_box: line.labels.size,
    total: line.labels.size * boxes,
  })

  corrections = plan.corrections.map(pick => CorrectionView {
    position: pick.position.label,
    use: pick.part.view(),
    in_place_of: pick.usual.view(),
  })

  ListView { kit, boxes, lines, corrections, correction_slip: printout.slip(kit.name, plan) }
}

data Unfilled is Json { position: PositionView, usual_part: PartView, usual_part_fits: Bool }
data Refusal is Json { error: Text, code: Text, unfilled: List<Unfilled> }

fn refusal(shortage: Shortage) -> http.Response {
  unfilled = shortage.unfilled.map(slot => Unfilled {
    position: slot.position.view(),
    usual_part: slot.usual.view(),
    usual_part_fits: fit.fits(slot.usual.spec, slot.position.requirements),
  })

  message = "there aren't enough usual or approved parts for every position"
  http.json(409, json.encode(Refusal { error: message, code: "shortage", unfilled }))
}
