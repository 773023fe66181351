// Packers get a kit's revised list. It's worked out on each request, from one snapshot, so it can't
// rely on an approval that has ended. The slip comes in the same reply as its list, since the
// stock could change between two requests.
import json { Json }
import server/db { Tx }
import server/http { SignedIn }
import server/row_ids { Id }
import server/verbs { Verbs }
import ./access { Kits, User }
import ./kit_records
import ./kits { Boxes, Kit }
import ./packing { Plan }
import ./parts { Part, PartView }
import ./printout
import ./queries
import ./refusal { Refusal }

const show_route = "GET /kits/:id/packing-list"
const print_route = "GET /kits/:id/packing-list.txt"

pub const query_records: List<queries.Taken> = [
  queries.taken<Wanted>(show_route),
  queries.taken<Wanted>(print_route),
]

pub fn add_routes(edit router: http.Router<User>) {
  router.with(http.Options { cpu: 5s }, group => {
    group.query(show_route, show_list)
    group.query(print_route, print_list)
  })
}

data Wanted is http.Query { boxes: Boxes }

// P is how a part is shown, since a run's list has no stock figures.
pub data LineView<P> { part: P, positions: List<Text>, per_box: Int, total: Int }
pub LineView<P: Json> is Json

pub data CorrectionView<P> { position: Text, use: P, in_place_of: P }
pub CorrectionView<P: Json> is Json

data ListView is Json {
  kit: Kit,
  boxes: Int,
  lines: List<LineView<PartView>>,
  corrections: List<CorrectionView<PartView>>,
  correction_slip: Text?,
}

fn show_list(_: SignedIn<User>, edit tx: Tx, id: Id<Kits>, wanted: Wanted) -> http.Response {
  kit = kits.find(edit tx, id)
  records = kit_records.load(edit tx, id)
  plan = records.plan(wanted.boxes) catch shortage { return Refusal.shortage(shortage).reply() }
  http.json(200, json.encode(list_view(kit, wanted.boxes, plan)))
}

fn print_list(_: SignedIn<User>, edit tx: Tx, id: Id<Kits>, wanted: Wanted) -> http.Response {
  kit = kits.find(edit tx, id)
  records = kit_records.load(edit tx, id)
  plan = records.plan(wanted.boxes) catch shortage { return Refusal.shortage(shortage).reply() }
  lines = line_views(plan, wanted.boxes, part => part.facts())
  http.text(200, printout.pages(kit.name, wanted.boxes, lines, printout.slip(kit.name, plan)))
}

fn list_view(kit: Kit, boxes: Boxes, plan: Plan) -> ListView {
  ListView {
    kit,
    boxes,
    lines: line_views(plan, boxes, part => part.view()),
    corrections: correction_views(plan, part => part.view()),
    correction_slip: printout.slip(kit.name, plan),
  }
}

pub fn line_views<P: Owned>(plan: Plan, boxes: Boxes, show: fn(Part) -> P) -> List<LineView<P>> {
  plan.lines.map(line => LineView {
    part: show(line.part),
    positions: line.labels,
    per_box: line.labels.size,
    total: line.labels.size * boxes,
  })
}

pub fn correction_views<P: Owned>(plan: Plan, show: fn(Part) -> P) -> List<CorrectionView<P>> {
  plan.corrections.map(pick => CorrectionView {
    position: pick.position.label,
    use: show(pick.part),
    in_place_of: show(pick.usual),
  })
}
