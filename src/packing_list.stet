// Packers get a kit's revised list. It's worked out on each request, from one snapshot, so it can't
// rely on an approval that has ended. The slip comes in the same reply as its list, since the
// stock could change between two requests.
import json { Json }
import sql { Row }
import server/db { Tx }
import server/http { SignedIn }
import server/row_ids { Id }
import server/verbs { Verbs }
import ./access { Kits, Parts, Positions }
import ./fit
import ./kits { Boxes, Kit }
import ./packing { Plan, Shortage, Slot }
import ./parts { Part, PartView }
import ./positions { Position, PositionView }
import ./printout

pub fn add_routes(edit router: http.Router<Text>) {
  router.with(http.Options { cpu: 5s }, group => {
    group.query("GET /kits/:id/packing-list", show_list)
    group.query("GET /kits/:id/packing-list.txt", print_list)
  })
}

data Run is http.Query { boxes: Boxes }

data LineView is Json { part: PartView, positions: List<Text>, per_box: Int, total: Int }
data CorrectionView is Json { position: Text, use: PartView, in_place_of: PartView }

data ListView is Json {
  kit: Kit,
  boxes: Int,
  lines: List<LineView>,
  corrections: List<CorrectionView>,
  correction_slip: Text?,
}

fn show_list(_: SignedIn<Text>, edit tx: Tx, id: Id<Kits>, run: Run) -> http.Response {
  kit = kits.find(edit tx, id)
  slots = load_slots(edit tx, id)
  plan = packing.plan(slots, run.boxes) catch shortage { return refusal(shortage) }
  http.json(200, json.encode(list_view(kit, run.boxes, plan)))
}

// A form feed puts the slip on a page of its own.
fn print_list(_: SignedIn<Text>, edit tx: Tx, id: Id<Kits>, run: Run) -> http.Response {
  kit = kits.find(edit tx, id)
  slots = load_slots(edit tx, id)
  plan = packing.plan(slots, run.boxes) catch shortage { return refusal(shortage) }
  var pages = printout.list(kit.name, run.boxes, plan)
  if printout.slip(kit.name, plan) is some(slip) { pages.add("\u{c}\n{slip}") }
  http.text(200, pages)
}

fn list_view(kit: Kit, boxes: Boxes, plan: Plan) -> ListView {
  lines = plan.lines.map(line => LineView {
    part: line.part.view(),
    positions: line.labels,
    per_box: line.labels.size,
    total: line.labels.size * boxes,
  })

  corrections = plan.corrections.map(pick => CorrectionView {
    position: pick.position.label,
    use: pick.part.view(),
    in_place_of: pick.usual.view(),
  })

  ListView { kit, boxes, lines, corrections, correction_slip: printout.slip(kit.name, plan) }
}

data Unfilled is Json { position: PositionView, usual_part: PartView, usual_part_fits: Bool }
data Refusal is Json { error: Text, code: Text, unfilled: List<Unfilled> }

fn refusal(shortage: Shortage) -> http.Response {
  unfilled = shortage.unfilled.map(slot => Unfilled {
    position: slot.position.view(),
    usual_part: slot.usual.view(),
    usual_part_fits: fit.fits(slot.usual.spec, slot.position.requirements),
  })

  message = "there aren't enough usual or approved parts for every position"
  http.json(409, json.encode(Refusal { error: message, code: "shortage", unfilled }))
}

data Approved is Row { position_id: Id<Positions>, part: Part }

fn load_slots(edit tx: Tx, kit_id: Id<Kits>) -> List<Slot> {
  in_kit =
    tx.all<Position>("select * from {access.positions()} where kit_id = {kit_id} order by id")
  usual_ids = in_kit.map(position => position.usual_part_id)
  usual_parts = tx.all<Part>("select * from {access.parts()} where id = any({usual_ids})")
  approvals = tx.all<Approved>("""
    select approval.position_id, part.*
    from {access.approvals()} join {access.parts()} on part.id = approval.part_id
    where approval.position_id = any({in_kit.map(position => position.id)})
      and approval.status = 'active'
    order by approval.id
    """)

  usual_by_id = Map.of(usual_parts, part => (part.id, part))
  var approved = Map<Id<Positions>, List<Part>>()
  for approval in approvals {
    approved.get_or_insert(approval.position_id, []).push(approval.part)
  }

  in_kit.map(position => Slot {
    position,
    usual: usual_by_id.get(position.usual_part_id) else panic("a foreign key keeps the usual part"),
    approved: approved.swap_remove(position.id) else [],
  })
}
