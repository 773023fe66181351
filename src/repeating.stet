// Packers repeat runs, to use up their printed slips. A repeat is a new run with an earlier one's
// list.
import error
import json { AsText }
import server/db { Tx }
import server/http
import server/row_ids { Id }
import server/verbs { Verbs }
import ./access { Packer, Runs, User }
import ./idempotency { once }
import ./kit_records
import ./kits { Boxes }
import ./old_lists
import ./packing_list { LineView }
import ./parts { Part, PartFacts }
import ./refusal { Refusal }
import ./runs { NewRun, Run, RunList }

pub fn add_routes(edit router: http.Router<User>) {
  router.with(http.Options { cpu: 5s }, group => {
    group.change("POST /runs/:id/repeat", repeat_run, key: :ignored)
  })
}

fn repeat_run(
  packer: Packer,
  edit tx: Tx,
  request: http.Request,
  id: Id<Runs>,
  new: NewRun,
) -> http.Response {
  once(packer, edit tx, request, new, 201, same => repeat(packer, edit same, id, new.boxes))
}

fn repeat(packer: Packer, edit tx: Tx, id: Id<Runs>, boxes: Boxes) -> Run {
  kit = kits.find(edit tx, runs.find(edit tx, id).kit_id)
  earlier = runs.list_of(edit tx, id)
  lines = with_totals_for(earlier.lines.value, boxes)
  check_available(edit tx, lines)

  records = kit_records.load(edit tx, kit.id)
  placements = old_lists.place_again(records, lines, earlier.corrections.value) else fail outdated()
  list = RunList { ..earlier, lines: AsText(lines) }
  runs.save_new(packer, edit tx, kit, boxes, list, placements, proof_only(records))
}

fn with_totals_for(lines: [LineView<PartFacts>], boxes: Boxes) -> List<LineView<PartFacts>> {
  lines.map(line => LineView { ..line, total: line.per_box * boxes })
}

fn check_available(edit tx: Tx, lines: [LineView<PartFacts>]) {
  named =
    tx.all<Part>("select * from {access.parts()} where id = any({lines.map(line => line.part.id)})")
  available = Map.of(named, part => (part.id, part.available()))
  for line in lines {
    if line.total > available[line.part.id] { fail Refusal.not_available(line.part.sku) }
  }
}

fn outdated() -> error.Error {
  error.conflict(
    "that run's list no longer suits the kit's positions, parts or approvals",
    code: "list_outdated",
  )
}
