// Anyone who's signed in reads, prints and lists runs.
import format
import json { Json }
import server/db { Page, Tx }
import server/http { SignedIn }
import server/row
import server/row_ids { Id }
import server/verbs { Verbs }
import ./access { Kits, Parts, Runs, User }
import ./kits { Kit }
import ./packing_list { CorrectionView, LineView }
import ./parts { PartFacts }
import ./queries { Paging }
import ./runs { Run, Status, StopReason }

const list_route = "GET /runs"

pub const query_records: List<queries.Taken> = [
  queries.taken<Filter>(list_route),
  queries.taken<Paging>(list_route),
]

pub fn add_routes(edit router: http.Router<User>) {
  router.with(http.Options { cpu: 5s }, group => {
    group.query("GET /runs/:id", show_run)
    group.query("GET /runs/:id/packing-list.txt", print_run)
  })

  router.query(list_route, list_runs)
}

// A run as a reply shows it, with its kit's name and with nulls. It isn't a Run, because that's
// also kept as JSON under idempotency keys, in a shape that a change to the replies mustn't touch.
data RunSummary {
  id: Id<Runs>,
  kit: Kit,
  boxes: Int,
  packed_boxes: Int,
  status: Status,
  stopped_because: StopReason?,
  started_by: Int,
  started_at: Moment,
  ended_at: Moment?,
}

RunSummary is Json { writes_null = true }

fn summary(run: Run, kit: Kit) -> RunSummary {
  RunSummary {
    id: run.id,
    kit,
    boxes: run.boxes,
    packed_boxes: run.packed_boxes,
    status: run.status,
    stopped_because: run.stopped_because,
    started_by: run.started_by,
    started_at: run.started_at,
    ended_at: run.ended_at,
  }
}

pub data RunView {
  summary: format.Flat<RunSummary>,
  lines: List<LineView<PartFacts>>,
  corrections: List<CorrectionView<PartFacts>>,
  correction_slip: Text?,
}

pub RunView is Json { writes_null = true }

pub fn with_list(edit tx: Tx, run: Run) -> RunView {
  list = runs.list_of(edit tx, run.id)
  RunView {
    summary: format.Flat(summary(run, kits.find(edit tx, run.kit_id))),
    lines: list.lines.value,
    corrections: list.corrections.value,
    correction_slip: list.correction_slip,
  }
}

fn show_run(_: SignedIn<User>, edit tx: Tx, id: Id<Runs>) -> RunView {
  with_list(edit tx, runs.find(edit tx, id))
}

fn print_run(_: SignedIn<User>, edit tx: Tx, id: Id<Runs>) -> http.Response {
  run = runs.find(edit tx, id)
  pages =
    row.required(tx.one<Text>("select printout from {access.run_lists()} where run_id = {id}"))
  heading = "Run {id}: {run.status.name}, {run.packed_boxes} of {run.boxes} boxes packed"
  http.text(200, "{heading}\n\n{pages}")
}

data Filter is http.Query {
  kit_id: Id<Kits>? = none,
  status: Status? = none,
  part_id: Id<Parts>? = none,
}

fn list_runs(_: SignedIn<User>, edit tx: Tx, filter: Filter, paging: Paging) -> Page<RunSummary> {
  var rows = access.runs()
  if filter.kit_id is some(kit_id) {
    rows = rows.where("kit_id = {kits.find(edit tx, kit_id).id}")
  }

  if filter.status is some(status) { rows = rows.where("status = {status}") }
  if filter.part_id is some(part_id) {
    part = parts.find(edit tx, part_id)
    rows = rows.where(
      "id in (select run_pick.run_id from {access.run_picks()} where run_pick.part_id = {part.id})"
    )
  }

  page = tx.page<Run>(rows, "id", paging.page())
  named =
    tx.all<Kit>("select * from {access.kits()} where id = any({page.items.map(run => run.kit_id)})")
  kits_by_id = Map.of(named, kit => (kit.id, kit))
  Page { items: page.items.map(run => summary(run, kits_by_id[run.kit_id])), next: page.next }
}
