// Packers report how many of a run's boxes they've packed, or cancel the rest.
import big
import error
import json { Json }
import sql
import server/db { Tx }
import server/http
import server/row_ids { Id }
import server/verbs { Verbs }
import ./access { Packer, Runs, User }
import ./idempotency { once }
import ./kit_records { KitRecords }
import ./runs { Run }

pub fn add_routes(edit router: http.Router<User>) {
  router.with(http.Options { cpu: 5s }, group => {
    group.change("PUT /runs/:id/packed", report_packed, key: :ignored)
    group.change("POST /runs/:id/cancel", cancel_run, key: :ignored)
  })
}

// This isn't an Int, since a whole number of any size is a count, if a bad one.
data Report is Json { boxes: json.RawJson }

fn report_packed(
  packer: Packer,
  edit tx: Tx,
  request: http.Request,
  id: Id<Runs>,
  report: Report,
) -> http.Response {
  total = error.check_field(
    "boxes",
    big.Integer.parse_decimal(report.boxes.text()),
    "must be a whole number",
  )
  once(packer, edit tx, request, report, 200, same => record_packed(packer, edit same, id, total))
}

fn record_packed(packer: Packer, edit tx: Tx, id: Id<Runs>, reported: big.Integer) -> Run {
  claim before Packer.take_parts(_, _, _, _) { KitRecords.allows returned true }

  run = runs.find(edit tx, id)
  run.check_open()
  total = reported.to_int() else fail run.bad_count()
  added = run.newly_packed(total)
  if added == 0 { return run }

  // This isn't a rule in the database, where it would make every writer of the kit's tables take
  // turns.
  placements = runs.placements_of(edit tx, id)
  if not kit_records.load(edit tx, run.kit_id).allows(placements) {
    panic("a change that spoils a run stops it")
  }

  var changes: sql.Assign<Runs, sql.Everyone> = "packed_boxes = {total}"
  if total == run.boxes { changes.add("status = 'packed', ended_at = now()") }
  tx.must_change("update {packer.runs()} set {changes} where id = {id}")
  packer.take_parts(edit tx, id, added)
  runs.find(edit tx, id)
}

fn cancel_run(packer: Packer, edit tx: Tx, request: http.Request, id: Id<Runs>) -> http.Response {
  once(packer, edit tx, request, id, 200, same => cancel(packer, edit same, id))
}

fn cancel(packer: Packer, edit tx: Tx, id: Id<Runs>) -> Run {
  runs.find(edit tx, id).check_open()
  tx.must_change("update {packer.runs()} set status = 'canceled', ended_at = now() where id = {id}")
  packer.free_parts(edit tx, id)
  runs.find(edit tx, id)
}
