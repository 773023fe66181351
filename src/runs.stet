// Packers start runs, which set parts aside, and report the boxes that they've packed. A run keeps
// its list as it was at the start, whatever happens to its kit and its parts. A repeat is a new run
// with an earlier one's list.
import big
import error
import json { AsText, Json }
import sql { Row }
import server/db { Tx }
import server/http
import server/row
import server/row_ids { Id }
import server/verbs { Verbs }
import ./access { Kits, Packer, Parts, Runs, User }
import ./idempotency { once }
import ./kit_records { KitRecords, Placement }
import ./kits { Boxes, Kit }
import ./packing
import ./packing_list { CorrectionView, LineView }
import ./parts { Part, PartFacts }
import ./printout
import ./refusal { Refusal }

pub fn add_routes(edit router: http.Router<User>) {
  router.with(http.Options { cpu: 5s }, group => {
    // These handle an idempotency key themselves, in `idempotency.once`.
    group.change("POST /kits/:id/runs", start_run, key: :ignored)
    group.change("POST /runs/:id/repeat", repeat_run, key: :ignored)
    group.change("PUT /runs/:id/packed", report_packed, key: :ignored)
    group.change("POST /runs/:id/cancel", cancel_run, key: :ignored)
  })
}

pub type Status = open | packed | canceled | stopped
pub Status is Json
pub Status is Row

pub type StopReason = approval_withdrawn | part_corrected | position_changed | stock_short
pub StopReason is Json
pub StopReason is Row

pub data Run {
  id: Id<Runs>,
  kit_id: Id<Kits>,
  boxes: Boxes,
  packed_boxes: Size,
  status: Status,
  stopped_because: StopReason?,
  started_by: Int,
  started_at: Moment,
  ended_at: Moment?,
}

pub Run is Row
pub Run is Json { is_saved = true }  // It's kept under an idempotency key.

fn Run.check_open(self) {
  claim succeeds == (@status == :open)

  if @status != :open { fail error.conflict("the run has ended", code: "run_ended") }
}

// Returns how many boxes a reported total adds.
fn Run.newly_packed(self, total: Int) -> Int {
  claim succeeds == (@status == :open and @packed_boxes <= total <= @boxes)
  claim if succeeds { @packed_boxes + result == total }

  // No report puts parts back on the shelf, or takes any that the run hasn't reserved.
  claim if succeeds { 0 <= result <= @boxes - @packed_boxes }

  @check_open()
  if total < @packed_boxes or total > @boxes { fail @bad_count() }
  total - @packed_boxes
}

fn Run.bad_count(self) -> error.Error {
  error.conflict("the total has to be from {@packed_boxes} to {@boxes}", code: "bad_count")
}

data RunPick is Row { run_id: Id<Runs>, placement: Placement }

pub data RunList is Row {
  lines: AsText<List<LineView<PartFacts>>>,
  corrections: AsText<List<CorrectionView<PartFacts>>>,
  correction_slip: Text?,
}

pub fn list_of(edit tx: Tx, id: Id<Runs>) -> RunList {
  row.required(
    tx.one<RunList>(
      "select lines, corrections, correction_slip from {access.run_lists()} where run_id = {id}"
    )
  )
}

fn placements_of(edit tx: Tx, id: Id<Runs>) -> List<Placement> {
  tx.all<Placement>("select * from {access.run_picks()} where run_id = {id} order by position_id")
}

pub fn find(edit tx: Tx, id: Id<Runs>) -> Run {
  tx.find<Run>(access.runs(), id) else fail error.not_found("there's no such run")
}

data NewRun is Json { boxes: Boxes }

fn start_run(
  packer: Packer,
  edit tx: Tx,
  request: http.Request,
  id: Id<Kits>,
  new: NewRun,
) -> http.Response {
  once(packer, edit tx, request, new, 201, same => start(packer, edit same, id, new.boxes))
}

fn start(packer: Packer, edit tx: Tx, kit_id: Id<Kits>, boxes: Boxes) -> Run {
  kit = kits.find(edit tx, kit_id)
  records = kit_records.load(edit tx, kit_id)
  plan = records.plan(boxes) catch shortage { fail Refusal.shortage(shortage) }
  if plan.picks.is_empty() {
    fail error.conflict("the kit has no positions", code: "no_positions")
  }

  list = RunList {
    lines: AsText(packing_list.line_views(plan, boxes, part => part.facts())),
    corrections: AsText(packing_list.correction_views(plan, part => part.facts())),
    correction_slip: printout.slip(kit.name, plan),
  }

  placements =
    plan.picks.map(pick => Placement { position_id: pick.position.id, part_id: pick.part.id })
  open_run(packer, edit tx, kit, boxes, list, placements, proof_only(records))
}

fn repeat_run(
  packer: Packer,
  edit tx: Tx,
  request: http.Request,
  id: Id<Runs>,
  new: NewRun,
) -> http.Response {
  once(packer, edit tx, request, new, 201, same => repeat(packer, edit same, id, new.boxes))
}

fn repeat(packer: Packer, edit tx: Tx, id: Id<Runs>, boxes: Boxes) -> Run {
  claim before open_run(_, _, _, _, _, saved, _) {
    KitRecords.allows_with_slip(_, saved, _) returned true
  }

  kit = kits.find(edit tx, find(edit tx, id).kit_id)
  earlier = list_of(edit tx, id)
  lines = with_totals_for(earlier.lines.value, boxes)
  check_available(edit tx, lines)

  // The kit, its parts and its approvals may all have changed since the earlier run ended.
  records = kit_records.load(edit tx, kit.id)
  placements = records.place(parts_by_label(lines)) else fail outdated()
  on_slip = earlier.corrections.value.map(correction => correction.position)
  if not records.allows_with_slip(placements, on_slip) { fail outdated() }
  if not records.agrees_with(lines, earlier.corrections.value) { fail outdated() }

  open_run(
    packer,
    edit tx,
    kit,
    boxes,
    RunList { ..earlier, lines: AsText(lines) },
    placements,
    proof_only(records),
  )
}

fn outdated() -> error.Error {
  error.conflict(
    "that run's list no longer suits the kit's positions, parts or approvals",
    code: "list_outdated",
  )
}

fn parts_by_label(lines: [LineView<PartFacts>]) -> Map<Text, Id<Parts>> {
  Map.of_pairs(lines.flat_map(line => line.positions.map(label => (label, line.part.id))))
}

fn with_totals_for(lines: [LineView<PartFacts>], boxes: Boxes) -> List<LineView<PartFacts>> {
  lines.map(line => LineView { ..line, total: line.per_box * boxes })
}

fn check_available(edit tx: Tx, lines: [LineView<PartFacts>]) {
  named =
    tx.all<Part>("select * from {access.parts()} where id = any({lines.map(line => line.part.id)})")
  available = Map.of(named, part => (part.id, part.available()))
  for line in lines {
    if line.total > available[line.part.id] { fail Refusal.not_available(line.part.sku) }
  }
}

// Saves a new run with its list, and reserves its parts.
fn open_run(
  packer: Packer,
  edit tx: Tx,
  kit: Kit,
  boxes: Boxes,
  list: RunList,
  placements: [Placement],
  records: ProofOnly<KitRecords>,
) -> Run {
  proved require records.is_truly_shown(list.lines.value, list.corrections.value)

  run = row.required(tx.execute_one<Run>("""
    insert into {packer.runs()} (kit_id, boxes, started_by)
    values ({kit.id}, {boxes}, {packer.account_id}) returning *
    """))
  pages = printout.pages(kit.name, boxes, list.lines.value, list.correction_slip)
  tx.execute("""
    insert into {packer.run_lists()} (run_id, lines, corrections, correction_slip, printout)
    values ({run.id}, {list.lines}, {list.corrections}, {list.correction_slip}, {pages})
    """)

  picks = placements.map(placement => RunPick { run_id: run.id, placement })
  _ = tx.insert_all(packer.run_picks(), picks)
  packer.reserve_parts(edit tx, run.id, boxes)
  run
}

// This isn't an Int, since a whole number of any size is a count, if a bad one.
data Report is Json { boxes: json.RawJson }

fn report_packed(
  packer: Packer,
  edit tx: Tx,
  request: http.Request,
  id: Id<Runs>,
  report: Report,
) -> http.Response {
  total = error.check_field(
    "boxes",
    big.Integer.parse_decimal(report.boxes.text()),
    "must be a whole number",
  )
  once(packer, edit tx, request, report, 200, same => record_packed(packer, edit same, id, total))
}

fn record_packed(packer: Packer, edit tx: Tx, id: Id<Runs>, reported: big.Integer) -> Run {
  claim before Packer.take_parts(_, _, _, _) { KitRecords.allows returned true }

  run = find(edit tx, id)
  run.check_open()
  total = reported.to_int() else fail run.bad_count()
  added = run.newly_packed(total)
  if added == 0 { return run }

  // This isn't a rule in the database, where it would make every writer of the kit's tables take
  // turns.
  placements = placements_of(edit tx, id)
  if not kit_records.load(edit tx, run.kit_id).allows(placements) {
    panic("a change that spoils a run stops it")
  }

  var changes: sql.Assign<Runs, sql.Everyone> = "packed_boxes = {total}"
  if total == run.boxes { changes.add("status = 'packed', ended_at = now()") }
  tx.must_change("update {packer.runs()} set {changes} where id = {id}")
  packer.take_parts(edit tx, id, added)
  find(edit tx, id)
}

fn cancel_run(packer: Packer, edit tx: Tx, request: http.Request, id: Id<Runs>) -> http.Response {
  once(packer, edit tx, request, id, 200, same => cancel(packer, edit same, id))
}

fn cancel(packer: Packer, edit tx: Tx, id: Id<Runs>) -> Run {
  find(edit tx, id).check_open()
  tx.must_change("update {packer.runs()} set status = 'canceled', ended_at = now() where id = {id}")
  packer.free_parts(edit tx, id)
  find(edit tx, id)
}
