// A run as it's stored. It keeps its list as it was at the start, whatever happens to its kit and
// its parts. starting.stet, repeating.stet, reporting.stet and stopping.stet change runs, and
// run_views.stet shows them.
import error
import json { AsText, Json }
import sql { Row }
import server/db { Tx }
import server/row
import server/row_ids { Id }
import ./access { Kits, Packer, Runs }
import ./kit_records { KitRecords, Placement }
import ./kits { Boxes, Kit }
import ./old_lists
import ./packing_list { CorrectionView, LineView }
import ./parts { PartFacts }
import ./printout

pub type Status = open | packed | canceled | stopped
pub Status is Json
pub Status is Row

pub type StopReason = approval_withdrawn | part_corrected | position_changed | stock_short
pub StopReason is Json
pub StopReason is Row

pub data Run {
  id: Id<Runs>,
  kit_id: Id<Kits>,
  boxes: Boxes,
  packed_boxes: Size,
  status: Status,
  stopped_because: StopReason?,
  started_by: Int,
  started_at: Moment,
  ended_at: Moment?,
}

pub Run is Row
pub Run is Json { is_saved = true }  // It's kept under an idempotency key.

pub fn Run.check_open(self) {
  claim succeeds == (@status == :open)

  if @status != :open { fail error.conflict("the run has ended", code: "run_ended") }
}

// Returns how many boxes a reported total adds.
pub fn Run.newly_packed(self, total: Int) -> Int {
  claim succeeds == (@status == :open and @packed_boxes <= total <= @boxes)
  claim if succeeds { @packed_boxes + result == total }

  // No report puts parts back on the shelf, or takes any that the run hasn't reserved.
  claim if succeeds { 0 <= result <= @boxes - @packed_boxes }

  @check_open()
  if total < @packed_boxes or total > @boxes { fail @bad_count() }
  total - @packed_boxes
}

pub fn Run.bad_count(self) -> error.Error {
  error.conflict("the total has to be from {@packed_boxes} to {@boxes}", code: "bad_count")
}

data RunPick is Row { run_id: Id<Runs>, placement: Placement }

pub data RunList {
  lines: AsText<List<LineView<PartFacts>>>,
  corrections: AsText<List<CorrectionView<PartFacts>>>,
  correction_slip: Text?,
}

pub RunList is Row

pub fn find(edit tx: Tx, id: Id<Runs>) -> Run {
  tx.find<Run>(access.runs(), id) else fail error.not_found("there's no such run")
}

pub fn list_of(edit tx: Tx, id: Id<Runs>) -> RunList {
  row.required(
    tx.one<RunList>(
      "select lines, corrections, correction_slip from {access.run_lists()} where run_id = {id}"
    )
  )
}

pub fn placements_of(edit tx: Tx, id: Id<Runs>) -> List<Placement> {
  tx.all<Placement>("select * from {access.run_picks()} where run_id = {id} order by position_id")
}

// What a packer sends, to start a run or to repeat one.
pub data NewRun { boxes: Boxes }
pub NewRun is Json

// Saves a new run with its list, and reserves its parts. `records` are the kit's rows, as this
// transaction read them. They're only passed so that each caller has to prove its list true of
// them.
pub fn save_new(
  packer: Packer,
  edit tx: Tx,
  kit: Kit,
  boxes: Boxes,
  list: RunList,
  placements: [Placement],
  records: ProofOnly<KitRecords>,
) -> Run {
  proved require old_lists.is_true_now(
    records, list.lines.value, list.corrections.value, placements,
  )

  run = row.required(tx.execute_one<Run>("""
    insert into {packer.runs()} (kit_id, boxes, started_by)
    values ({kit.id}, {boxes}, {packer.account_id}) returning *
    """))
  pages = printout.pages(kit.name, boxes, list.lines.value, list.correction_slip)
  tx.execute("""
    insert into {packer.run_lists()} (run_id, lines, corrections, correction_slip, printout)
    values ({run.id}, {list.lines}, {list.corrections}, {list.correction_slip}, {pages})
    """)

  picks = placements.map(placement => RunPick { run_id: run.id, placement })
  _ = tx.insert_all(packer.run_picks(), picks)
  packer.reserve_parts(edit tx, run.id, boxes)
  run
}
