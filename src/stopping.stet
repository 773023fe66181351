// A run never blocks an engineer or a buyer. Their change stops the open runs that it spoils.
//
// Call these before writing the change itself. Every transaction then locks runs before parts, and
// those before approvals, so that they don't deadlock.
import sql { Row }
import server/db { Tx }
import server/row_ids { Id }
import ./access { Buyer, Engineer, Kits, Parts, Runs }
import ./approvals { Approval }
import ./parts { Stock }

pub fn for_withdrawal(engineer: Engineer, edit tx: Tx, approval: Approval) {
  spoiled = tx.all<Id<Runs>>("""
    select run.id from {access.run_picks()} join {access.runs()} on run.id = run_pick.run_id
    where run_pick.part_id = {approval.part_id} and run_pick.position_id = {approval.position_id}
      and run.status = 'open'
    """)
  engineer.stop_runs(edit tx, spoiled, :approval_withdrawn)
}

pub fn for_position_change(engineer: Engineer, edit tx: Tx, kit_id: Id<Kits>) {
  spoiled =
    tx.all<Id<Runs>>("select id from {access.runs()} where kit_id = {kit_id} and status = 'open'")
  engineer.stop_runs(edit tx, spoiled, :position_changed)
}

pub fn for_correction(buyer: Buyer, edit tx: Tx, part_id: Id<Parts>) {
  buyer.stop_runs(edit tx, holds_on(edit tx, part_id).map(hold => hold.run_id), :part_corrected)
}

pub fn for_stock(buyer: Buyer, edit tx: Tx, part_id: Id<Parts>, stock: Stock) {
  holds = holds_on(edit tx, part_id)
  kept = count_that_fit(holds, stock)
  buyer.stop_runs(edit tx, holds[kept..].map(hold => hold.run_id), :stock_short)
}

// What one open run still needs of a part.
data Hold is Row { run_id: Id<Runs>, pieces: Stock }

// The oldest comes first.
fn holds_on(edit tx: Tx, part_id: Id<Parts>) -> List<Hold> {
  tx.all<Hold>(
    "select run_id, pieces from {access.reservations()} where part_id = {part_id} order by run_id"
  )
}

// Returns how many are left once runs have been stopped, newest first, until the rest fit.
fn count_that_fit(holds: [Hold], stock: Stock) -> Size {
  // Those that are left never count on pieces that aren't there.
  claim result <= holds.size and holds[..result].sum(hold => hold.pieces) <= stock

  // No run is stopped that fits beside all the older ones.
  claim every more in result + 1..=holds.size { holds[..more].sum(hold => hold.pieces) > stock }

  var left: Stock = stock
  for at, hold in holds {
    if hold.pieces > left { return at }
    left -= hold.pieces
  }

  holds.size
}
