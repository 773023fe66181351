// Keeps count of the pieces that open runs have reserved. Only these functions change a
// reservation, or a part's `reserved`.
//
// They're part of access because they write to the parts for packers and engineers, who may not
// otherwise change one. In a module of their own, access would have to hand out that table.
part of access

pub type Reservations {}

Reservations is tables.Shared {
  name = "reservation"
  fixed = ["run_id", "part_id", "per_box"]
}

pub fn reservations() -> sql.Rows<Reservations> { Reservations.rows().read_only() }

// Parts are locked in order of id, so that two runs can't deadlock.
fn lock_parts(edit tx: Tx, run_ids: [Id<Runs>]) -> List<Id<Parts>> {
  tx.all<Id<Parts>>("""
    select id from {Parts.rows()}
    where id in (select part_id from {Reservations.rows()} where run_id = any({run_ids}))
    order by id for no key update
    """)
}

pub fn Packer.reserve_parts(self, edit tx: Tx, run_id: Id<Runs>, boxes: Int) {
  tx.execute("""
    insert into {Reservations.rows()} (run_id, part_id, per_box, pieces)
    select run_id, part_id, count(*), count(*) * {boxes} from {run_picks()}
    where run_id = {run_id} group by run_id, part_id
    """)
  locked = lock_parts(edit tx, [run_id])
  tx.execute("""
    update {Parts.rows()} set reserved = reserved + (
      select held.pieces from {reservations()} held
      where held.run_id = {run_id} and held.part_id = part.id)
    where id = any({locked})
    """)
}

// Takes the parts for this many of a run's boxes off the shelf.
pub fn Packer.take_parts(self, edit tx: Tx, run_id: Id<Runs>, boxes: Int) {
  locked = lock_parts(edit tx, [run_id])
  tx.execute("""
    update {Parts.rows()} set (stock, reserved) = (
      select part.stock - held.per_box * {boxes}, part.reserved - held.per_box * {boxes}
      from {reservations()} held where held.run_id = {run_id} and held.part_id = part.id)
    where id = any({locked})
    """)
  tx.execute(
    "update {Reservations.rows()} set pieces = pieces - per_box * {boxes} where run_id = {run_id}"
  )
  tx.execute("delete from {Reservations.rows()} where run_id = {run_id} and pieces = 0")
}

pub fn Packer.free_parts(self, edit tx: Tx, run_id: Id<Runs>) { free(edit tx, [run_id]) }

fn free(edit tx: Tx, run_ids: [Id<Runs>]) {
  locked = lock_parts(edit tx, run_ids)
  tx.execute("""
    update {Parts.rows()} set reserved = reserved - (
      select sum(held.pieces) from {reservations()} held
      where held.run_id = any({run_ids}) and held.part_id = part.id)
    where id = any({locked})
    """)
  tx.execute("delete from {Reservations.rows()} where run_id = any({run_ids})")
}
