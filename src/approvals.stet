// Engineers approve substitutes, each for one revision of a position and one of a part.
import error
import json { Json }
import sql { Row }
import server/db { Page, Tx }
import server/http { Created, SignedIn }
import server/row_ids { Id }
import server/verbs { Verbs }
import ./access { Engineer, Parts, Positions, User }
import ./parts
import ./positions
import ./queries { Paging }
import ./stopping

const list_route = "GET /positions/:position_id/approvals"
pub const query_records: List<queries.Taken> = [queries.taken<Paging>(list_route)]

pub fn add_routes(edit router: http.Router<User>) {
  router.change("POST /positions/:position_id/approvals", approve)
  router.query(list_route, list_approvals)
  router.change("DELETE /approvals/:id", withdraw)
}

// A packing list loads all of a kit's active approvals.
const max_active_per_position = 20

// An engineer withdraws an approval, and a change to what was approved cancels it. Both are final.
pub type Status = active | withdrawn | canceled
Status is Json
Status is Row

pub data Approval {
  id: Int,
  position_id: Id<Positions>,
  revision: Int,
  part_id: Id<Parts>,
  status: Status,
  approved_by: Int,
  approved_at: Moment,
  ended_at: Moment?,
}

Approval is Json
pub Approval is Row

// `revision` is the position's.
data NewApproval is Json { part_id: Id<Parts>, part_revision: Int, revision: Int }

fn approve(
  engineer: Engineer,
  edit tx: Tx,
  position_id: Id<Positions>,
  new: NewApproval,
) -> Created<Approval> {
  position = positions.find(edit tx, position_id)
  position.check_revision(new.revision)
  part = parts.find(edit tx, new.part_id)
  part.check_revision(new.part_revision)
  if part.id == position.usual_part_id {
    fail error.conflict("that's the position's usual part", code: "usual_part")
  }

  part.check_fit(position.requirements)

  active = tx.all<Id<Parts>>(
    "select part_id from {access.approvals()} where position_id = {position.id} and status = 'active'"
  )
  if active.size >= max_active_per_position and not active.has(part.id) {
    fail error.conflict(
      "a position can have {max_active_per_position} active approvals",
      code: "too_many_approvals",
    )
  }

  approval = tx.execute_one<Approval>("""
    insert into {engineer.approvals()} (position_id, revision, part_id, part_revision, approved_by)
    values ({position.id}, {position.revision}, {part.id}, {new.part_revision}, {engineer.account_id})
    on conflict do nothing returning *
    """)
    else fail error.conflict("it's already approved", code: "already_approved")
  Created(approval)
}

fn list_approvals(
  _: SignedIn<User>,
  edit tx: Tx,
  position_id: Id<Positions>,
  paging: Paging,
) -> Page<Approval> {
  position = positions.find(edit tx, position_id)
  tx.page<Approval>(access.approvals().where("position_id = {position.id}"), "id", paging.page())
}

fn withdraw(engineer: Engineer, edit tx: Tx, id: Int) {
  approval = error.found(tx.find<Approval>(access.approvals().where("status = 'active'"), id))
  stopping.for_withdrawal(engineer, edit tx, approval)
  tx.must_change("""
    update {engineer.approvals()} set status = 'withdrawn', ended_at = now()
    where id = {id} and status = 'active'
    """)
}
