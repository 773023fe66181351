// Engineers record what each position on a kit's board requires, and which part usually goes there.
import error
import json { Json }
import sql { Row }
import server/db { Page, Tx }
import server/http { Created, SignedIn }
import server/row
import server/row_ids { Id }
import server/verbs { Verbs }
import ./access { Engineer, Kits, Parts, Positions, User }
import ./fit { Requirements }
import ./kits
import ./names { Code }
import ./parts
import ./queries { Paging }
import ./stopping
import ./written { WrittenRequirements }

const list_route = "GET /kits/:kit_id/positions"
pub const query_records: List<queries.Taken> = [queries.taken<Paging>(list_route)]

pub fn add_routes(edit router: http.Router<User>) {
  router.change("POST /kits/:kit_id/positions", add_position)
  router.query(list_route, list_positions)
  router.query("GET /positions/:id", show_position)
  router.change("PUT /positions/:id", revise_position)
  router.change("DELETE /positions/:id", remove_position)
}

// A packing list is worked out for a whole kit at once.
const max_per_kit = 1000

pub data Position {
  id: Id<Positions>,
  kit_id: Id<Kits>,
  label: Text,
  usual_part_id: Id<Parts>,  // The one that the printed instructions name.
  requirements: Requirements,
  revision: Int,
}

pub Position is Row

pub data PositionView {
  id: Id<Positions>,
  kit_id: Id<Kits>,
  label: Text,
  usual_part_id: Id<Parts>,
  requirements: WrittenRequirements,
  revision: Int,
}

pub PositionView is Json
pub PositionView is row_ids.Searchable { skip requirements }

pub fn Position.view(self) -> PositionView {
  PositionView {
    id: @id,
    kit_id: @kit_id,
    label: @label,
    usual_part_id: @usual_part_id,
    requirements: WrittenRequirements.of(@requirements),
    revision: @revision,
  }
}

// An engineer says which revision they looked at, so that they can't act on requirements that
// someone else has changed since.
pub fn Position.check_revision(self, seen: Int) {
  if seen != @revision {
    fail error.conflict("the position is at revision {@revision}", code: "stale_revision")
  }
}

pub fn find(edit tx: Tx, id: Id<Positions>) -> Position {
  tx.find<Position>(access.positions(), id) else fail error.not_found("there's no such position")
}

data NewPosition is Json {
  label: Code,
  usual_part_id: Id<Parts>,
  requirements: WrittenRequirements,
}

fn add_position(
  engineer: Engineer,
  edit tx: Tx,
  kit_id: Id<Kits>,
  new: NewPosition,
) -> Created<PositionView> {
  kit = kits.find(edit tx, kit_id)
  needs = new.requirements.parse()
  parts.find(edit tx, new.usual_part_id).check_fit(needs)

  count = tx.one<Int>("select count(*) from {access.positions()} where kit_id = {kit.id}")
  if row.required(count) >= max_per_kit {
    fail error.conflict("a kit can have {max_per_kit} positions", code: "too_many_positions")
  }

  stopping.for_position_change(engineer, edit tx, kit.id)
  position = tx.execute_one<Position>("""
    insert into {engineer.positions()}
      (kit_id, label, usual_part_id, kind, min_value, max_value, min_rating, lead_spacing)
    values ({kit.id}, {new.label}, {new.usual_part_id}, {needs.kind}, {needs.min_value},
      {needs.max_value}, {needs.min_rating}, {needs.lead_spacing})
    on conflict do nothing returning *
    """)
    else fail error.conflict("the kit already has that label", code: "label_taken")
  Created(position.view())
}

fn list_positions(
  _: SignedIn<User>,
  edit tx: Tx,
  kit_id: Id<Kits>,
  paging: Paging,
) -> Page<PositionView> {
  kit = kits.find(edit tx, kit_id)
  page = tx.page<Position>(access.positions().where("kit_id = {kit.id}"), "id", paging.page())
  Page { items: page.items.map(position => position.view()), next: page.next }
}

fn show_position(_: SignedIn<User>, edit tx: Tx, id: Id<Positions>) -> PositionView {
  find(edit tx, id).view()
}

data Revision is Json { revision: Int, usual_part_id: Id<Parts>, requirements: WrittenRequirements }

fn revise_position(
  engineer: Engineer,
  edit tx: Tx,
  id: Id<Positions>,
  new: Revision,
) -> PositionView {
  current = find(edit tx, id)
  current.check_revision(new.revision)
  needs = new.requirements.parse()
  parts.find(edit tx, new.usual_part_id).check_fit(needs)

  // Writing the same values in other units isn't a change.
  if needs == current.requirements and new.usual_part_id == current.usual_part_id {
    return current.view()
  }

  revised = Position {
    ..copy current,
    usual_part_id: new.usual_part_id,
    requirements: needs,
    revision: current.revision + 1,
  }

  stopping.for_position_change(engineer, edit tx, current.kit_id)
  tx.save(engineer.positions(), current, revised)
  tx.execute("""
    update {engineer.approvals()} set status = 'canceled', ended_at = now()
    where position_id = {id} and status = 'active'
    """)
  revised.view()
}

fn remove_position(engineer: Engineer, edit tx: Tx, id: Id<Positions>) {
  position = error.found(tx.find<Position>(access.positions(), id))
  stopping.for_position_change(engineer, edit tx, position.kit_id)
  tx.must_change("delete from {engineer.positions()} where id = {id}")
}
