// Finds the stocked parts that could stand in for a missing one, position by position.
import json { Json }
import sql
import server/db { Page, Tx }
import server/http { SignedIn }
import server/row_ids { Id }
import server/verbs { Verbs }
import ./access { Kits, Parts, Positions, User }
import ./fit { Requirements, Spec }
import ./kits { Boxes }
import ./parts { Part, PartView }
import ./positions { Position, PositionView }
import ./quantity { Amount }
import ./queries { Paging }

const search_route = "GET /parts/:id/substitutes"

pub const query_records: List<queries.Taken> = [
  queries.taken<Wanted>(search_route),
  queries.taken<Paging>(search_route),
]

pub fn add_routes(edit router: http.Router<User>) {
  // A wide range can match most of the catalog, and each match is tried in a page of positions.
  router.with(http.Options { cpu: 5s }, group => group.query(search_route, search))
}

// A position uses the part that its instructions name, and each one that has an active approval.
type UsedAs = usual | substitute

type ShortlistSize = Int where 1 <= it <= 100

data Wanted is http.Query {
  kit_id: Id<Kits>? = none,
  used_as: UsedAs? = none,
  boxes: Boxes = 1,
  show: ShortlistSize = 10,
}

// `found` counts them all, including those that aren't shown.
data Shortlist { found: Int, parts: List<Part> }
data Substitutes is Json { found: Int, parts: List<PartView> }
data ForPosition is Json { position: PositionView, used_as: UsedAs, substitutes: Substitutes }
data Findings is Json { missing: PartView, everywhere: Substitutes, positions: Page<ForPosition> }

fn search(
  _: SignedIn<User>,
  edit tx: Tx,
  request: http.Request,
  id: Id<Parts>,
  wanted: Wanted,
  paging: Paging,
) -> Findings {
  missing = parts.find(edit tx, id)
  var used_in = positions_using(id, wanted.used_as)
  if wanted.kit_id is some(kit_id) {
    used_in = used_in.where("kit_id = {kits.find(edit tx, kit_id).id}")
  }

  all_needs = tx.all<Requirements>("select * from {used_in}")
  stocked = likely_parts(edit tx, id, all_needs)
  page = tx.page<Position>(used_in, "id", paging.page())

  request.compute(() => {
    items = page.items.map(position => ForPosition {
      position: position.view(),
      used_as: if position.usual_part_id == id { :usual } else { :substitute },
      substitutes: shortlist(stocked, [position.requirements], wanted.boxes, wanted.show).view(),
    })

    Findings {
      missing: missing.view(),
      everywhere: shortlist(stocked, all_needs, wanted.boxes, wanted.show).view(),
      positions: Page { items, next: page.next },
    }
  })
}

fn positions_using(part: Id<Parts>, used_as: UsedAs?) -> sql.Rows<Positions> {
  // With an `or` in place of the union, Postgres would read every kit's positions.
  either_way = access.positions().where("""
    id in (
      select usual.id from {access.positions()} usual where usual.usual_part_id = {part}
      union all
      select approval.position_id from {access.approvals()}
      where approval.part_id = {part} and approval.status = 'active')
    """)

  match used_as {
    none => either_way
    some(:usual) => access.positions().where("usual_part_id = {part}")
    some(:substitute) => either_way.where("usual_part_id <> {part}")
  }
}

// Returns the other parts that might fit one of these positions, those with the most available
// first. This only saves reading the whole catalog, and `shortlist` decides.
fn likely_parts(edit tx: Tx, missing: Id<Parts>, all_needs: [Requirements]) -> List<Part> {
  (lowest, highest) = values_to_load(all_needs) else return []
  tx.all<Part>("""
    select * from {access.parts()}
    where value between {lowest} and {highest} and stock > reserved and id <> {missing}
    order by stock - reserved desc, id
    """)
}

// Returns the lowest and the highest nominal value that a substitute could have.
fn values_to_load(all_needs: [Requirements]) -> (Amount, Amount)? {
  // No part is left out that's safe in even one of the positions.
  claim every part: Spec {
    every needs in all_needs {
      if fit.is_safe(part, needs) {
        result is some((least, most)) and least <= part.value <= most
      }
    }
  }

  lowest = try all_needs.map(needs => needs.min_value).min()
  highest = try all_needs.map(needs => needs.max_value).max()
  (lowest, highest)
}

// Whether the part fits all of these positions, and there's enough to fill them in every box.
spec fn covers(part: Part, all_needs: [Requirements], boxes: Boxes) -> Bool {
  part.available() >= boxes * all_needs.size and fit.is_safe_in_all(part.spec, all_needs)
}

fn shortlist(
  stocked: [Part],
  all_needs: [Requirements],
  boxes: Boxes,
  show: ShortlistSize,
) -> Shortlist {
  claim every part in result.parts { covers(part, all_needs, boxes) }
  claim result.found == stocked.count(part => covers(part, all_needs, boxes))
  claim result.parts.size == min(result.found, show)

  // Those shown are the first that were loaded, so none is repeated or passed over.
  claim result.parts.is_prefix_of(stocked.filter(part => covers(part, all_needs, boxes)))

  // Any number of kits can use a part, so their positions are combined before any part is tried.
  needs = fit.strictest(all_needs) else return Shortlist { found: 0, parts: [] }
  pieces = i128(boxes) * all_needs.size
  var found = 0, best = List<Part>()
  for done, part in stocked {
    invariant found == stocked[..done].count(other => covers(other, all_needs, boxes))

    if part.available() < pieces or not fit.fits(part.spec, needs) { continue }
    found += 1
    if best.size < show { best.push(part) }
  }

  Shortlist { found, parts: best }
}

fn Shortlist.view(self) -> Substitutes {
  Substitutes { found: @found, parts: @parts.map(part => part.view()) }
}
