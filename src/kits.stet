// Engineers name the kits. positions.stet has what goes in each.
import error
import json { Json }
import sql { Row }
import unicode
import server/db { Page, Tx }
import server/http { Created, SignedIn }
import server/row_ids { Id }
import server/verbs { Verbs }
import ./access { Engineer, Kits, User }
import ./names { KitName }
import ./queries { Paging }

const list_route = "GET /kits"
pub const query_records: List<queries.Taken> = [queries.taken<Paging>(list_route)]

pub fn add_routes(edit router: http.Router<User>) {
  router.change("POST /kits", add_kit)
  router.read(list_route, list_kits)
  router.query("GET /kits/:id", show_kit)
}

// How many boxes of a kit are to be filled.
pub type Boxes = Int where 1 <= it <= 1_000_000_000

pub data Kit { id: Id<Kits>, name: Text }
pub Kit is Json
pub Kit is Row

pub fn find(edit tx: Tx, id: Id<Kits>) -> Kit {
  tx.find<Kit>(access.kits(), id) else fail error.not_found("there's no such kit")
}

data NewKit is Json { name: KitName }

fn add_kit(engineer: Engineer, edit tx: Tx, new: NewKit) -> Created<Kit> {
  kit = tx.execute_one<Kit>("""
    insert into {engineer.kits()} (name, name_key) values ({new.name}, {unicode.name_key(new.name)})
    on conflict do nothing returning *
    """)
    else fail error.conflict("another kit has that name", code: "name_taken")
  Created(kit)
}

fn list_kits(_: SignedIn<User>, paging: Paging) -> Page<Kit> {
  db.page<Kit>(access.kits(), "id", paging.page())
}

fn show_kit(_: SignedIn<User>, edit tx: Tx, id: Id<Kits>) -> Kit { find(edit tx, id) }
