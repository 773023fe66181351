// Buyers enter parts, and keep their stock counts.
import error
import json { Json }
import sql { Row }
import server/db { Page, Tx }
import server/http { Created, SignedIn }
import server/row_ids { Id }
import server/verbs { Verbs }
import ./access { Buyer, Parts, User }
import ./fit { Requirements, Spec }
import ./names { Code, Description }
import ./queries { Paging }
import ./stopping
import ./written { WrittenSpec }

const list_route = "GET /parts"

pub const query_records: List<queries.Taken> = [
  queries.taken<Filter>(list_route),
  queries.taken<Paging>(list_route),
]

pub fn add_routes(edit router: http.Router<User>) {
  router.change("POST /parts", add_part)
  router.read(list_route, list_parts)
  router.query("GET /parts/:id", show_part)
  router.change("PUT /parts/:id", correct_part)
  router.change("PUT /parts/:id/stock", set_stock)
}

pub type Stock = Int where 0 <= it <= 1_000_000_000_000

pub data Part {
  id: Id<Parts>,
  sku: Text,
  description: Text,
  spec: Spec,
  stock: Stock,     // The count on the shelf.
  reserved: Stock,  // What open runs need for their unpacked boxes.
  revision: Int,    // Of its description and spec, and not of its stock.
} where reserved <= stock

pub Part is Row

pub fn Part.available(self) -> Stock {
  claim result + @reserved == @stock

  @stock - @reserved
}

pub data PartView {
  id: Id<Parts>,
  sku: Text,
  description: Text,
  spec: WrittenSpec,
  stock: Int,
  reserved: Int,
  available: Int,
  revision: Int,
}

pub PartView is Json
pub PartView is row_ids.Searchable { skip spec }

pub fn Part.view(self) -> PartView {
  PartView {
    id: @id,
    sku: @sku,
    description: @description,
    spec: WrittenSpec.of(@spec),
    stock: @stock,
    reserved: @reserved,
    available: @available(),
    revision: @revision,
  }
}

// A part as a run remembers it, with no stock figures.
pub data PartFacts { id: Id<Parts>, sku: Text, description: Text, spec: WrittenSpec, revision: Int }

pub PartFacts is Json

pub fn Part.facts(self) -> PartFacts {
  PartFacts {
    id: @id,
    sku: @sku,
    description: @description,
    spec: WrittenSpec.of(@spec),
    revision: @revision,
  }
}

// People say which revision they read, so that they can't approve or correct a part that someone
// else has corrected since.
pub fn Part.check_revision(self, seen: Int) {
  if seen != @revision {
    fail error.conflict("the part is at revision {@revision}", code: "stale_part_revision")
  }
}

pub fn Part.check_fit(self, needs: Requirements) {
  claim succeeds == fit.is_safe(@spec, needs)

  if fit.misfit(@spec, needs) is some(misfit) {
    fail error.conflict("the part doesn't fit: {misfit.reason}", code: "does_not_fit")
  }
}

pub fn find(edit tx: Tx, id: Id<Parts>) -> Part {
  tx.find<Part>(access.parts(), id) else fail error.not_found("there's no such part")
}

data NewPart is Json { sku: Code, description: Description = "", spec: WrittenSpec, stock: Stock }

fn add_part(buyer: Buyer, edit tx: Tx, new: NewPart) -> Created<PartView> {
  Spec { kind, value, tolerance, rating, lead_spacing } = new.spec.parse()
  part = tx.execute_one<Part>("""
    insert into {buyer.parts()}
      (sku, description, kind, value, ppm_below, ppm_above, rating, lead_spacing, stock)
    values ({new.sku}, {new.description}, {kind}, {value}, {tolerance.ppm_below},
      {tolerance.ppm_above}, {rating}, {lead_spacing}, {new.stock})
    on conflict do nothing returning *
    """)
    else fail error.conflict("another part has that SKU", code: "sku_taken")
  Created(part.view())
}

data Filter is http.Query { sku: Code? = none, max_stock: Stock? = none }

fn list_parts(_: SignedIn<User>, filter: Filter, paging: Paging) -> Page<PartView> {
  var rows = access.parts()
  if filter.sku is some(sku) {
    rows = rows.where("lower(sku collate \"C\") = {sku.lower_ascii()}")
  }

  if filter.max_stock is some(most) { rows = rows.where("stock <= {most}") }
  page = db.page<Part>(rows, "id", paging.page())
  Page { items: page.items.map(part => part.view()), next: page.next }
}

fn show_part(_: SignedIn<User>, edit tx: Tx, id: Id<Parts>) -> PartView { find(edit tx, id).view() }

data PartEdit is Json { revision: Int, description: Description, spec: WrittenSpec }

// A correction is never refused for what it does to a kit, since the record has to match the parts
// on the shelf. Engineers approved the part as it was described, so they have to look again.
fn correct_part(buyer: Buyer, edit tx: Tx, id: Id<Parts>, new: PartEdit) -> PartView {
  current = find(edit tx, id)
  current.check_revision(new.revision)
  var corrected = Part { ..copy current, description: new.description, spec: new.spec.parse() }

  // Writing the same values in other units isn't a change.
  if corrected == current { return current.view() }

  stopping.for_correction(buyer, edit tx, id)
  corrected.revision += 1
  tx.save(buyer.parts(), current, corrected)
  buyer.cancel_approvals_of(edit tx, id)
  find(edit tx, id).view()
}

data NewStock is Json { stock: Stock }

fn set_stock(buyer: Buyer, edit tx: Tx, id: Id<Parts>, new: NewStock) -> PartView {
  stopping.for_stock(buyer, edit tx, id, new.stock)
  tx.must_change("update {buyer.parts()} set stock = {new.stock} where id = {id}")
  find(edit tx, id).view()
}
