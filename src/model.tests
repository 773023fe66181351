// Runs generated work on the server and on a plain model, and compares every search, approval,
// packing list and run after each step. The model is written from SPEC.md and NOTES.md, and has its
// own arithmetic. It covers what the proofs can't see: the SQL, and the writing of replies.
import json
import keys { KeyChecks }
import random
import server/scenarios { Reply }
import ./fit { Kind }
import ./scenes {
  Team, conflict, hire_team, post_approval, post_cancel, post_repeat, post_run, put_packed,
  put_part_at_revision, put_position, texts, with_server,
}
import ./written { WrittenRequirements, WrittenSpec }

with scenarios
with Keys, KeyChecks = scenes.server_keys()

// ## The model

table Variety | kind: Kind           | nf: Int | percent: Int | volts: Int | written: Str {
  plain       | :capacitor           | 100     | 5            | 50         | "0.1uF"
  precise     | :capacitor           | 100     | 1            | 25         | "100000pF"
  low         | :capacitor           | 80      | 0            | 50         | "80n"
  high        | :capacitor           | 120     | 0            | 50         | "0u12"
  polarized   | :polarized_capacitor | 100     | 5            | 50         | "100nF"
  weak        | :capacitor           | 100     | 5            | 16         | "100nF"
}

table Need | kind: Kind           | min_nf: Int | max_nf: Int | volts: Int {
  loose    | :polarized_capacitor | 80          | 120         | 16
  below    | :capacitor           | 80          | 105         | 16
  above    | :capacitor           | 95          | 120         | 25
  tight    | :capacitor           | 95          | 105         | 50
}

fn Variety.suits(self, need: Need) -> Bool {
  (@kind == :capacitor or need.kind == :polarized_capacitor)
    and @nf * (100 - @percent) >= need.min_nf * 100
    and @nf * (100 + @percent) <= need.max_nf * 100
    and @volts >= need.volts
}

// Descriptions, some of which differ as little as they can.
table Wording | text: Str {
  blank       | ""
  x7r         | "X7R"
  spaced      | "X7R "
  lower_case  | "x7r"
  y5v         | "Y5V"
}

// There are four parts and four positions. The last position is in the second kit.
type Index = Int where 0 <= it <= 3
type Pieces = Int where 0 <= it <= 5

data Bin { id: Int, variety: Variety, wording: Wording = :blank, revision: Int = 1, stock: Int }

// A part as the server showed it to someone.
data Reading { spec: Text, description: Text, revision: Int }
data Consent { id: Int, part: Index, seen: Reading, status: Text }

data Place {
  id: Int,
  kit: Int,
  label: Text,
  usual: Index,
  need: Need,
  revision: Int = 1,
  history: List<Consent> = [],
}

// `takes` has the part for each label. `list` and `printed` are as they were shown at the start,
// when the parts were like `bins` and `usuals` had each label's usual part.
data Batch {
  id: Int,
  kit: Int,
  boxes: Int,
  takes: Map<Text, Int>,
  bins: List<Bin>,
  usuals: Map<Text, Index>,
  list: Text,
  printed: Text,
  packed: Int = 0,
  status: Text = "open",
  reason: Text? = none,
}

// The engineer reads each part at the start, and then only when they're told to look again.
data Shop {
  team: Team,
  kits: List<Int>,
  bins: List<Bin>,
  places: List<Place>,
  last_read: List<Reading> = [],
  batches: List<Batch> = [],
}

fn Batch.per_box(self, part: Int) -> Int { @takes.count((_, taken) => taken == part) }

fn Shop.reserved(self, part: Int) -> Int {
  @batches
    .filter(batch => batch.status == "open")
    .sum(batch => batch.per_box(part) * (batch.boxes - batch.packed))
}

fn Shop.available(self, part: Int) -> Int { @bins[part].stock - @reserved(part) }

fn Shop.stop(edit self, reason: Str, is_spoiled: fn(Batch) -> Bool) {
  for edit batch in @batches {
    if batch.status == "open" and is_spoiled(batch) {
      (batch.status, batch.reason) = ("stopped", some(copy reason))
    }
  }
}

fn Place.has_approved(self, part: Int) -> Bool {
  @history.any(consent => consent.part == part and consent.status == "active")
}

fn Place.use_of(self, part: Int) -> Text? {
  if part == @usual { "usual" } else if @has_approved(part) { "substitute" } else { none }
}

fn Shop.may_pack(self, place: Place, part: Int) -> Bool {
  @bins[part].variety.suits(place.need) and (part == place.usual or place.has_approved(part))
}

// Tries every way, and returns the fewest empty positions, and then the fewest substitutes.
fn Shop.best(self, places: [Place], left: [Int], boxes: Int) -> (Int, Int) {
  place = places.first() else return (0, 0)
  without = @best(places[1..], left, boxes)
  var best = (without.0 + 1, without.1)
  for part in 0..4 {
    if not @may_pack(place, part) or left[part] < boxes { continue }
    var after = copy left
    after[part] -= boxes
    (empty, substitutes) = @best(places[1..], after, boxes)
    score = (empty, substitutes + if part == place.usual { 0 } else { 1 })
    if score < best { best = score }
  }

  best
}

// ## Steps

type Step =
  | approve(Index, Index)
  | withdraw(Index)
  | restock(Index, Pieces)
  | correct(Index, Variety)
  | describe(Index, Wording)
  | correct_unread(Index, Variety)  // With the revision before the part's current one.
  | revise(Index, Index, Need)
  | remove_and_add(Index)
  | start(Index, Index)    // A run of that position's kit, for one more box than the second says.
  | report(Index, Pieces)  // The runs are counted from the newest.
  | cancel(Index)
  | repeat(Index, Index)

fn Variety.spec(self) -> WrittenSpec {
  scenes.capacitor(@kind, @written, "{@percent}%", "{@volts}V")
}

fn Need.requirements(self) -> WrittenRequirements {
  WrittenRequirements {
    ..scenes.farads(@kind, "{@min_nf}n", "{@max_nf}n"),
    min_rating: "{@volts}V",
  }
}

// Every part starts out plain, which suits every position.
fn open_shop(stock: [Pieces; 4], places: [(Index, Need); 4]) -> Shop {
  team = hire_team()
  kits: List<Int> = [team.add_kit("Blinky"), team.add_kit("Radio")]
  var shop = Shop { team, kits, bins: [], places: [] }
  for at, pieces in stock {
    id = team.add_part("P{at}", Variety.plain.spec(), pieces)
    shop.bins.push(Bin { id, variety: :plain, stock: pieces })
    shop.last_read.push(shop.read_part(at))
  }

  for at, (usual, need) in places {
    (kit, label) = (kits[at / 3], "C{at % 3}")
    id = team.add_position(kit, label, shop.bins[usual].id, need.requirements())
    shop.places.push(Place { id, kit, label, usual, need })
  }

  shop
}

fn Shop.read_part(self, part: Index) -> Reading {
  reply = @team.engineer.get("/parts/{@bins[part].id}")
  Reading {
    spec: reply.json_at("spec"),
    description: reply.text_at("description"),
    revision: reply.int_at("revision"),
  }
}

fn Shop.take(edit self, step: Step) {
  match step {
    :approve(at, part) => {
      seen = @last_read[part]
      edit place = @places[at]
      reply = post_approval(@team.engineer, place.id, @bins[part].id, place.revision, seen.revision)
      if seen.revision != @bins[part].revision {
        expect reply.status() == 409 and reply.text_at("code") == "stale_part_revision"
        @last_read[part] = @read_part(part)
        return @take(step)
      }

      is_valid = @bins[part].variety.suits(place.need)
        and part != place.usual
        and not place.has_approved(part)
      expect reply.status() == if is_valid { 201 } else { 409 }
      if is_valid {
        place.history.push(Consent { id: reply.int_at("id"), part, seen, status: "active" })
      }
    }
    :withdraw(at) => if edit @places[at].history.first_where(consent => consent.status == "active")
        is some(consent) {
      expect @team.engineer.delete("/approvals/{consent.id}").status() == 204
      consent.status = "withdrawn"
      (part, kit, label) = (consent.part, @places[at].kit, copy @places[at].label)
      @stop("approval_withdrawn", batch => batch.kit == kit and batch.takes.get(label) == part)
    }
    :restock(part, pieces) => {
      @team.set_stock(@bins[part].id, pieces)
      @bins[part].stock = pieces
      for id in @batches.map(batch => batch.id).reversed() {
        if @available(part) >= 0 { break }
        @stop("stock_short", batch => batch.id == id and batch.per_box(part) > 0)
      }
    }
    :correct(part, variety) => @correct(part, variety, @bins[part].wording)
    :describe(part, wording) => @correct(part, @bins[part].variety, wording)
    :correct_unread(part, variety) => {
      Bin { id, revision, .. } = @bins[part]
      reply = put_part_at_revision(@team.buyer, id, revision - 1, variety.spec())
      expect conflict(reply) == "stale_part_revision"
    }
    :revise(at, usual, need) => {
      edit place = @places[at]
      reply =
        put_position(@team.engineer, place.id, place.revision, @bins[usual].id, need.requirements())
      is_valid = @bins[usual].variety.suits(need)
      expect reply.status() == if is_valid { 200 } else { 409 }
      if not is_valid or (usual, need) == (place.usual, place.need) { return }
      (place.usual, place.need, place.revision) = (usual, need, place.revision + 1)
      place.cancel(_ => true)
      kit = place.kit
      @stop("position_changed", batch => batch.kit == kit)
    }
    :remove_and_add(at) => {
      edit place = @places[at]
      if not @bins[place.usual].variety.suits(place.need) { return }
      expect @team.engineer.delete("/positions/{place.id}").status() == 204
      place.id =
        @team.add_position(place.kit, place.label, @bins[place.usual].id, place.need.requirements())
      (place.revision, place.history) = (1, [])
      kit = place.kit
      @stop("position_changed", batch => batch.kit == kit)
    }
    :start(at, more) => @start(@places[at].kit, 1 + more)
    :report(back, total) => if back < @batches.size { @report(@batches.size - 1 - back, total) }
    :cancel(back) => if back < @batches.size {
      at = @batches.size - 1 - back
      reply = post_cancel(@team.packer, @batches[at].id)
      if @batches[at].status != "open" {
        expect conflict(reply) == "run_ended"
        return
      }

      expect reply.status() == 200
      @batches[at].status = "canceled"
    }
    :repeat(back, more) => if back < @batches.size { @repeat(@batches.size - 1 - back, 1 + more) }
  }
}

// The kit's list is judged first, and the run has to take the same parts.
fn Shop.start(edit self, kit: Int, boxes: Int) {
  @compare_list(kit, boxes)
  list = @team.packer.get("/kits/{kit}/packing-list?boxes={boxes}")
  printed = @team.packer.get("/kits/{kit}/packing-list.txt?boxes={boxes}").body
  reply = post_run(@team.packer, kit, boxes)
  if list.status() == 409 {
    expect reply.status() == 409 and reply.body == list.body
    return
  }

  expect reply.status() == 201
  for field in ["part.id", "part.description", "part.revision", "per_box", "total"] {
    expect texts(reply, "lines", field) == texts(list, "lines", field)
  }

  for field in ["position", "use.id", "in_place_of.id"] {
    expect texts(reply, "corrections", field) == texts(list, "corrections", field)
  }

  var takes = Map<Text, Int>()
  for at, id in texts(reply, "lines", "part.id") {
    labels = texts(reply, "lines.{at}.positions")
    expect labels == texts(list, "lines.{at}.positions")
    part = @bins.find_where(bin => "{bin.id}" == id) else panic("it's a known part")
    for label in labels { takes[label] = part }
  }

  usuals = Map.of(@places_where(place => place.kit == kit), place => (place.label, place.usual))
  @batches.push(Batch {
    id: reply.int_at("id"),
    kit,
    boxes,
    takes,
    bins: @bins,
    usuals,
    list: list_of(reply),
    printed,
  })
}

fn Shop.repeat(edit self, at: Int, boxes: Int) {
  earlier = copy @batches[at]
  before = @team.packer.get("/runs/{earlier.id}")
  reply = post_repeat(@team.packer, earlier.id, boxes)
  expect @team.packer.get("/runs/{earlier.id}").body == before.body

  by_line = texts(before, "lines", "positions.0").map(label => earlier.takes[label])
  if by_line.first_where(part => earlier.per_box(part) * boxes > @available(part)) is some(short) {
    expect conflict(reply) == "not_available" and reply.text_at("error").contains("P{short}")
    return
  }

  places = @places_where(place => place.kit == earlier.kit)
  on_slip = texts(before, "corrections", "position")
  is_right = places.size == earlier.takes.size and places.all(place => {
    part = earlier.takes[place.label]
    (then, now) = (earlier.bins[part], @bins[part])
    @may_pack(place, part)
      and on_slip.has(place.label) == (part != place.usual)
      and (then.variety, then.wording) == (now.variety, now.wording)
      and earlier.usuals[place.label] == place.usual
  })

  if not is_right {
    expect conflict(reply) == "list_outdated"
    return
  }

  expect reply.status() == 201 and reply.int_at("lines.size") == by_line.size
  for field in ["corrections", "correction_slip"] {
    expect reply.json_at(field) == before.json_at(field)
  }

  id = reply.int_at("id")
  text = @team.packer.get("/runs/{id}/packing-list.txt").body
  printed = text.cut_text("\n\n").1 else panic("a run's text has a heading")
  expect printed.cut('\u{c}').1 == earlier.printed.cut('\u{c}').1
  (rows, earlier_rows) = (rows_of(printed), rows_of(earlier.printed))
  expect rows.size == by_line.size
  for line, part in by_line {
    for field in ["part", "positions", "per_box"] {
      expect reply.json_at("lines.{line}.{field}") == before.json_at("lines.{line}.{field}")
    }

    per_box = earlier.per_box(part)
    expect reply.int_at("lines.{line}.total") == per_box * boxes
    rest = earlier_rows[line].trim_prefix("{per_box} {per_box * earlier.boxes} ")
    expect rows[line] == "{per_box} {per_box * boxes} {rest}"
  }

  Batch { kit, takes, bins, usuals, .. } = earlier
  @batches.push(Batch { id, kit, boxes, takes, bins, usuals, list: list_of(reply), printed })
}

// The rows of a printed list's table, without their padding.
fn rows_of(printed: Str) -> List<Text> {
  list = printed.cut('\u{c}').0
  list.lines().filter(row => row.contains("capacitor")).map(row => row.words().list().join(" "))
}

// All that follows a run's summary.
fn list_of(run: Reply) -> Text {
  run.body.cut_text(`"lines":`).1 else panic("a run has lines")
}

fn Shop.report(edit self, at: Int, total: Int) {
  batch = copy @batches[at]
  reply = put_packed(@team.packer, batch.id, total)

  // Whatever the model thinks is stopped, a box is only recorded if it's right at that moment.
  if reply.status() == 200 {
    places = @places_where(place => place.kit == batch.kit)
    expect batch.takes.size == places.size
    expect places.all(place => @may_pack(place, batch.takes[place.label]))
  }

  if batch.status != "open" {
    expect conflict(reply) == "run_ended"
  } else if total < batch.packed or total > batch.boxes {
    expect conflict(reply) == "bad_count"
  } else {
    expect reply.status() == 200
    for _, part in batch.takes { @bins[part].stock -= total - batch.packed }
    @batches[at].packed = total
    if total == batch.boxes { @batches[at].status = "packed" }
  }
}

fn Shop.correct(edit self, part: Index, variety: Variety, wording: Wording) {
  edit bin = @bins[part]
  expect put_part_at_revision(@team.buyer, bin.id, bin.revision, variety.spec(), wording.text)
      .status()
    == 200
  if (variety, wording) == (bin.variety, bin.wording) { return }
  (bin.variety, bin.wording, bin.revision) = (variety, wording, bin.revision + 1)
  for edit place in @places { place.cancel(approved => approved == part) }
  @stop("part_corrected", batch => batch.per_box(part) > 0)
}

fn Place.cancel(edit self, is_affected: fn(Int) -> Bool) {
  for edit consent in @history {
    if consent.status == "active" and is_affected(consent.part) { consent.status = "canceled" }
  }
}

// ## Comparing

fn Shop.places_where(self, is_wanted: fn(Place) -> Bool) -> List<Place> {
  @places.filter(place => is_wanted(place)).sorted_by(place => place.id)
}

// A search lists every position where the part is usual or actively approved, once each, and no
// other.
fn Shop.compare_search(self, missing: Int, boxes: Int) {
  places = @places_where(place => place.use_of(missing) is not none)
  @compare_pages(missing, boxes, "", places, page_size: 100)
}

fn Shop.compare_narrowed_searches(self, missing: Int) {
  places = @places_where(place => place.use_of(missing) is not none)
  @compare_pages(missing, 1, "", places, page_size: 1)
  for used_as in ["usual", "substitute"] {
    used_so = places.filter(place => place.use_of(missing) == used_as)
    @compare_pages(missing, 1, "&used_as={used_as}", used_so, page_size: 2)
    for kit in @kits {
      in_kit = used_so.filter(place => place.kit == kit)
      @compare_pages(missing, 1, "&used_as={used_as}&kit_id={kit}", in_kit, page_size: 2)
    }
  }

  for kit in @kits {
    in_kit = places.filter(place => place.kit == kit)
    @compare_pages(missing, 1, "&kit_id={kit}", in_kit, page_size: 2)
  }
}

fn Shop.compare_pages(
  self,
  missing: Int,
  boxes: Int,
  filters: Str,
  places: [Place],
  page_size: Int,
) {
  path = "/parts/{@bins[missing].id}/substitutes?boxes={boxes}&limit={page_size}{filters}"
  var reply = @team.buyer.get(path), done = 0
  loop {
    page = places[done..].first_items(page_size)
    expect texts(reply, "positions.items", "position.id") == page.map(place => "{place.id}")
    for at, place in page {
      expect place.use_of(missing) == reply.text_at("positions.items.{at}.used_as")
      @compare_offers(reply, "positions.items.{at}.substitutes", missing, [place], boxes)
    }

    @compare_offers(reply, "everywhere", missing, places, boxes)
    done += page.size
    next = json.parse(reply.body).at("positions").at("next").opt_text()
    expect (next is none) == (done == places.size)
    reply = @team.buyer.get("{path}&after={next else return}")
  }
}

fn Shop.compare_offers(self, reply: Reply, path: Str, missing: Int, places: [Place], boxes: Int) {
  unreserved = List.filled_by(4, part => Bin { ..@bins[part], stock: @available(part) })
  offers = unreserved.filter(bin => {
    not places.is_empty()
      and bin.id != @bins[missing].id
      and bin.stock >= boxes * places.size
      and places.all(place => bin.variety.suits(place.need))
  })

  expect texts(reply, "{path}.parts", "id")
    == offers.sorted_by(bin => -bin.stock).map(bin => "{bin.id}")
  expect reply.int_at("{path}.found") == offers.size
}

// Several lists may be equally good, so this judges the one that it's sent.
fn Shop.compare_list(self, kit: Int, boxes: Int) {
  reply = @team.packer.get("/kits/{kit}/packing-list?boxes={boxes}")
  printed = @team.packer.get("/kits/{kit}/packing-list.txt?boxes={boxes}")
  places = @places_where(place => place.kit == kit)
  stock = List.filled_by(4, part => @available(part))
  (empty, substitutes) = @best(places, stock, boxes)
  if empty > 0 {
    expect reply.status() == 409 and printed.status() == 409 and printed.body == reply.body
    unfilled = texts(reply, "unfilled", "position.label")
    others = places.filter(place => not unfilled.has(place.label))
    expect unfilled.size == empty and others.size == places.size - empty
    expect @best(others, stock, boxes).0 == 0
    return
  }

  (rows, slip) = (rows_of(printed.body), printed.body.cut('\u{c}').1)
  expect rows.size == reply.int_at("lines.size")

  var packed = Map<Text, Int>()
  for at, row in rows {
    labels = texts(reply, "lines.{at}.positions")
    part = @bins.find_where(bin => bin.id == reply.int_at("lines.{at}.part.id"))
      else panic("it's a known part")
    total = labels.size * boxes
    expect total <= stock[part] and not packed.values().has(part)
    expect reply.int_at("lines.{at}.per_box") == labels.size
      and reply.int_at("lines.{at}.total") == total
    expect row.starts_with("{labels.size} {total} P{part} {@bins[part].variety.nf} nF ")
    wording = @bins[part].wording
    described = if wording == :blank { "" } else { ", {wording.text.trim()}" }
    expect row.ends_with("capacitor{described} {labels.join(" ")}")
    for label in labels { expect packed.put(label, part) is none }
  }

  expect packed.size == places.size and places.all(place => @may_pack(place, packed[place.label]))

  changed = places.filter(place => packed[place.label] != place.usual)
  expect changed.size == substitutes
  expect texts(reply, "corrections", "position") == changed.map(place => place.label)
  expect texts(reply, "corrections", "use.sku") == changed.map(place => "P{packed[place.label]}")
  expect texts(reply, "corrections", "in_place_of.sku") == changed.map(place => "P{place.usual}")

  expect (slip is none) == changed.is_empty()
  page = slip else return
  expect page == "\n{reply.text_at("correction_slip")}"
  expect page.words().filter(word => word.starts_with("[") or packed.has(word)).join(" ")
    == changed.map(place => "{place.label} [P{packed[place.label]}] [P{place.usual}]").join(" ")
}

fn Shop.compare_runs(self) {
  parts = @team.packer.get("/parts")
  for part, bin in @bins {
    expect ["stock", "reserved", "available"].map(figure => parts.int_at("items.{part}.{figure}"))
      == [bin.stock, @reserved(part), @available(part)]
    expect @available(part) >= 0
  }

  listed = @team.packer.get("/runs")
  expect texts(listed, "items", "id") == @batches.map(batch => "{batch.id}")
  expect texts(listed, "items", "status") == @batches.map(batch => batch.status)
  expect texts(listed, "items", "packed_boxes") == @batches.map(batch => "{batch.packed}")
  for at, batch in @batches {
    expect listed.json_at("items.{at}.stopped_because") == json.encode(batch.reason)
  }
}

fn Shop.look_back(self) {
  for batch in @batches {
    expect list_of(@team.packer.get("/runs/{batch.id}")) == batch.list
    expect @team.packer.get("/runs/{batch.id}/packing-list.txt").body
      == "Run {batch.id}: {batch.status}, {batch.packed} of {batch.boxes} boxes packed\n\n{batch.printed}"
  }

  for part, bin in @bins {
    expect texts(@team.packer.get("/runs?part_id={bin.id}"), "items", "id")
      == @batches.filter(batch => batch.per_box(part) > 0).map(batch => "{batch.id}")
  }
}

fn Shop.compare(self, boxes: Int) {
  shown = List.filled_by(4, part => @read_part(part))
  expect shown.map(reading => reading.revision) == @bins.map(bin => bin.revision)
  for place in @places {
    statuses = texts(@team.packer.get("/positions/{place.id}/approvals"), "items", "status")

    // Whatever the model thinks is canceled, an active approval is for the part as it was read.
    for at, consent in place.history {
      if statuses[at] == "active" { expect shown[consent.part] == consent.seen }
    }

    expect statuses == place.history.map(consent => consent.status)
  }

  for part in 0..4 { @compare_search(part, boxes) }
  for kit in @kits { @compare_list(kit, boxes) }
  @compare_runs()
}

test "the server agrees with a plain model" (
  stock: [Pieces; 4],
  places: [(Index, Need); 4],
  approvals: [(Index, Index); 8],
  steps: [Step; 8],
) {
  set_time_limit(5m)
  with_server(() => {
    var shop = open_shop(stock, places)
    for (at, part) in approvals { shop.take(:approve(at, part)) }
    for at, step in steps {
      shop.take(step)
      shop.compare(1 + at % 2)
    }

    for part in 0..4 { shop.compare_narrowed_searches(part) }
    shop.look_back()
  })
}

// A quick run only tries the test above a few times, and on simple inputs.
test "the server agrees with the model through a long, busy day" {
  set_time_limit(5m)
  with_server(() => {
    var rng = random.new(each(1, 2, 3))
    var shop = open_shop([0, 2, 3, 5], [(0, :loose), (0, :below), (1, :above), (0, :loose)])
    for round in 0..80 {
      (at, part) = (rng.below(4), rng.below(4))
      shop.take(match rng.below(18) {
        0 => :withdraw(at)
        1 => :remove_and_add(at)
        2 | 3 => :revise(at, part, Need.all[rng.below(Need.all.size)])
        4 | 5 => :correct(part, Variety.all[rng.below(Variety.all.size)])
        6 | 7 => :restock(part, rng.below(6))
        8 | 9 => :describe(part, Wording.all[rng.below(Wording.all.size)])
        else => :approve(at, part)
      })

      shop.compare(1 + rng.below(2))
      if round % 4 == 3 { shop.compare_narrowed_searches(part) }
    }
  })
}

// Each round begins with a new run if there's a list, so that most changes meet an open one.
test "the server agrees with the model through a day of packing" {
  set_time_limit(5m)
  with_server(() => {
    var rng = random.new(each(1, 2, 3))
    var shop = open_shop([0, 5, 5, 5], [(0, :loose), (0, :below), (1, :above), (2, :loose)])
    for _ in 0..50 {
      (at, part) = (rng.below(4), rng.below(4))
      for _ in 0..2 { shop.take(:approve(rng.below(4), rng.below(4))) }
      shop.take(:start(rng.below(4), rng.below(2)))
      shop.take(match rng.below(16) {
        0 | 1 => :withdraw(at)
        2 => :remove_and_add(at)
        3 => :revise(at, part, Need.all[rng.below(Need.all.size)])
        4 => :describe(part, Wording.all[rng.below(Wording.all.size)])
        5 => :cancel(at)
        6 | 7 => :restock(part, rng.below(3))
        8..=10 => :restock(part, 5)
        else => :report(rng.below(2), rng.below(4))
      })

      shop.compare(1)
    }

    shop.look_back()
  })
}

// Each round starts a run, makes a change, and then repeats one of the latest runs.
test "the server agrees with the model through a day of repeats" {
  set_time_limit(5m)
  with_server(() => {
    var rng = random.new(each(1, 2, 3))
    var shop = open_shop([0, 5, 5, 5], [(0, :loose), (0, :below), (1, :above), (2, :loose)])
    for _ in 0..40 {
      (at, part) = (rng.below(4), rng.below(4))
      shop.take(:start(at, 0))
      shop.take(match rng.below(11) {
        0 => :withdraw(at)
        1 => :remove_and_add(at)
        2..=4 => :revise(at, part, Need.all[rng.below(Need.all.size)])
        5 => :correct(part, Variety.all[rng.below(Variety.all.size)])
        6 => :restock(part, 0)
        7 => :cancel(0)
        8 => :describe(part, Wording.all[rng.below(Wording.all.size)])
        else => :report(rng.below(2), 1)
      })

      for _ in 0..3 { shop.take(:approve(rng.below(4), rng.below(4))) }
      shop.take(:restock(1 + rng.below(3), 5))
      shop.take(:repeat(rng.below(2), rng.below(2)))
      shop.compare_runs()
    }

    shop.look_back()
  })
}
