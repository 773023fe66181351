// The owner's worked examples. Each starts afresh from one kit, Timer, which is being packed with a
// substitute.
import json
import keys { KeyChecks }
import sql
import server/db { Schema }
import server/scenarios { Reply }
import server/test_db
import ./database
import ./main
import ./scenes {
  Team, hire_team, joined, post_approval, put_position, read_and_put_part, with_server,
}
import ./written { WrittenRequirements, WrittenSpec }

with scenarios
with Keys, KeyChecks = scenes.server_keys()

// U is the usual part of C1 and C2, and has run out. S is approved for both, and T would fit too.
data Timer { team: Team, kit: Int, u: Int, s: Int, t: Int, c1: Int, c2: Int }

fn ceramic(value: Str = "100nF", rating: Str = "50V") -> WrittenSpec {
  WrittenSpec { kind: :capacitor, value, tolerance: "10%", rating, lead_spacing: "5mm" }
}

fn needs(min_rating: Str = "25V") -> WrittenRequirements {
  WrittenRequirements {
    kind: :capacitor,
    min_value: "80nF",
    max_value: "120nF",
    min_rating,
    lead_spacing: "5mm",
  }
}

fn add_x7r(team: Team, sku: Str, stock: Int) -> Int {
  body = json.object().put("sku", sku).put("description", "X7R").put("spec", ceramic())
  team.buyer.post("/parts", body.put("stock", stock).finish()).int_at("id")
}

fn set_up_timer() -> Timer {
  team = hire_team()
  (u, s, t) = (team.add_part("U", ceramic(), 0), add_x7r(team, "S", 500), add_x7r(team, "T", 900))
  kit = team.add_kit("Timer")
  (c1, c2) = (team.add_position(kit, "C1", u, needs()), team.add_position(kit, "C2", u, needs()))
  for position in [c1, c2] { _ = team.approve(position, s) }
  Timer { team, kit, u, s, t, c1, c2 }
}

fn Timer.correct(self, part: Int, corrected: WrittenSpec, description: Str) {
  expect read_and_put_part(@team.buyer, part, corrected, description).status() == 200
}

// Those of U, S and T.
fn Timer.revisions(self) -> Text { joined(@team.packer.get("/parts"), "items", "revision") }

// Those of C1's approvals, and of C2's.
fn Timer.statuses(self) -> List<Text> {
  [@c1, @c2].map(position => @team.approval_statuses(position))
}

fn Timer.list(self) -> Reply { @team.packer.get("/kits/{@kit}/packing-list?boxes=100") }

fn Timer.packs_200_of_s(self) -> Bool {
  list = @list()
  joined(list, "lines", "part.sku") == "S" and list.int_at("lines.0.total") == 200
}

test "a new description cancels a part's approvals, and the old one doesn't restore them" {
  with_server(() => {
    timer = set_up_timer()
    for (description, revision) in [(each("Y5V", "X7R ", "x7r", ""), 2), ("X7R", 3)] {
      timer.correct(timer.s, ceramic(), description)
      expect timer.revisions() == "1 {revision} 1"
      expect timer.list().status() == 409
      expect joined(timer.list(), "unfilled", "position.label") == "C1 C2"
      expect timer.statuses() == ["canceled", "canceled"]
    }
  })
}

test "approvals outlast the same part in other units, its stock, and the usual part's description" {
  with_server(() => {
    timer = set_up_timer()
    timer.correct(timer.s, ceramic("0.1uF"), "X7R")
    timer.team.set_stock(timer.s, 400)
    timer.correct(timer.u, ceramic(), "disc")
    expect timer.revisions() == "2 1 1"
    expect timer.statuses() == ["active", "active"] and timer.packs_200_of_s()
  })
}

test "a part that was corrected after its engineer read it isn't approved" {
  with_server(() => {
    timer = set_up_timer()
    timer.correct(timer.t, ceramic(rating: "25V"), "X5R")
    expect timer.revisions() == "1 1 2"

    eve = timer.team.engineer
    unsaid = json.object().put("part_id", timer.t).put("revision", 1).finish()
    expect eve.post("/positions/{timer.c1}/approvals", unsaid).status() == 400
    for (revision, part_revision, code) in [
      (1, 1, "stale_part_revision"),
      (1, 3, "stale_part_revision"),
      (7, 1, "stale_revision"),
    ] {
      reply = post_approval(eve, timer.c1, timer.t, revision, part_revision)
      expect reply.status() == 409 and reply.text_at("code") == code
    }

    expect timer.statuses() == ["active", "active"]
    expect post_approval(eve, timer.c1, timer.t, 1, 2).status() == 201
  })
}

fn Timer.search_for_s(self, query: Str = "") -> Reply {
  @team.buyer.get("/parts/{@s}/substitutes?{query}")
}

fn labels(search: Reply) -> Text { joined(search, "positions.items", "position.label") }
fn uses_of(search: Reply) -> Text { joined(search, "positions.items", "used_as") }

// Those for each position, and then those for everywhere.
fn offers(search: Reply) -> List<Text> {
  by_position = List.filled_by(search.int_at("positions.items.size"), at => {
    joined(search, "positions.items.{at}.substitutes.parts", "sku")
  })

  by_position + [joined(search, "everywhere.parts", "sku")]
}

test "a search finds cover for a substitute that has run out" {
  with_server(() => {
    timer = set_up_timer()
    timer.team.set_stock(timer.s, 0)
    search = timer.search_for_s("boxes=100")
    expect labels(search) == "C1 C2" and uses_of(search) == "substitute substitute"
    expect offers(search) == ["T", "T", "T"]

    larger = timer.search_for_s("boxes=500")
    expect offers(larger) == ["T", "T", ""] and larger.int_at("everywhere.found") == 0

    timer.team.set_stock(timer.u, 1000)
    expect offers(timer.search_for_s("boxes=100")) == ["U T", "U T", "U T"]
  })
}

test "a search doesn't count an approval that's withdrawn or canceled" {
  with_server(() => {
    timer = set_up_timer()
    eve = timer.team.engineer
    approval = eve.get("/positions/{timer.c2}/approvals").int_at("items.0.id")
    expect eve.delete("/approvals/{approval}").status() == 204
    expect labels(timer.search_for_s()) == "C1"

    expect put_position(eve, timer.c1, 1, timer.u, needs("16V")).status() == 200
    expect labels(timer.search_for_s()) == ""

    _ = timer.team.approve(timer.c1, timer.s, 2)
    expect labels(timer.search_for_s()) == "C1"
  })
}

test "a search can be narrowed to one use of the part, and to one kit as well" {
  with_server(() => {
    timer = set_up_timer()
    _ = timer.team.add_position(timer.team.add_kit("Siren"), "C9", timer.s, needs())
    whole = timer.search_for_s("boxes=400")
    expect labels(whole) == "C1 C2 C9" and uses_of(whole) == "substitute substitute usual"
    expect whole.int_at("everywhere.found") == 0

    usual = timer.search_for_s("boxes=400&used_as=usual")
    expect labels(usual) == "C9" and offers(usual) == ["T", "T"]
    substitute = timer.search_for_s("boxes=400&used_as=substitute")
    expect labels(substitute) == "C1 C2" and offers(substitute) == ["T", "T", "T"]
    expect labels(timer.search_for_s("used_as=usual&kit_id={timer.kit}")) == ""

    for other in ["spare", "Usual", "usual,substitute", ""] {
      expect timer.search_for_s("used_as={other}").status() == 400
    }
  })
}

// The same kit, as it was stored when there were only this many migrations.
const steps_before_part_revisions = 16

const timer_without_part_revisions: Sql = """
  insert into account (name, role) values ('Ed', 'engineer');
  insert into part (sku, description, kind, value, ppm_below, ppm_above, rating, lead_spacing, stock)
  select sku, description, 'capacitor', 100000000, 100000, 100000, 50000000, 5000000, stock
  from (values ('U', '', 0), ('S', 'X7R', 500), ('T', 'X7R', 900)) given (sku, description, stock);
  insert into kit (name, name_key) values ('Timer', 'timer');
  insert into kit_position
    (kit_id, label, usual_part_id, kind, min_value, max_value, min_rating, lead_spacing)
  select 1, label, 1, 'capacitor', 80000000, 120000000, 25000000, 5000000
  from (values ('C1'), ('C2')) given (label);
  insert into approval (position_id, revision, part_id, approved_by) values (1, 1, 2, 1), (2, 1, 2, 1)
  """

test "parts that were stored without a revision start at 1, and keep their approvals" {
  steps = database.Migrations.steps[..steps_before_part_revisions]
  test_db.run(main.main, steps, inserts: [timer_without_part_revisions], () => {
    timer = Timer { team: hire_team(), kit: 1, u: 1, s: 2, t: 3, c1: 1, c2: 2 }
    expect timer.revisions() == "1 1 1"
    expect timer.statuses() == ["active", "active"] and timer.packs_200_of_s()

    timer.correct(timer.s, ceramic(), "X7R")
    expect timer.statuses() == ["active", "active"]
    timer.correct(timer.s, ceramic(), "Y5V")
    expect timer.revisions() == "1 2 1" and timer.statuses() == ["canceled", "canceled"]
  })
}
