// The owner's worked examples of corrections and searches.
import json
import keys { KeyChecks }
import sql
import server/db { Schema }
import server/scenarios { Reply }
import server/test_db
import ./database
import ./main
import ./scenes { hire_team, joined, post_approval, put_position, with_server }
import ./workshop { Workshop, ceramic, needs, set_up_workshop }

with scenarios
with Keys, KeyChecks = scenes.server_keys()

// Those of U, S and T.
fn Workshop.revisions(self) -> Text { joined(@team.packer.get("/parts"), "items", "revision") }

// Those of C1's approvals, and of C2's.
fn Workshop.statuses(self) -> List<Text> {
  [@c1, @c2].map(position => @team.approval_statuses(position))
}

fn Workshop.list(self) -> Reply { @team.packer.get("/kits/{@timer}/packing-list?boxes=100") }

fn Workshop.packs_200_of_s(self) -> Bool {
  list = @list()
  joined(list, "lines", "part.sku") == "S" and list.int_at("lines.0.total") == 200
}

test "a new description cancels a part's approvals, and the old one doesn't restore them" {
  with_server(() => {
    shop = set_up_workshop(description_of_s_and_t: "X7R")
    for (description, revision) in [(each("Y5V", "X7R ", "x7r", ""), 2), ("X7R", 3)] {
      shop.team.correct(shop.s, ceramic(), description)
      expect shop.revisions() == "1 {revision} 1"
      expect shop.list().status() == 409
      expect joined(shop.list(), "unfilled", "position.label") == "C1 C2"
      expect shop.statuses() == ["canceled", "canceled"]
    }
  })
}

test "approvals outlast the same part in other units, its stock, and the usual part's description" {
  with_server(() => {
    shop = set_up_workshop(description_of_s_and_t: "X7R")
    shop.team.correct(shop.s, ceramic("0.1uF"), "X7R")
    shop.team.set_stock(shop.s, 400)
    shop.team.correct(shop.u, ceramic(), "disc")
    expect shop.revisions() == "2 1 1"
    expect shop.statuses() == ["active", "active"] and shop.packs_200_of_s()
  })
}

test "a part that was corrected after its engineer read it isn't approved" {
  with_server(() => {
    shop = set_up_workshop(description_of_s_and_t: "X7R")
    shop.team.correct(shop.t, ceramic(rating: "25V"), "X5R")
    expect shop.revisions() == "1 1 2"

    eve = shop.team.engineer
    unsaid = json.object().put("part_id", shop.t).put("revision", 1).finish()
    expect eve.post("/positions/{shop.c1}/approvals", unsaid).status() == 400
    for (revision, part_revision, code) in [
      (1, 1, "stale_part_revision"),
      (1, 3, "stale_part_revision"),
      (7, 1, "stale_revision"),
    ] {
      reply = post_approval(eve, shop.c1, shop.t, revision, part_revision)
      expect reply.status() == 409 and reply.text_at("code") == code
    }

    expect shop.statuses() == ["active", "active"]
    expect post_approval(eve, shop.c1, shop.t, 1, 2).status() == 201
  })
}

fn Workshop.search_for_s(self, query: Str = "") -> Reply {
  @team.buyer.get("/parts/{@s}/substitutes?{query}")
}

fn labels(search: Reply) -> Text { joined(search, "positions.items", "position.label") }
fn uses_of(search: Reply) -> Text { joined(search, "positions.items", "used_as") }

// Those for each position, and then those for everywhere.
fn offers(search: Reply) -> List<Text> {
  by_position = List.filled_by(search.int_at("positions.items.size"), at => {
    joined(search, "positions.items.{at}.substitutes.parts", "sku")
  })

  by_position + [joined(search, "everywhere.parts", "sku")]
}

test "a search finds cover for a substitute that has run out" {
  with_server(() => {
    shop = set_up_workshop(stock_of_t: 900)
    expect shop.team.engineer.delete("/positions/{shop.c9}").status() == 204
    shop.team.set_stock(shop.s, 0)
    search = shop.search_for_s("boxes=100")
    expect labels(search) == "C1 C2" and uses_of(search) == "substitute substitute"
    expect offers(search) == ["T", "T", "T"]

    larger = shop.search_for_s("boxes=500")
    expect offers(larger) == ["T", "T", ""] and larger.int_at("everywhere.found") == 0

    shop.team.set_stock(shop.u, 1000)
    expect offers(shop.search_for_s("boxes=100")) == ["U T", "U T", "U T"]
  })
}

test "a search doesn't count an approval that's withdrawn or canceled" {
  with_server(() => {
    shop = set_up_workshop(stock_of_t: 900)
    expect shop.team.engineer.delete("/positions/{shop.c9}").status() == 204
    eve = shop.team.engineer
    shop.withdraw_first(shop.c2)
    expect labels(shop.search_for_s()) == "C1"

    expect put_position(eve, shop.c1, 1, shop.u, needs(min_rating: "16V")).status() == 200
    expect labels(shop.search_for_s()) == ""

    _ = shop.team.approve(shop.c1, shop.s, 2)
    expect labels(shop.search_for_s()) == "C1"
  })
}

test "a search can be narrowed to one use of the part, and to one kit as well" {
  with_server(() => {
    shop = set_up_workshop(stock_of_t: 900)
    whole = shop.search_for_s("boxes=400")
    expect labels(whole) == "C1 C2 C9" and uses_of(whole) == "substitute substitute usual"
    expect whole.int_at("everywhere.found") == 0

    usual = shop.search_for_s("boxes=400&used_as=usual")
    expect labels(usual) == "C9" and offers(usual) == ["T", "T"]
    substitute = shop.search_for_s("boxes=400&used_as=substitute")
    expect labels(substitute) == "C1 C2" and offers(substitute) == ["T", "T", "T"]
    expect labels(shop.search_for_s("used_as=usual&kit_id={shop.timer}")) == ""

    for other in ["spare", "Usual", "usual,substitute", ""] {
      expect shop.search_for_s("used_as={other}").status() == 400
    }
  })
}

// The workshop, as it was stored when there were only this many migrations.
const steps_before_part_revisions = 16

const workshop_without_part_revisions: Sql = """
  insert into account (name, role) values ('Ed', 'engineer');
  insert into part (sku, description, kind, value, ppm_below, ppm_above, rating, lead_spacing, stock)
  select sku, description, 'capacitor', 100000000, 100000, 100000, 50000000, 5000000, stock
  from (values ('U', '', 0), ('S', 'X7R', 500), ('T', 'X7R', 900)) given (sku, description, stock);
  insert into kit (name, name_key) values ('Timer', 'timer'), ('Siren', 'siren');
  insert into kit_position
    (kit_id, label, usual_part_id, kind, min_value, max_value, min_rating, lead_spacing)
  select kit, label, usual, 'capacitor', 80000000, 120000000, 25000000, 5000000
  from (values (1, 'C1', 1), (1, 'C2', 1), (2, 'C9', 2)) given (kit, label, usual);
  insert into approval (position_id, revision, part_id, approved_by) values (1, 1, 2, 1), (2, 1, 2, 1)
  """

test "parts that were stored without a revision start at 1, and keep their approvals" {
  steps = database.Migrations.steps[..steps_before_part_revisions]
  test_db.run(main.main, steps, inserts: [workshop_without_part_revisions], () => {
    team = hire_team()
    shop = Workshop { team, u: 1, s: 2, t: 3, timer: 1, siren: 2, c1: 1, c2: 2, c9: 3 }
    expect shop.revisions() == "1 1 1"
    expect shop.statuses() == ["active", "active"] and shop.packs_200_of_s()

    shop.team.correct(shop.s, ceramic(), "X7R")
    expect shop.statuses() == ["active", "active"]
    shop.team.correct(shop.s, ceramic(), "Y5V")
    expect shop.revisions() == "1 2 1" and shop.statuses() == ["canceled", "canceled"]
  })
}
