// The starting point of the owner's worked examples, and of most tests that need a whole kit.
import json
import server/scenarios { Reply }
import ./fit { Kind }
import ./scenes { Team, hire_team, joined }
import ./written { WrittenRequirements, WrittenSpec }

// U is the usual part of Timer's C1 and C2, and has run out. S is approved for both, and is the
// usual part of Siren's C9. T would fit too.
pub data Workshop {
  team: Team,
  u: Int,
  s: Int,
  t: Int,
  timer: Int,
  siren: Int,
  c1: Int,
  c2: Int,
  c9: Int,
}

pub fn ceramic(value: Str = "100nF", rating: Str = "50V") -> WrittenSpec {
  WrittenSpec { kind: :capacitor, value, tolerance: "10%", rating, lead_spacing: "5mm" }
}

pub fn needs(
  min_value: Str = "80nF",
  kind: Kind = :capacitor,
  min_rating: Str = "25V",
) -> WrittenRequirements {
  WrittenRequirements { kind, min_value, max_value: "120nF", min_rating, lead_spacing: "5mm" }
}

// The parts are all plain capacitors, whatever kind the positions ask for.
pub fn set_up_workshop(
  positions_ask_for: Kind = :capacitor,
  stock_of_t: Int = 300,
  description_of_s_and_t: Str = "",
) -> Workshop {
  team = hire_team()
  u = team.add_part("U", ceramic(), 0)
  s = team.add_part("S", ceramic(), 500, description_of_s_and_t)
  t = team.add_part("T", ceramic(), stock_of_t, description_of_s_and_t)
  (timer, siren) = (team.add_kit("Timer"), team.add_kit("Siren"))
  c1 = team.add_position(timer, "C1", u, needs(kind: positions_ask_for))
  c2 = team.add_position(timer, "C2", u, needs(kind: positions_ask_for))
  c9 = team.add_position(siren, "C9", s, needs(kind: positions_ask_for))
  for position in [c1, c2] { _ = team.approve(position, s) }
  Workshop { team, u, s, t, timer, siren, c1, c2, c9 }
}

// The part's stock, what's reserved and what's available.
pub fn Workshop.figures(self, part: Int) -> List<Int> {
  reply = @team.buyer.get("/parts/{part}")
  ["stock", "reserved", "available"].map(figure => reply.int_at(figure))
}

// The run's status, and why it was stopped if it was.
pub fn Workshop.state(self, run: Int) -> Text {
  reply = json.parse(@team.buyer.get("/runs/{run}").body)
  status = reply.at("status").text()
  expect (status == "open") == (reply.at("ended_at").opt_text() is none)
  reason = reply.at("stopped_because").opt_text() else return status
  "{status} for {reason}"
}

// A position's first approval is of S.
pub fn Workshop.withdraw_first(self, position: Int) {
  id = @team.engineer.get("/positions/{position}/approvals").int_at("items.0.id")
  expect @team.engineer.delete("/approvals/{id}").status() == 204
}

// The ids on the first page of runs.
pub fn Workshop.listed(self, query: Str) -> Text {
  joined(@team.buyer.get("/runs?{query}"), "items", "id")
}

// Those of U, S and T.
pub fn Workshop.revisions(self) -> Text { joined(@team.packer.get("/parts"), "items", "revision") }

// Those of C1's approvals, and of C2's.
pub fn Workshop.statuses(self) -> List<Text> {
  [@c1, @c2].map(position => @team.approval_statuses(position))
}

// For 100 boxes.
pub fn Workshop.timer_list(self) -> Reply {
  @team.packer.get("/kits/{@timer}/packing-list?boxes=100")
}

pub fn Workshop.packs_200_of_s(self) -> Bool {
  list = @timer_list()
  joined(list, "lines", "part.sku") == "S" and list.int_at("lines.0.total") == 200
}
