// These tests find each route by themselves, including any that's added later.
import keys { KeyChecks }
import server/access_test { Customer }
import server/request_search
import server/scenarios
import ./fit { Kind }
import ./scenes { Team, ohms, resistor, with_server }
import ./written { WrittenRequirements, WrittenSpec }

with scenarios
with Keys, KeyChecks = scenes.server_keys()

fn add_capacitor(team: Team, kit: Int, name: Str, kind: Kind) {
  part = WrittenSpec { kind, value: "1uF", tolerance: "10%", rating: "50V", lead_spacing: "5mm" }
  needs = WrittenRequirements {
    kind,
    min_value: "800n",
    max_value: "2u",
    min_rating: "9V",
    lead_spacing: "5mm",
  }

  id = team.add_part("{name}-{kind}", part, 5)
  position = team.add_position(kit, kind.name, id, needs)
  team.correct(id, part, name)
  expect scenes.put_position(team.engineer, position, 1, id, needs).status() == 200
}

fn set_up_team(name: Str) -> Customer {
  team = scenes.hire_team()
  kit = team.add_kit(name)
  usual = team.add_part("{name}-usual", resistor("1k"), 0)
  spare = team.add_part("{name}-spare", resistor("1k", "1%"), 10)
  r1 = team.add_position(kit, "R1", usual, ohms("900", "1k1"))
  _ = team.add_position(kit, "R2", spare, ohms("900", "1k1"))
  expect scenes.put_position(team.engineer, r1, 1, usual, ohms("800", "1k2")).status() == 200
  team.correct(spare, resistor("1k", "2%"), name)
  _ = team.approve(r1, spare, 2)
  for kind in [Kind.capacitor, :polarized_capacitor] { add_capacitor(team, kit, name, kind) }
  expect team.packer.get("/kits/{kit}/packing-list?boxes=1").status() == 200

  run = team.start_run(kit, 2)
  expect scenes.put_packed(team.packer, run, 1).status() == 200

  Customer {
    people: [team.engineer, team.buyer, team.packer],
    staff: [scenes.admin()],
    staff_only: ["/accounts/*"],
    refused: [
      (team.packer, "POST PUT DELETE /* except /kits/:id/runs /runs/*"),
      (team.buyer, "POST PUT DELETE /* except /parts/*"),
      (team.engineer, "POST PUT DELETE /parts/*"),
      (team.engineer, "POST /kits/:id/runs"),
      (team.engineer, "POST PUT DELETE /runs/*"),
    ],
  }
}

test "each role can only change what's its own job" {
  set_time_limit(5m)
  access_test.run(with_server, set_up_team, [:shared("/*")])
}

test "no sequence of requests breaks a rule or gets a 500" (seed: request_search.Seed) {
  set_time_limit(5m)
  request_search.run(with_server, seed, set_up_team, requests: 250)
}
