import keys { KeyChecks }
import tasks
import server/scenarios { Reply }
import ./bench { Bench, either_capacitor, film, set_up_bench, set_up_capacitor_bench }
import ./scenes {
  hire_team, ohms, post_approval, post_position, put_position, resistor, with_server,
}
import ./written { WrittenSpec }

with scenarios
with Keys, KeyChecks = scenes.server_keys()

test "an engineer records a position, and can remove it" {
  with_server(() => {
    team = hire_team()
    (kit, part) = (team.add_kit("Blinky"), team.add_part("A", resistor("1k"), 5))
    id = team.add_position(kit, "R1", part, ohms("950", "0.00105M"))
    expect team.packer.get("/positions/{id}").json_at("requirements")
      == `{"kind":"resistor","min_value":"950 Ω","max_value":"1.05 kΩ","min_rating":"250 mW","lead_spacing":"10.16 mm"}`

    _ = team.add_position(team.add_kit("Radio"), "R1", part, ohms("900", "1k1"))
    expect team.packer.get("/kits/{kit}/positions").int_at("items.size") == 1

    expect team.engineer.delete("/positions/{id}").status() == 204
    expect team.packer.get("/positions/{id}").status() == 404
  })
}

test "a position is refused if it contradicts itself, or its label is taken" {
  with_server(() => {
    team = hire_team()
    (kit, part) = (team.add_kit("Blinky"), team.add_part("A", resistor("1k"), 5))
    (eve, needs) = (team.engineer, ohms("900", "1k1"))
    _ = team.add_position(kit, "R1", part, needs)

    expect post_position(eve, kit, "r1", part, needs).text_at("code") == "label_taken"
    expect post_position(eve, kit, "R2", part, ohms("1k1", "900")).text_at("field")
      == "requirements.max_value"
    expect post_position(eve, kit, "R2", part, ohms("951", "1k1")).text_at("code") == "does_not_fit"
    expect post_position(eve, kit, "R2", 99, needs).status() == 404
    expect post_position(eve, 99, "R2", part, needs).status() == 404
  })
}

test "only engineers add and remove positions" {
  with_server(() => {
    team = hire_team()
    (kit, part) = (team.add_kit("Blinky"), team.add_part("A", resistor("1k"), 5))
    id = team.add_position(kit, "R1", part, ohms("900", "1k1"))
    for other in [team.buyer, team.packer, scenes.admin()] {
      expect post_position(other, kit, "R2", part, ohms("900", "1k1")).status() == 403
      expect other.delete("/positions/{id}").status() == 403
    }
  })
}

// ## A revision cancels the position's approvals

fn Bench.revise(self, revision: Int, needs: WrittenRequirements) -> Reply {
  put_position(@team.engineer, @position, revision, @usual, needs)
}

test "changing any requirement cancels the approvals, and changing it back doesn't restore them" {
  with_server(() => {
    bench = set_up_bench()
    _ = bench.team.approve(bench.position, bench.spare)
    looser = each(ohms("899", "1k1"), ohms("900", "1101"), ohms("900", "1k1", "125mW"))
    expect bench.revise(1, looser).int_at("revision") == 2
    expect bench.statuses() == "canceled"

    expect bench.revise(2, ohms("900", "1k1")).int_at("revision") == 3
    expect post_approval(bench.team.engineer, bench.position, bench.spare, 1).status() == 409
    _ = bench.team.approve(bench.position, bench.spare, 3)
    expect bench.statuses() == "canceled active"
  })
}

test "changing only a position's kind or lead spacing cancels its approvals" {
  with_server(() => {
    bench = set_up_capacitor_bench()
    _ = bench.team.approve(bench.position, bench.spare)
    plain = WrittenRequirements { ..either_capacitor(), kind: :capacitor }
    expect bench.revise(1, plain).int_at("revision") == 2
    expect bench.statuses() == "canceled"

    // The usual part has to fit the new spacing.
    _ = bench.team.approve(bench.position, bench.spare, 2)
    narrower = WrittenSpec { ..film(), lead_spacing: "5mm" }
    bench.team.correct(bench.usual, narrower)
    expect bench.statuses() == "canceled active"
    expect bench.revise(2, WrittenRequirements { ..plain, lead_spacing: "5mm" }).status() == 200
    expect bench.statuses() == "canceled canceled"
  })
}

test "a new usual part cancels that position's approvals, and no other's" {
  with_server(() => {
    bench = set_up_bench()
    (team, needs) = (bench.team, ohms("900", "1k1"))
    other = team.add_position(team.add_kit("Radio"), "R1", bench.usual, needs)
    for position in [bench.position, other] { _ = team.approve(position, bench.spare) }
    expect put_position(team.engineer, other, 1, bench.spare, needs).status() == 200
    expect team.approval_statuses(other) == "canceled"
    expect bench.statuses() == "active"
  })
}

test "approvals outlast a refused change, and the same requirements in other units" {
  with_server(() => {
    bench = set_up_bench()
    _ = bench.team.approve(bench.position, bench.spare)
    expect bench.revise(1, ohms("0.9k", "1100 ohms", "250mW")).int_at("revision") == 1
    expect bench.revise(1, ohms("990", "1010")).text_at("code") == "does_not_fit"
    expect bench.revise(2, ohms("800", "1k1")).text_at("code") == "stale_revision"
    for other in [bench.team.buyer, bench.team.packer, scenes.admin()] {
      expect put_position(other, bench.position, 1, bench.usual, ohms("1", "2k")).status() == 403
    }

    expect bench.statuses() == "active"
  })
}

test "an approval that races a change of requirements never stays active" {
  with_server(() => {
    bench = set_up_bench()
    approver = each(0, 1)
    statuses = tasks.map_index(2, at => {
      if at != approver { return bench.revise(1, ohms("800", "1k1")).status() }
      post_approval(bench.team.engineer, bench.position, bench.spare).status()
    })

    expect statuses[1 - approver] == 200
    expect (statuses[approver], bench.statuses()) is (201, "canceled") | (409, "")
  })
}
