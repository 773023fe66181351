import keys { KeyChecks }
import tasks
import server/scenarios { Reply }
import ./bench { Bench, either_capacitor, film, set_up_bench, set_up_capacitor_bench }
import ./scenes { capacitor, ohms, post_approval, put_position, race, resistor, with_server }
import ./written { WrittenRequirements, WrittenSpec }

with scenarios
with Keys, KeyChecks = scenes.server_keys()

test "only an engineer approves a substitute, or withdraws the approval" {
  with_server(() => {
    bench = set_up_bench()
    id = bench.team.approve(bench.position, bench.spare)
    for other in [bench.team.buyer, bench.team.packer, scenes.admin()] {
      expect post_approval(other, bench.position, bench.spare).status() == 403
      expect other.delete("/approvals/{id}").status() == 403
    }

    expect bench.team.engineer.delete("/approvals/{id}").status() == 204
    expect bench.team.engineer.delete("/approvals/{id}").status() == 404
    _ = bench.team.approve(bench.position, bench.spare)
    expect bench.statuses() == "withdrawn active"
  })
}

test "a part that doesn't fit can't be approved, and nor can the usual one" {
  with_server(() => {
    Bench { team, position, usual, spare } = set_up_bench()
    sloppy = team.add_part("SLOPPY", resistor("1050", "5%"), 100)
    expect post_approval(team.engineer, position, sloppy).text_at("error")
      == "the part doesn't fit: its tolerance range goes above the allowed range"
    expect post_approval(team.engineer, position, usual).text_at("code") == "usual_part"
    expect post_approval(team.engineer, position, spare, 2).text_at("code") == "stale_revision"
  })
}

test "a stale part is reported before any other conflict of that part's" {
  with_server(() => {
    Bench { team, position, usual, spare } = set_up_bench()
    _ = team.approve(position, spare)
    for part in [usual, spare, team.add_part("SLOPPY", resistor("1050", "5%"), 100)] {
      expect post_approval(team.engineer, position, part, part_revision: 2).text_at("code")
        == "stale_part_revision"
    }
  })
}

test "when two engineers approve the same part at once, it's approved once" {
  with_server(() => {
    bench = set_up_bench()
    engineers = [bench.team.engineer, scenes.hire("Ed", :engineer)]
    statuses =
      tasks.map_index(2, at => post_approval(engineers[at], bench.position, bench.spare).status())
    expect statuses.sorted() == [201, 409] and bench.statuses() == "active"
  })
}

test "a retry gets the first approval, even if a reply is lost" {
  with_server(() => {
    bench = set_up_bench()
    eve = bench.team.engineer.with_header("idempotency-key", "k")
    _ = simulate(only: [:lost_reply], () => post_approval(eve, bench.position, bench.spare))
    expect post_approval(eve, bench.position, bench.spare).status() == 201
    expect bench.statuses() == "active"
  })
}

fn Bench.revise(self, revision: Int, needs: WrittenRequirements) -> Reply {
  put_position(@team.engineer, @position, revision, @usual, needs)
}

test "changing any requirement cancels the approvals, and changing it back doesn't restore them" {
  with_server(() => {
    bench = set_up_bench()
    _ = bench.team.approve(bench.position, bench.spare)
    looser = each(ohms("899", "1k1"), ohms("900", "1101"), ohms("900", "1k1", "125mW"))
    expect bench.revise(1, looser).int_at("revision") == 2
    expect bench.statuses() == "canceled"

    expect bench.revise(2, ohms("900", "1k1")).int_at("revision") == 3
    expect post_approval(bench.team.engineer, bench.position, bench.spare, 1).status() == 409
    _ = bench.team.approve(bench.position, bench.spare, 3)
    expect bench.statuses() == "canceled active"
  })
}

test "a new usual part cancels that position's approvals, and no other's" {
  with_server(() => {
    bench = set_up_bench()
    (team, needs) = (bench.team, ohms("900", "1k1"))
    other = team.add_position(team.add_kit("Radio"), "R1", bench.usual, needs)
    for position in [bench.position, other] { _ = team.approve(position, bench.spare) }
    expect put_position(team.engineer, other, 1, bench.spare, needs).status() == 200
    expect team.approval_statuses(other) == "canceled"
    expect bench.statuses() == "active"
  })
}

test "approvals outlast a refused change, and the same requirements in other units" {
  with_server(() => {
    bench = set_up_bench()
    _ = bench.team.approve(bench.position, bench.spare)
    expect bench.revise(1, ohms("0.9k", "1100 ohms", "250mW")).int_at("revision") == 1
    expect bench.revise(1, ohms("990", "1010")).text_at("code") == "does_not_fit"
    expect bench.revise(2, ohms("800", "1k1")).text_at("code") == "stale_revision"
    for other in [bench.team.buyer, bench.team.packer, scenes.admin()] {
      expect put_position(other, bench.position, 1, bench.usual, ohms("1", "2k")).status() == 403
    }

    expect bench.statuses() == "active"
  })
}

test "an approval that races a change of requirements never stays active" {
  with_server(() => {
    bench = set_up_bench()
    approver = each(0, 1)
    statuses = tasks.map_index(2, at => {
      if at != approver { return bench.revise(1, ohms("800", "1k1")).status() }
      post_approval(bench.team.engineer, bench.position, bench.spare).status()
    })

    expect statuses[1 - approver] == 200
    expect (statuses[approver], bench.statuses()) is (201, "canceled") | (409, "")
  })
}

test "correcting a part's spec cancels its approvals, but its stock or other units don't" {
  with_server(() => {
    bench = set_up_bench()
    team = bench.team
    for part in [bench.spare, team.add_part("OTHER", resistor("1k"), 5)] {
      _ = team.approve(bench.position, part)
    }

    team.set_stock(bench.spare, 0)
    team.correct(bench.spare, resistor("1000", "1%"))
    expect bench.statuses() == "active active"

    team.correct(bench.spare, resistor("1k", each("2%", "20%")))
    expect bench.statuses() == "canceled active"
  })
}

test "correcting any one field of a spec cancels the approval, even if the part still fits" {
  with_server(() => {
    bench = set_up_capacitor_bench()
    var history = List<Text>()
    for corrected in [
      WrittenSpec { ..film(), kind: :polarized_capacitor },
      WrittenSpec { ..film(), value: "1001nF" },
      WrittenSpec { ..film(), tolerance: "-9/+10%" },
      WrittenSpec { ..film(), tolerance: "-10/+9%" },
      WrittenSpec { ..film(), rating: "63V" },
      WrittenSpec { ..film(), lead_spacing: "5mm" },
    ] {
      _ = bench.team.approve(bench.position, bench.spare)
      history.push("canceled")
      for part in [corrected, film()] {
        bench.team.correct(bench.spare, part)
        expect bench.statuses() == history.join(" ")
      }
    }
  })
}

test "an approval that races a correction never stays active" {
  with_server(() => {
    bench = set_up_capacitor_bench()
    approver = each(0, 1)
    statuses = tasks.map_index(2, at => {
      if at == approver {
        post_approval(bench.team.engineer, bench.position, bench.spare).status()
      } else {
        scenes.put_part_at_revision(bench.team.buyer, bench.spare, 1, capacitor(:capacitor, "2uF"))
          .status()
      }
    })

    expect statuses[1 - approver] == 200
    expect (statuses[approver], bench.statuses()) is (201, "canceled") | (409, "")
  })
}

// The corrected part still fits.
test "whichever of an approval and a correction overtakes the other, it never stays active" {
  with_server(() => {
    bench = set_up_bench()
    replies = race(pace: 200ms, timings: 12, at => if at == 0 {
      post_approval(bench.team.engineer, bench.position, bench.spare)
    } else {
      scenes.put_part_at_revision(
        bench.team.buyer,
        bench.spare,
        1,
        resistor("1k", "1%"),
        "wirewound",
      )
    })

    expect replies[1].int_at("revision") == 2
    expect (replies[0].status(), bench.statuses()) is (201, "canceled") | (409, "")
    expect replies[0].status() == 201 or replies[0].text_at("code") == "stale_part_revision"
  })
}

test "changing only a position's kind or lead spacing cancels its approvals" {
  with_server(() => {
    bench = set_up_capacitor_bench()
    _ = bench.team.approve(bench.position, bench.spare)
    plain = WrittenRequirements { ..either_capacitor(), kind: :capacitor }
    expect bench.revise(1, plain).int_at("revision") == 2
    expect bench.statuses() == "canceled"

    // The usual part has to fit the new spacing.
    _ = bench.team.approve(bench.position, bench.spare, 2)
    narrower = WrittenSpec { ..film(), lead_spacing: "5mm" }
    bench.team.correct(bench.usual, narrower)
    expect bench.statuses() == "canceled active"
    expect bench.revise(2, WrittenRequirements { ..plain, lead_spacing: "5mm" }).status() == 200
    expect bench.statuses() == "canceled canceled"
  })
}

test "an approval names its engineer, and outlasts their token" {
  with_server(() => {
    bench = set_up_bench()
    ed = scenes.hire("Ed", :engineer)
    id = scenes.admin().get("/accounts").int_at("items.3.id")
    expect post_approval(ed, bench.position, bench.spare).int_at("approved_by") == id
    expect scenes.admin().delete("/accounts/{id}/token").status() == 204
    expect bench.statuses() == "active"
  })
}
