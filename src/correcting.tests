// Buyers correct parts. stopping.tests has the runs that a correction stops.
import json
import keys { KeyChecks }
import tasks
import server/scenarios
import ./bench { film, set_up_bench, set_up_capacitor_bench }
import ./scenes {
  bad_field, capacitor, conflict, hire_team, joined, post_approval, post_run, put_part_at_revision,
  race, read_and_put_part, resistor, with_server,
}
import ./workshop { ceramic, set_up_workshop }
import ./written { WrittenSpec }

with scenarios
with Keys, KeyChecks = scenes.server_keys()

// ## Buyers say which revision they read

test "a buyer can't undo a correction that they haven't read" {
  with_server(() => {
    shop = set_up_workshop()
    (bo, al) = (shop.team.buyer, scenes.hire("Al", :buyer))
    weaker = WrittenSpec { ..ceramic(), rating: "16V" }
    corrected = put_part_at_revision(al, shop.s, 1, weaker)

    unsaid = json.object().put("description", "blue").put("spec", ceramic()).finish()
    expect bo.put("/parts/{shop.s}", unsaid).status() == 400
    expect corrected.status() == 200 and corrected.int_at("revision") == 2
    for revision in [1, 3] {
      expect conflict(put_part_at_revision(bo, shop.s, revision, ceramic(), "blue"))
        == "stale_part_revision"
    }

    stored = bo.get("/parts/{shop.s}")
    expect stored.text_at("spec.rating") == "16 V" and stored.body == corrected.body
    expect conflict(post_run(shop.team.packer, shop.siren, 1)) == "shortage"

    expect conflict(put_part_at_revision(bo, shop.s, 1, weaker)) == "stale_part_revision"
    same = put_part_at_revision(bo, shop.s, 2, weaker)
    expect same.status() == 200 and same.body == corrected.body
  })
}

test "a refused correction changes nothing, and just one of five that arrive together is saved" {
  with_server(() => {
    shop = set_up_workshop()
    (bo, run) = (shop.team.buyer, shop.team.start_run(shop.siren, 10))
    expect conflict(put_part_at_revision(bo, shop.s, 2, ceramic(), "blue")) == "stale_part_revision"
    expect shop.state(run) == "open"
    for position in [shop.c1, shop.c2] { expect shop.team.approval_statuses(position) == "active" }

    shop.team.set_stock(shop.s, 400)
    buyers = List.filled_by(5, at => {
      scenes.hire("Buyer {at}", :buyer).with_header("idempotency-key", "k{at}")
    })

    replies =
      tasks.map_index(5, at => put_part_at_revision(buyers[at], shop.s, 1, ceramic(), "lot {at}"))
    winner = replies.find_where(reply => reply.status() == 200) else panic("one is saved")
    for at, reply in replies {
      if at != winner { expect conflict(reply) == "stale_part_revision" }
    }

    stored = bo.get("/parts/{shop.s}")
    expect stored.int_at("revision") == 2 and stored.text_at("description") == "lot {winner}"
    again = put_part_at_revision(buyers[winner], shop.s, 1, ceramic(), "lot {winner}")
    expect again.status() == 200 and again.body == replies[winner].body
  })
}

test "a stale correction is refused ahead of its quantities, and a bad one changes nothing" {
  with_server(() => {
    shop = set_up_workshop()
    (bo, s) = (shop.team.buyer, shop.s)
    expect conflict(put_part_at_revision(bo, s, 2, ceramic("10k"))) == "stale_part_revision"
    expect bad_field(put_part_at_revision(bo, s, 1, ceramic("10k"))) == "spec.value"

    undescribed = json.object().put("revision", 1).put("spec", ceramic()).finish()
    expect bad_field(bo.put("/parts/{s}", undescribed)) == "description"
    expect bad_field(put_part_at_revision(bo, s, 1, ceramic(), "é".repeat(201))) == "description"
    expect shop.statuses() == ["active", "active"]

    longest = put_part_at_revision(bo, s, 1, ceramic(), "é".repeat(200))
    expect longest.status() == 200 and longest.int_at("revision") == 2
  })
}

// What one of three buyers does in a round. Those who correct do so at the same moment, from what
// they last read.
type Move = rest | read_again | correct | read_and_correct

test "no correction is saved over one that its buyer hasn't read" (rounds: [[Move; 3]; 5]) {
  with_server(() => {
    team = hire_team()
    id = team.add_part("S", ceramic(), 5)
    (path, buyers) = ("/parts/{id}", List.filled_by(3, at => scenes.hire("Buyer {at}", :buyer)))
    var seen = buyers.map(buyer => buyer.get(path))
    for round, moves in rounds {
      for at, move in moves {
        if move is :read_again | :read_and_correct { seen[at] = buyers[at].get(path) }
      }

      before = team.packer.get(path).body
      senders = [0, 1, 2].filter(at => moves[at] is :correct | :read_and_correct)
      replies = tasks.map(senders, at => {
        put_part_at_revision(
          buyers[at],
          id,
          seen[at].int_at("revision"),
          ceramic(),
          "{round} by {at}",
        )
      })

      // Each correction is a change, so whoever is saved first leaves the rest out of date.
      var stored = copy before
      for place, reply in replies {
        if reply.status() == 200 {
          expect seen[senders[place]].body == stored
          stored = reply.body
        } else {
          expect conflict(reply) == "stale_part_revision"
        }
      }

      expect team.packer.get(path).body == stored
      expect (stored != before) == senders.any(at => seen[at].body == before)
    }
  })
}

test "whichever of two corrections overtakes the other, just one is saved" {
  with_server(() => {
    team = hire_team()
    (id, buyers) = (team.add_part("S", ceramic(), 5), [team.buyer, scenes.hire("Al", :buyer)])
    replies = race(pace: 200ms, timings: 12, at => if at == 0 {
      put_part_at_revision(buyers[at], id, 1, ceramic(), "blue")
    } else {
      put_part_at_revision(buyers[at], id, 1, ceramic("1uF"))
    })

    winner = if replies[0].status() == 200 { 0 } else { 1 }
    expect conflict(replies[1 - winner]) == "stale_part_revision"
    expect team.packer.get("/parts/{id}").body == replies[winner].body
  })
}

test "corrections that arrive together each get a revision of their own, once they're sent again" {
  with_server(() => {
    team = hire_team()
    id = team.add_part("A", resistor("1k"), 5)
    buyers = [team.buyer, scenes.hire("Bea", :buyer), scenes.hire("Ben", :buyer)]
    replies = tasks.map_index(3, at => {
      var reply = put_part_at_revision(buyers[at], id, 1, resistor("2k"), "{at}")
      for _ in 0..2 {
        if reply.status() == 200 { break }
        expect conflict(reply) == "stale_part_revision"
        reply = read_and_put_part(buyers[at], id, resistor("2k"), "{at}")
      }

      reply
    })

    in_order = replies.sorted_by(reply => reply.int_at("revision"))
    expect in_order.map(reply => reply.int_at("revision")) == [2, 3, 4]
    expect team.packer.get("/parts/{id}").body == in_order[2].body
  })
}

// ## A correction cancels the part's approvals

test "a new description cancels a part's approvals, and the old one doesn't restore them" {
  with_server(() => {
    shop = set_up_workshop(description_of_s_and_t: "X7R")
    for (description, revision) in [(each("Y5V", "X7R ", "x7r", ""), 2), ("X7R", 3)] {
      shop.team.correct(shop.s, ceramic(), description)
      expect shop.revisions() == "1 {revision} 1"
      expect shop.timer_list().status() == 409
      expect joined(shop.timer_list(), "unfilled", "position.label") == "C1 C2"
      expect shop.statuses() == ["canceled", "canceled"]
    }
  })
}

test "approvals outlast the same part in other units, its stock, and the usual part's description" {
  with_server(() => {
    shop = set_up_workshop(description_of_s_and_t: "X7R")
    shop.team.correct(shop.s, ceramic("0.1uF"), "X7R")
    shop.team.set_stock(shop.s, 400)
    shop.team.correct(shop.u, ceramic(), "disc")
    expect shop.revisions() == "2 1 1"
    expect shop.statuses() == ["active", "active"] and shop.packs_200_of_s()
  })
}

test "correcting a part's spec cancels its approvals, but its stock or other units don't" {
  with_server(() => {
    bench = set_up_bench()
    team = bench.team
    for part in [bench.spare, team.add_part("OTHER", resistor("1k"), 5)] {
      _ = team.approve(bench.position, part)
    }

    team.set_stock(bench.spare, 0)
    team.correct(bench.spare, resistor("1000", "1%"))
    expect bench.statuses() == "active active"

    team.correct(bench.spare, resistor("1k", each("2%", "20%")))
    expect bench.statuses() == "canceled active"
  })
}

test "correcting any one field of a spec cancels the approval, even if the part still fits" {
  with_server(() => {
    bench = set_up_capacitor_bench()
    var history = List<Text>()
    for corrected in [
      WrittenSpec { ..film(), kind: :polarized_capacitor },
      WrittenSpec { ..film(), value: "1001nF" },
      WrittenSpec { ..film(), tolerance: "-9/+10%" },
      WrittenSpec { ..film(), tolerance: "-10/+9%" },
      WrittenSpec { ..film(), rating: "63V" },
      WrittenSpec { ..film(), lead_spacing: "5mm" },
    ] {
      _ = bench.team.approve(bench.position, bench.spare)
      history.push("canceled")
      for part in [corrected, film()] {
        bench.team.correct(bench.spare, part)
        expect bench.statuses() == history.join(" ")
      }
    }
  })
}

test "an approval that races a correction never stays active" {
  with_server(() => {
    bench = set_up_capacitor_bench()
    approver = each(0, 1)
    statuses = tasks.map_index(2, at => {
      if at == approver {
        post_approval(bench.team.engineer, bench.position, bench.spare).status()
      } else {
        put_part_at_revision(bench.team.buyer, bench.spare, 1, capacitor(:capacitor, "2uF"))
          .status()
      }
    })

    expect statuses[1 - approver] == 200
    expect (statuses[approver], bench.statuses()) is (201, "canceled") | (409, "")
  })
}

// The corrected part still fits.
test "whichever of an approval and a correction overtakes the other, it never stays active" {
  with_server(() => {
    bench = set_up_bench()
    replies = race(pace: 200ms, timings: 12, at => if at == 0 {
      post_approval(bench.team.engineer, bench.position, bench.spare)
    } else {
      put_part_at_revision(bench.team.buyer, bench.spare, 1, resistor("1k", "1%"), "wirewound")
    })

    expect replies[1].int_at("revision") == 2
    expect (replies[0].status(), bench.statuses()) is (201, "canceled") | (409, "")
    expect replies[0].status() == 201 or replies[0].text_at("code") == "stale_part_revision"
  })
}
