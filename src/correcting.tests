// Buyers correct parts, and say which revision they read.
import json
import keys { KeyChecks }
import tasks
import server/scenarios
import ./scenes { conflict, post_run, put_part_at_revision, race, with_server }
import ./workshop { ceramic, set_up_workshop }
import ./written { WrittenSpec }

with scenarios
with Keys, KeyChecks = scenes.server_keys()

test "a buyer can't undo a correction that they haven't read" {
  with_server(() => {
    shop = set_up_workshop()
    (bo, al) = (shop.team.buyer, scenes.hire("Al", :buyer))
    weaker = WrittenSpec { ..ceramic(), rating: "16V" }
    corrected = put_part_at_revision(al, shop.s, 1, weaker)

    unsaid = json.object().put("description", "blue").put("spec", ceramic()).finish()
    expect bo.put("/parts/{shop.s}", unsaid).status() == 400
    expect corrected.status() == 200 and corrected.int_at("revision") == 2
    for revision in [1, 3] {
      expect conflict(put_part_at_revision(bo, shop.s, revision, ceramic(), "blue"))
        == "stale_part_revision"
    }

    stored = bo.get("/parts/{shop.s}")
    expect stored.text_at("spec.rating") == "16 V" and stored.body == corrected.body
    expect conflict(post_run(shop.team.packer, shop.siren, 1)) == "shortage"

    expect conflict(put_part_at_revision(bo, shop.s, 1, weaker)) == "stale_part_revision"
    same = put_part_at_revision(bo, shop.s, 2, weaker)
    expect same.status() == 200 and same.body == corrected.body
  })
}

test "a refused correction changes nothing, and just one of five that arrive together is saved" {
  with_server(() => {
    shop = set_up_workshop()
    (bo, run) = (shop.team.buyer, shop.team.start_run(shop.siren, 10))
    expect conflict(put_part_at_revision(bo, shop.s, 2, ceramic(), "blue")) == "stale_part_revision"
    expect shop.state(run) == "open"
    for position in [shop.c1, shop.c2] { expect shop.team.approval_statuses(position) == "active" }

    shop.team.set_stock(shop.s, 400)
    buyers = List.filled_by(5, at => {
      scenes.hire("Buyer {at}", :buyer).with_header("idempotency-key", "k{at}")
    })

    replies =
      tasks.map_index(5, at => put_part_at_revision(buyers[at], shop.s, 1, ceramic(), "lot {at}"))
    winner = replies.find_where(reply => reply.status() == 200) else panic("one is saved")
    for at, reply in replies {
      if at != winner { expect conflict(reply) == "stale_part_revision" }
    }

    stored = bo.get("/parts/{shop.s}")
    expect stored.int_at("revision") == 2 and stored.text_at("description") == "lot {winner}"
    again = put_part_at_revision(buyers[winner], shop.s, 1, ceramic(), "lot {winner}")
    expect again.status() == 200 and again.body == replies[winner].body
  })
}

// What one of three buyers does in a round. Those who correct do so at the same moment, from what
// they last read.
type Move = rest | read_again | correct | read_and_correct

test "no correction is saved over one that its buyer hasn't read" (rounds: [[Move; 3]; 5]) {
  with_server(() => {
    team = scenes.hire_team()
    id = team.add_part("S", ceramic(), 5)
    (path, buyers) = ("/parts/{id}", List.filled_by(3, at => scenes.hire("Buyer {at}", :buyer)))
    var seen = buyers.map(buyer => buyer.get(path))
    for round, moves in rounds {
      for at, move in moves {
        if move is :read_again | :read_and_correct { seen[at] = buyers[at].get(path) }
      }

      before = team.packer.get(path).body
      senders = [0, 1, 2].filter(at => moves[at] is :correct | :read_and_correct)
      replies = tasks.map(senders, at => {
        put_part_at_revision(
          buyers[at],
          id,
          seen[at].int_at("revision"),
          ceramic(),
          "{round} by {at}",
        )
      })

      // Each correction is a change, so whoever is saved first leaves the rest out of date.
      var stored = copy before
      for place, reply in replies {
        if reply.status() == 200 {
          expect seen[senders[place]].body == stored
          stored = reply.body
        } else {
          expect conflict(reply) == "stale_part_revision"
        }
      }

      expect team.packer.get(path).body == stored
      expect (stored != before) == senders.any(at => seen[at].body == before)
    }
  })
}

test "whichever of two corrections overtakes the other, just one is saved" {
  with_server(() => {
    team = scenes.hire_team()
    (id, buyers) = (team.add_part("S", ceramic(), 5), [team.buyer, scenes.hire("Al", :buyer)])
    replies = race(pace: 200ms, timings: 12, at => if at == 0 {
      put_part_at_revision(buyers[at], id, 1, ceramic(), "blue")
    } else {
      put_part_at_revision(buyers[at], id, 1, ceramic("1uF"))
    })

    winner = if replies[0].status() == 200 { 0 } else { 1 }
    expect conflict(replies[1 - winner]) == "stale_part_revision"
    expect team.packer.get("/parts/{id}").body == replies[winner].body
  })
}
