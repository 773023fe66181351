// The owner's worked examples of corrections.
import json
import keys { KeyChecks }
import server/scenarios
import ./scenes { joined, post_approval, with_server }
import ./workshop { ceramic, set_up_workshop }

with scenarios
with Keys, KeyChecks = scenes.server_keys()

test "a new description cancels a part's approvals, and the old one doesn't restore them" {
  with_server(() => {
    shop = set_up_workshop(description_of_s_and_t: "X7R")
    for (description, revision) in [(each("Y5V", "X7R ", "x7r", ""), 2), ("X7R", 3)] {
      shop.team.correct(shop.s, ceramic(), description)
      expect shop.revisions() == "1 {revision} 1"
      expect shop.timer_list().status() == 409
      expect joined(shop.timer_list(), "unfilled", "position.label") == "C1 C2"
      expect shop.statuses() == ["canceled", "canceled"]
    }
  })
}

test "approvals outlast the same part in other units, its stock, and the usual part's description" {
  with_server(() => {
    shop = set_up_workshop(description_of_s_and_t: "X7R")
    shop.team.correct(shop.s, ceramic("0.1uF"), "X7R")
    shop.team.set_stock(shop.s, 400)
    shop.team.correct(shop.u, ceramic(), "disc")
    expect shop.revisions() == "2 1 1"
    expect shop.statuses() == ["active", "active"] and shop.packs_200_of_s()
  })
}

test "a part that was corrected after its engineer read it isn't approved" {
  with_server(() => {
    shop = set_up_workshop(description_of_s_and_t: "X7R")
    shop.team.correct(shop.t, ceramic(rating: "25V"), "X5R")
    expect shop.revisions() == "1 1 2"

    eve = shop.team.engineer
    unsaid = json.object().put("part_id", shop.t).put("revision", 1).finish()
    expect eve.post("/positions/{shop.c1}/approvals", unsaid).status() == 400
    for (revision, part_revision, code) in [
      (1, 1, "stale_part_revision"),
      (1, 3, "stale_part_revision"),
      (7, 1, "stale_revision"),
    ] {
      reply = post_approval(eve, shop.c1, shop.t, revision, part_revision)
      expect reply.status() == 409 and reply.text_at("code") == code
    }

    expect shop.statuses() == ["active", "active"]
    expect post_approval(eve, shop.c1, shop.t, 1, 2).status() == 201
  })
}
