// Engineers approve substitutes, and withdraw them. positions.tests and correcting.tests have the
// changes that cancel an approval.
import keys { KeyChecks }
import tasks
import server/scenarios
import ./bench { Bench, set_up_bench }
import ./scenes { post_approval, resistor, with_server }
import ./workshop { ceramic, set_up_workshop }

with scenarios
with Keys, KeyChecks = scenes.server_keys()

test "only an engineer approves a substitute, or withdraws the approval" {
  with_server(() => {
    bench = set_up_bench()
    id = bench.team.approve(bench.position, bench.spare)
    for other in [bench.team.buyer, bench.team.packer, scenes.admin()] {
      expect post_approval(other, bench.position, bench.spare).status() == 403
      expect other.delete("/approvals/{id}").status() == 403
    }

    expect bench.team.engineer.delete("/approvals/{id}").status() == 204
    expect bench.team.engineer.delete("/approvals/{id}").status() == 404
    _ = bench.team.approve(bench.position, bench.spare)
    expect bench.statuses() == "withdrawn active"
  })
}

test "a part that doesn't fit can't be approved, and nor can the usual one" {
  with_server(() => {
    Bench { team, position, usual, spare } = set_up_bench()
    sloppy = team.add_part("SLOPPY", resistor("1050", "5%"), 100)
    expect post_approval(team.engineer, position, sloppy).text_at("error")
      == "the part doesn't fit: its tolerance range goes above the allowed range"
    expect post_approval(team.engineer, position, usual).text_at("code") == "usual_part"
    expect post_approval(team.engineer, position, spare, 2).text_at("code") == "stale_revision"
  })
}

test "a part that was corrected after its engineer read it isn't approved" {
  with_server(() => {
    shop = set_up_workshop(description_of_s_and_t: "X7R")
    shop.team.correct(shop.t, ceramic(rating: "25V"), "X5R")
    expect shop.revisions() == "1 1 2"

    eve = shop.team.engineer
    unsaid = json.object().put("part_id", shop.t).put("revision", 1).finish()
    expect eve.post("/positions/{shop.c1}/approvals", unsaid).status() == 400
    for (revision, part_revision, code) in [
      (1, 1, "stale_part_revision"),
      (1, 3, "stale_part_revision"),
      (7, 1, "stale_revision"),
    ] {
      reply = post_approval(eve, shop.c1, shop.t, revision, part_revision)
      expect reply.status() == 409 and reply.text_at("code") == code
    }

    expect shop.statuses() == ["active", "active"]
    expect post_approval(eve, shop.c1, shop.t, 1, 2).status() == 201
  })
}

test "a stale part is reported before any other conflict of that part's" {
  with_server(() => {
    Bench { team, position, usual, spare } = set_up_bench()
    _ = team.approve(position, spare)
    for part in [usual, spare, team.add_part("SLOPPY", resistor("1050", "5%"), 100)] {
      expect post_approval(team.engineer, position, part, part_revision: 2).text_at("code")
        == "stale_part_revision"
    }
  })
}

test "when two engineers approve the same part at once, it's approved once" {
  with_server(() => {
    bench = set_up_bench()
    engineers = [bench.team.engineer, scenes.hire("Ed", :engineer)]
    statuses =
      tasks.map_index(2, at => post_approval(engineers[at], bench.position, bench.spare).status())
    expect statuses.sorted() == [201, 409] and bench.statuses() == "active"
  })
}

test "an approval names its engineer, and outlasts their token" {
  with_server(() => {
    bench = set_up_bench()
    ed = scenes.hire("Ed", :engineer)
    id = scenes.admin().get("/accounts").int_at("items.3.id")
    expect post_approval(ed, bench.position, bench.spare).int_at("approved_by") == id
    expect scenes.admin().delete("/accounts/{id}/token").status() == 204
    expect bench.statuses() == "active"
  })
}
