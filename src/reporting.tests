// Packers report the boxes that they've packed, or cancel the rest.
import keys { KeyChecks }
import sim
import sql
import server/scenarios
import ./scenes {
  conflict, database_accepts, hire_team, joined, post_cancel, put_packed, with_server,
}
import ./workshop { ceramic, set_up_workshop }

with scenarios
with Keys, KeyChecks = scenes.server_keys()

test "a report takes the newly packed boxes' parts off the shelf, until the run is packed" {
  with_server(() => {
    shop = set_up_workshop()
    (pat, run) = (shop.team.packer, shop.team.start_run(shop.timer, 200))
    expect put_packed(pat, run, 0).int_at("packed_boxes") == 0
    first = put_packed(pat, run, 50)
    expect first.int_at("packed_boxes") == 50 and first.body == pat.get("/runs/{run}").body
    expect shop.state(run) == "open" and shop.figures(shop.s) == [400, 300, 100]

    again = put_packed(pat, run, 50)
    expect again.status() == 200 and again.body == first.body
    for total in [
      "49",
      "201",
      "0",
      "-1",
      "1000000001",
      "9223372036854775808",
      "-1{"0".repeat(30)}",
    ] {
      expect conflict(pat.put("/runs/{run}/packed", "\{\"boxes\": {total} }")) == "bad_count"
    }

    for body in [`{"boxes":50.5}`, `{"boxes":"60"}`, `{"boxes":null}`, `{"boxes":[60]}`, `{}`] {
      expect pat.put("/runs/{run}/packed", body).status() == 400
    }

    expect shop.figures(shop.s) == [400, 300, 100]
    expect put_packed(pat, run, 200).text_at("status") == "packed" and shop.state(run) == "packed"
    expect conflict(post_cancel(pat, run)) == "run_ended"
    for total in [49, 200, 201] { expect conflict(put_packed(pat, run, total)) == "run_ended" }
    expect shop.figures(shop.s) == [100, 0, 100]
    expect pat.get("/parts/{shop.s}").int_at("revision") == 1
  })
}

test "a run keeps its list when the usual part comes back, and frees the rest when it's canceled" {
  with_server(() => {
    shop = set_up_workshop()
    pat = shop.team.packer
    printed = pat.get("/kits/{shop.timer}/packing-list.txt?boxes=200").body
    run = shop.team.start_run(shop.timer, 200)
    before = put_packed(pat, run, 50)
    text = "/runs/{run}/packing-list.txt"
    expect pat.get(text).body == "Run 1: open, 50 of 200 boxes packed\n\n{printed}"

    shop.team.set_stock(shop.u, 1000)
    shop.team.correct(shop.u, ceramic(), "disc")
    expect joined(pat.get("/kits/{shop.timer}/packing-list?boxes=200"), "lines", "part.sku") == "U"
    expect pat.get("/runs/{run}").body == before.body and not before.contains("disc")

    canceled = post_cancel(pat, run)
    expect canceled.status() == 200 and canceled.body == pat.get("/runs/{run}").body
    expect shop.state(run) == "canceled" and canceled.int_at("packed_boxes") == 50
    expect pat.get(text).body == "Run 1: canceled, 50 of 200 boxes packed\n\n{printed}"
    expect conflict(post_cancel(pat, run)) == "run_ended"
    expect conflict(put_packed(pat, run, 50)) == "run_ended"
    expect shop.figures(shop.s) == [400, 0, 400]
  })
}

test "any packer reports or cancels a run, and nobody else" {
  with_server(() => {
    shop = set_up_workshop()
    run = shop.team.start_run(shop.timer, 200)
    for other in [shop.team.engineer, shop.team.buyer, scenes.admin()] {
      expect put_packed(other, run, 1).status() == 403 and post_cancel(other, run).status() == 403
    }

    pia = scenes.hire("Pia", :packer)
    expect scenes.admin().delete("/accounts/3/token").status() == 204
    expect put_packed(pia, 99, 1).status() == 404 and post_cancel(pia, 99).status() == 404
    expect put_packed(pia, run, 1).status() == 200 and post_cancel(pia, run).status() == 200
  })
}

test "a report is refused for its role or its body ahead of a missing run" {
  with_server(() => {
    team = hire_team()
    expect team.packer.put("/runs/99/packed", `{"boxes": "5"}`).status() == 400
    expect put_packed(team.packer, 99, 5).status() == 404
    expect put_packed(team.engineer, 99, 5).status() == 403
  })
}

// Another program makes each change, so nothing stops the run.
test "no box is recorded for a run that's been spoiled but not stopped" {
  sim.allow_panics(1)
  with_server(() => {
    shop = set_up_workshop()
    run = shop.team.start_run(shop.timer, 100)
    expect database_accepts("update part set description = 'disc', revision = 2 where sku = 'U'")
    expect put_packed(shop.team.packer, run, 1).status() == 200

    changes: List<sql.Statement> = [
      "update approval set status = 'withdrawn', ended_at = now() where position_id = {shop.c2}",
      "delete from kit_position where id = {shop.c2}",
      "update kit_position set kit_id = {shop.timer} where id = {shop.c9}",
      """
        with removed as (delete from kit_position where id = {shop.c2})
        update kit_position set kit_id = {shop.timer} where id = {shop.c9}
        """,
      """
        with ended as (delete from approval)
        update kit_position set usual_part_id = {shop.s}, min_value = 99000000, revision = 2
        """,
      """
        with ended as (delete from approval),
          revised as (update kit_position set usual_part_id = {shop.s}, revision = 2)
        update part set rating = 0, revision = 2 where sku = 'S'
        """,
    ]
    expect database_accepts(changes[each(0..6)])
    expect put_packed(shop.team.packer, run, 2).status() == 500
    expect shop.figures(shop.s) == [498, 198, 300]
  })
}
