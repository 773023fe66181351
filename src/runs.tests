import keys { KeyChecks }
import sim
import server/scenarios
import ./scenes {
  conflict, database_accepts, joined, post_cancel, post_run, put_packed, with_server,
}
import ./workshop { set_up_workshop }

with scenarios
with Keys, KeyChecks = scenes.server_keys()

test "a run reserves its parts, and lists, runs and searches go by what's left" {
  with_server(() => {
    shop = set_up_workshop()
    pat = shop.team.packer
    list = pat.get("/kits/{shop.timer}/packing-list?boxes=200")
    run = post_run(pat, shop.timer, 200)
    expect run.status() == 201 and run.text_at("status") == "open"
    expect joined(run, "lines", "part.sku") == "S" and run.int_at("lines.0.total") == 400
    expect joined(run, "corrections", "position") == "C1 C2"
    expect run.text_at("correction_slip") == list.text_at("correction_slip")
    expect shop.figures(shop.s) == [500, 400, 100]

    expect pat.get("/kits/{shop.siren}/packing-list?boxes=100").status() == 200
    refusal = post_run(pat, shop.siren, 101)
    expect refusal.status() == 409 and refusal.text_at("code") == "shortage"
    expect refusal.body == pat.get("/kits/{shop.siren}/packing-list?boxes=101").body
    expect shop.figures(shop.s) == [500, 400, 100]

    for (boxes, for_each) in [(100, "T S"), (101, "T")] {
      search = pat.get("/parts/{shop.u}/substitutes?boxes={boxes}")
      for at in 0..2 {
        expect joined(search, "positions.items.{at}.substitutes.parts", "sku") == for_each
      }

      expect joined(search, "everywhere.parts", "sku") == "T"
    }

    expect joined(pat.get("/parts?max_stock=300"), "items", "sku") == "U T"
  })
}

test "anyone reads a run as it was started, with no stock figures" {
  with_server(() => {
    shop = set_up_workshop()
    started = post_run(shop.team.packer, each(shop.timer, shop.siren), 200)
    run = shop.team.buyer.get("/runs/1")
    expect run.body == started.body
    expect json.parse(run.body).root().entries().map(entry => entry.name).join(" ")
      == "id kit boxes packed_boxes status stopped_because started_by started_at ended_at lines corrections correction_slip"
    expect run.int_at("boxes") == 200 and run.int_at("packed_boxes") == 0
    expect run.int_at("started_by") == 3 and run.json_at("ended_at") == "null"
    for figure in ["stock", "reserved", "available"] { expect not run.body.contains(figure) }
    expect shop.team.buyer.get("/runs/2").status() == 404
  })
}

test "only a packer starts a run, of at least one box of a kit that has positions" {
  with_server(() => {
    shop = set_up_workshop()
    team = shop.team
    for other in [team.engineer, team.buyer, scenes.admin()] {
      expect post_run(other, shop.siren, 1).status() == 403
    }

    for boxes in [0, -1, 1_000_000_001] {
      expect post_run(team.packer, shop.siren, boxes).status() == 400
    }

    expect post_run(team.packer, 99, 1).status() == 404
    empty = post_run(team.packer, team.add_kit("Empty"), 1)
    expect empty.status() == 409 and empty.text_at("code") == "no_positions"
    expect shop.figures(shop.s) == [500, 0, 500]
  })
}

test "a report takes the newly packed boxes' parts off the shelf, until the run is packed" {
  with_server(() => {
    shop = set_up_workshop()
    (pat, run) = (shop.team.packer, shop.team.start_run(shop.timer, 200))
    expect put_packed(pat, run, 0).int_at("packed_boxes") == 0
    first = put_packed(pat, run, 50)
    expect first.int_at("packed_boxes") == 50 and first.body == pat.get("/runs/{run}").body
    expect shop.state(run) == "open" and shop.figures(shop.s) == [400, 300, 100]

    again = put_packed(pat, run, 50)
    expect again.status() == 200 and again.body == first.body
    for total in [
      "49",
      "201",
      "0",
      "-1",
      "1000000001",
      "9223372036854775808",
      "-1{"0".repeat(30)}",
    ] {
      expect conflict(pat.put("/runs/{run}/packed", "\{\"boxes\": {total} }")) == "bad_count"
    }

    for body in [`{"boxes":50.5}`, `{"boxes":"60"}`, `{"boxes":null}`, `{"boxes":[60]}`, `{}`] {
      expect pat.put("/runs/{run}/packed", body).status() == 400
    }

    expect shop.figures(shop.s) == [400, 300, 100]
    expect put_packed(pat, run, 200).text_at("status") == "packed" and shop.state(run) == "packed"
    expect conflict(post_cancel(pat, run)) == "run_ended"
    for total in [49, 200, 201] { expect conflict(put_packed(pat, run, total)) == "run_ended" }
    expect shop.figures(shop.s) == [100, 0, 100]
    expect pat.get("/parts/{shop.s}").int_at("revision") == 1
  })
}

test "a run keeps its list when the usual part comes back, and frees the rest when it's canceled" {
  with_server(() => {
    shop = set_up_workshop()
    pat = shop.team.packer
    printed = pat.get("/kits/{shop.timer}/packing-list.txt?boxes=200").body
    run = shop.team.start_run(shop.timer, 200)
    before = put_packed(pat, run, 50)
    text = "/runs/{run}/packing-list.txt"
    expect pat.get(text).body == "Run 1: open, 50 of 200 boxes packed\n\n{printed}"

    shop.team.set_stock(shop.u, 1000)
    shop.team.correct(shop.u, workshop.ceramic(), "disc")
    expect joined(pat.get("/kits/{shop.timer}/packing-list?boxes=200"), "lines", "part.sku") == "U"
    expect pat.get("/runs/{run}").body == before.body and not before.contains("disc")

    canceled = post_cancel(pat, run)
    expect canceled.status() == 200 and canceled.body == pat.get("/runs/{run}").body
    expect shop.state(run) == "canceled" and canceled.int_at("packed_boxes") == 50
    expect pat.get(text).body == "Run 1: canceled, 50 of 200 boxes packed\n\n{printed}"
    expect conflict(post_cancel(pat, run)) == "run_ended"
    expect conflict(put_packed(pat, run, 50)) == "run_ended"
    expect shop.figures(shop.s) == [400, 0, 400]
  })
}

test "any packer reports or cancels a run, and nobody else" {
  with_server(() => {
    shop = set_up_workshop()
    run = shop.team.start_run(shop.timer, 200)
    for other in [shop.team.engineer, shop.team.buyer, scenes.admin()] {
      expect put_packed(other, run, 1).status() == 403 and post_cancel(other, run).status() == 403
    }

    pia = scenes.hire("Pia", :packer)
    expect scenes.admin().delete("/accounts/3/token").status() == 204
    expect put_packed(pia, 99, 1).status() == 404 and post_cancel(pia, 99).status() == 404
    expect put_packed(pia, run, 1).status() == 200 and post_cancel(pia, run).status() == 200
  })
}

test "runs are listed oldest first, without their lists, and can be narrowed" {
  with_server(() => {
    shop = set_up_workshop()
    pat = shop.team.packer
    for kit in [shop.timer, shop.siren] { _ = shop.team.start_run(kit, 10) }
    shop.team.set_stock(shop.u, 20)
    _ = shop.team.start_run(shop.timer, 10)
    expect post_cancel(pat, 1).status() == 200 and put_packed(pat, 3, 10).status() == 200

    all = pat.get("/runs")
    expect joined(all, "items", "kit.name") == "Timer Siren Timer"
    expect joined(all, "items", "status") == "canceled open packed"
    expect pat.get("/runs/1").body
      .starts_with("{all.json_at("items.0").trim_suffix("}")},\"lines\":")
    expect shop.listed("limit=2") == "1 2"
    expect shop.listed("after={pat.get("/runs?limit=2").text_at("next")}") == "3"

    expect shop.listed("kit_id={shop.timer}") == "1 3" and shop.listed("status=open") == "2"
    expect [shop.u, shop.s, shop.t].map(part => shop.listed("part_id={part}")) == ["3", "1 2", ""]
    expect shop.listed("kit_id={shop.timer}&part_id={shop.s}") == "1"
    expect shop.listed("kit_id={shop.timer}&part_id={shop.s}&status=packed") == ""

    expect pat.get("/runs?status=done").status() == 400
    for path in ["/runs?kit_id=99", "/runs?part_id=99", "/runs/99/packing-list.txt"] {
      expect pat.get(path).status() == 404
    }
  })
}

// Another program makes each change, so nothing stops the run.
test "no box is recorded for a run that's been spoiled but not stopped" {
  sim.allow_panics(1)
  with_server(() => {
    shop = set_up_workshop()
    run = shop.team.start_run(shop.timer, 100)
    expect database_accepts("update part set description = 'disc', revision = 2 where sku = 'U'")
    expect put_packed(shop.team.packer, run, 1).status() == 200

    changes: List<sql.Statement> = [
      "update approval set status = 'withdrawn', ended_at = now() where position_id = {shop.c2}",
      "delete from kit_position where id = {shop.c2}",
      "update kit_position set kit_id = {shop.timer} where id = {shop.c9}",
      """
        with removed as (delete from kit_position where id = {shop.c2})
        update kit_position set kit_id = {shop.timer} where id = {shop.c9}
        """,
      """
        with ended as (delete from approval)
        update kit_position set usual_part_id = {shop.s}, min_value = 99000000, revision = 2
        """,
      """
        with ended as (delete from approval),
          revised as (update kit_position set usual_part_id = {shop.s}, revision = 2)
        update part set rating = 0, revision = 2 where sku = 'S'
        """,
    ]
    expect database_accepts(changes[each(0..6)])
    expect put_packed(shop.team.packer, run, 2).status() == 500
    expect shop.figures(shop.s) == [498, 198, 300]
  })
}
