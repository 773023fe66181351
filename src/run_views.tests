// Anyone reads and lists runs.
import json
import keys { KeyChecks }
import server/scenarios
import ./scenes { joined, post_cancel, post_run, put_packed, with_server }
import ./workshop { ceramic, set_up_workshop }

with scenarios
with Keys, KeyChecks = scenes.server_keys()

test "anyone reads a run as it was started, with no stock figures" {
  with_server(() => {
    shop = set_up_workshop()
    started = post_run(shop.team.packer, each(shop.timer, shop.siren), 200)
    run = shop.team.buyer.get("/runs/1")
    expect run.body == started.body
    expect json.parse(run.body).root().entries().map(entry => entry.name).join(" ")
      == "id kit boxes packed_boxes status stopped_because started_by started_at ended_at lines corrections correction_slip"
    expect run.int_at("boxes") == 200 and run.int_at("packed_boxes") == 0
    expect run.int_at("started_by") == 3 and run.json_at("ended_at") == "null"
    for figure in ["stock", "reserved", "available"] { expect not run.body.contains(figure) }
    expect shop.team.buyer.get("/runs/2").status() == 404
  })
}

test "a description of one space is kept in a run's lines, and isn't printed" {
  with_server(() => {
    shop = set_up_workshop()
    shop.team.correct(shop.s, ceramic(), " ")
    expect shop.revisions() == "1 2 1" and shop.statuses() == ["canceled", "canceled"]
    for position in [shop.c1, shop.c2] { _ = shop.team.approve(position, shop.s) }
    expect post_run(shop.team.packer, shop.timer, 1).text_at("lines.0.part.description") == " "

    text = shop.team.packer.get("/runs/1/packing-list.txt").body
    expect text.starts_with("Run 1: open, 0 of 1 boxes packed\n\nPacking list: Timer, 1 box\n")
    expect text.count("Use:") == 2
    expect text.count("Use:         100 nF ±10% 50 V capacitor [S]\n") == 2
  })
}

test "runs are listed oldest first, without their lists, and can be narrowed" {
  with_server(() => {
    shop = set_up_workshop()
    pat = shop.team.packer
    for kit in [shop.timer, shop.siren] { _ = shop.team.start_run(kit, 10) }
    shop.team.set_stock(shop.u, 20)
    _ = shop.team.start_run(shop.timer, 10)
    expect post_cancel(pat, 1).status() == 200 and put_packed(pat, 3, 10).status() == 200

    all = pat.get("/runs")
    expect joined(all, "items", "kit.name") == "Timer Siren Timer"
    expect joined(all, "items", "status") == "canceled open packed"
    expect pat.get("/runs/1").body
      .starts_with("{all.json_at("items.0").trim_suffix("}")},\"lines\":")
    expect shop.listed("limit=2") == "1 2"
    expect shop.listed("after={pat.get("/runs?limit=2").text_at("next")}") == "3"

    expect shop.listed("kit_id={shop.timer}") == "1 3" and shop.listed("status=open") == "2"
    expect [shop.u, shop.s, shop.t].map(part => shop.listed("part_id={part}")) == ["3", "1 2", ""]
    expect shop.listed("kit_id={shop.timer}&part_id={shop.s}") == "1"
    expect shop.listed("kit_id={shop.timer}&part_id={shop.s}&status=packed") == ""

    expect pat.get("/runs?status=done").status() == 400
    for path in ["/runs?kit_id=99", "/runs?part_id=99", "/runs/99/packing-list.txt"] {
      expect pat.get(path).status() == 404
    }
  })
}
