// Packers repeat runs, to use up their printed slips. old_lists.tests has the repeats that are
// refused as outdated.
import keys { KeyChecks }
import server/scenarios
import ./scenes {
  conflict, has_same_slip, joined, post_cancel, post_repeat, put_packed, with_server,
}
import ./workshop { ceramic, needs, set_up_workshop }

with scenarios
with Keys, KeyChecks = scenes.server_keys()

test "a repeat keeps its substitute though the usual part is back, and leaves the first run alone" {
  with_server(() => {
    shop = set_up_workshop()
    pat = shop.team.packer
    first = put_packed(pat, shop.team.start_run(shop.timer, 100), 100)
    printed = pat.get("/runs/1/packing-list.txt").body
    shop.team.set_stock(shop.u, 1000)

    again = post_repeat(pat, 1, 50)
    expect again.status() == 201 and again.body == pat.get("/runs/2").body
    expect shop.state(2) == "open" and again.json_at("kit") == first.json_at("kit")
    expect again.int_at("boxes") == 50 and again.int_at("packed_boxes") == 0
    expect again.int_at("lines.size") == 1 and again.text_at("lines.0.part.sku") == "S"
    expect again.json_at("lines.0.positions") == `["C1","C2"]`
    expect again.int_at("lines.0.per_box") == 2 and again.int_at("lines.0.total") == 100
    expect has_same_slip(again, first)
    expect shop.figures(shop.s) == [300, 100, 200] and shop.figures(shop.u) == [1000, 0, 1000]
    expect joined(pat.get("/kits/{shop.timer}/packing-list?boxes=50"), "lines", "part.sku") == "U"
    expect pat.get("/runs/1").body == first.body
    expect pat.get("/runs/1/packing-list.txt").body == printed
  })
}

test "a run that a mistyped stock count stopped is repeated, printed and packed" {
  with_server(() => {
    shop = set_up_workshop()
    pat = shop.team.packer
    printed = pat.get("/kits/{shop.timer}/packing-list.txt?boxes=150").body
    expect put_packed(pat, shop.team.start_run(shop.timer, 200), 50).status() == 200
    for stock in [40, 400] { shop.team.set_stock(shop.s, stock) }

    expect post_repeat(pat, 1, 150).status() == 201 and shop.figures(shop.s) == [400, 300, 100]
    expect pat.get("/runs/2/packing-list.txt").body
      == "Run 2: open, 0 of 150 boxes packed\n\n{printed}"
    expect put_packed(pat, 2, 150).text_at("status") == "packed"
    expect shop.figures(shop.s) == [100, 0, 100]
    expect shop.state(1) == "stopped for stock_short"
    expect pat.get("/runs/1").int_at("packed_boxes") == 50
  })
}

test "a repeat tries no other part, and is stopped like any newer run" {
  with_server(() => {
    shop = set_up_workshop()
    (pat, run) = (shop.team.packer, shop.team.start_run(shop.timer, 200))
    for position in [shop.c1, shop.c2] { _ = shop.team.approve(position, shop.t) }
    expect pat.get("/kits/{shop.timer}/packing-list?boxes=51").status() == 200

    refusal = post_repeat(pat, run, 51)
    expect conflict(refusal) == "not_available"
    expect refusal.text_at("error") == "not enough of S is available"
    expect shop.listed("") == "1"
    expect shop.figures(shop.s) == [500, 400, 100] and shop.figures(shop.t) == [300, 0, 300]

    expect post_repeat(pat, run, 50).status() == 201 and shop.figures(shop.s) == [500, 500, 0]
    shop.team.set_stock(shop.s, 499)
    expect shop.state(2) == "stopped for stock_short" and shop.state(run) == "open"
  })
}

test "a repeat of a repeat has the first slip, though the usual part has been corrected" {
  with_server(() => {
    shop = set_up_workshop()
    pat = shop.team.packer
    first = post_cancel(pat, shop.team.start_run(shop.timer, 100))
    shop.team.correct(shop.u, ceramic(), "disc")
    for (run, boxes) in [(1, 10), (2, 5)] {
      again = post_repeat(pat, run, boxes)
      expect again.status() == 201 and has_same_slip(again, first) and not again.contains("disc")
      expect not pat.get("/runs/{again.int_at("id")}/packing-list.txt").contains("disc")
    }

    expect shop.figures(shop.s) == [500, 30, 470] and shop.listed("part_id={shop.s}") == "1 2 3"
  })
}

test "any packer repeats a run, and nobody else" {
  with_server(() => {
    shop = set_up_workshop()
    (team, run) = (shop.team, shop.team.start_run(shop.siren, 100))
    for other in [team.engineer, team.buyer, scenes.admin()] {
      expect post_repeat(other, run, 1).status() == 403
    }

    for boxes in [0, -1, 1_000_000_001] {
      expect post_repeat(team.packer, run, boxes).status() == 400
    }

    expect conflict(post_repeat(team.packer, run, 1_000_000_000)) == "not_available"
    expect post_repeat(team.packer, 99, 1).status() == 404

    again = post_repeat(scenes.hire("Pia", :packer), run, 20)
    expect again.int_at("started_by") == 4
    expect again.json_at("corrections") == "[]" and again.json_at("correction_slip") == "null"
    expect shop.figures(shop.s) == [500, 120, 380]
  })
}

test "a refusal gives the SKU of the first line that's short, just as it's written" {
  with_server(() => {
    shop = set_up_workshop()
    (team, sku) = (shop.team, `0.2"\X7R#{1}`.pad_end(64, '+'))
    odd = team.add_part(sku, ceramic(), 400)
    for (label, part) in [("C10", odd), ("C11", shop.t)] {
      _ = team.add_position(shop.siren, label, part, needs())
    }

    run = team.start_run(shop.siren, 100)
    for (boxes, short) in [(201, "T"), (301, sku[..]), (401, "S")] {
      expect post_repeat(team.packer, run, boxes).text_at("error")
        == "not enough of {short} is available"
    }

    expect [shop.s, odd, shop.t].all(part => shop.figures(part)[1] == 100)
  })
}
