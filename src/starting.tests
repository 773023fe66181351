// Packers start runs, which reserve their parts.
import keys { KeyChecks }
import server/scenarios
import ./scenes { joined, post_run, with_server }
import ./workshop { set_up_workshop }

with scenarios
with Keys, KeyChecks = scenes.server_keys()

test "a run reserves its parts, and lists, runs and searches go by what's left" {
  with_server(() => {
    shop = set_up_workshop()
    pat = shop.team.packer
    list = pat.get("/kits/{shop.timer}/packing-list?boxes=200")
    run = post_run(pat, shop.timer, 200)
    expect run.status() == 201 and run.text_at("status") == "open"
    expect joined(run, "lines", "part.sku") == "S" and run.int_at("lines.0.total") == 400
    expect joined(run, "corrections", "position") == "C1 C2"
    expect run.text_at("correction_slip") == list.text_at("correction_slip")
    expect shop.figures(shop.s) == [500, 400, 100]

    expect pat.get("/kits/{shop.siren}/packing-list?boxes=100").status() == 200
    refusal = post_run(pat, shop.siren, 101)
    expect refusal.status() == 409 and refusal.text_at("code") == "shortage"
    expect refusal.body == pat.get("/kits/{shop.siren}/packing-list?boxes=101").body
    expect shop.figures(shop.s) == [500, 400, 100]

    for (boxes, for_each) in [(100, "T S"), (101, "T")] {
      search = pat.get("/parts/{shop.u}/substitutes?boxes={boxes}")
      for at in 0..2 {
        expect joined(search, "positions.items.{at}.substitutes.parts", "sku") == for_each
      }

      expect joined(search, "everywhere.parts", "sku") == "T"
    }

    expect joined(pat.get("/parts?max_stock=300"), "items", "sku") == "U T"
  })
}

test "only a packer starts a run, of at least one box of a kit that has positions" {
  with_server(() => {
    shop = set_up_workshop()
    team = shop.team
    for other in [team.engineer, team.buyer, scenes.admin()] {
      expect post_run(other, shop.siren, 1).status() == 403
    }

    for boxes in [0, -1, 1_000_000_001] {
      expect post_run(team.packer, shop.siren, boxes).status() == 400
    }

    expect post_run(team.packer, 99, 1).status() == 404
    empty = post_run(team.packer, team.add_kit("Empty"), 1)
    expect empty.status() == 409 and empty.text_at("code") == "no_positions"
    expect shop.figures(shop.s) == [500, 0, 500]
  })
}
