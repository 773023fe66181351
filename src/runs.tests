import keys { KeyChecks }
import tasks
import server/scenarios { Reply }
import ./scenes { database_accepts, post_run, with_server }
import ./workshop { joined, set_up_workshop }

with scenarios
with Keys, KeyChecks = scenes.server_keys()

test "a run reserves its parts, and lists, runs and searches go by what's left" {
  with_server(() => {
    shop = set_up_workshop()
    pat = shop.team.packer
    list = pat.get("/kits/{shop.timer}/packing-list?boxes=200")
    run = post_run(pat, shop.timer, 200)
    expect run.status() == 201 and run.text_at("status") == "open"
    expect joined(run, "lines", "part.sku") == "S" and run.int_at("lines.0.total") == 400
    expect joined(run, "corrections", "position") == "C1 C2"
    expect run.text_at("correction_slip") == list.text_at("correction_slip")
    expect shop.figures(shop.s) == [500, 400, 100]

    expect pat.get("/kits/{shop.siren}/packing-list?boxes=100").status() == 200
    refusal = post_run(pat, shop.siren, 101)
    expect refusal.status() == 409 and refusal.text_at("code") == "shortage"
    expect refusal.body == pat.get("/kits/{shop.siren}/packing-list?boxes=101").body
    expect shop.figures(shop.s) == [500, 400, 100]

    for (boxes, for_each) in [(100, "T S"), (101, "T")] {
      search = pat.get("/parts/{shop.u}/substitutes?boxes={boxes}")
      for at in 0..2 {
        expect joined(search, "positions.items.{at}.substitutes.parts", "sku") == for_each
      }

      expect joined(search, "everywhere.parts", "sku") == "T"
    }

    expect joined(pat.get("/parts?max_stock=300"), "items", "sku") == "U T"
  })
}

test "anyone reads a run as it was started, with no stock figures" {
  with_server(() => {
    shop = set_up_workshop()
    started = post_run(shop.team.packer, each(shop.timer, shop.siren), 200)
    run = shop.team.buyer.get("/runs/1")
    expect run.body == started.body
    expect json.parse(run.body).root().entries().map(entry => entry.name).join(" ")
      == "id kit boxes packed_boxes status stopped_because started_by started_at ended_at lines corrections correction_slip"
    expect run.int_at("boxes") == 200 and run.int_at("packed_boxes") == 0
    expect run.int_at("started_by") == 3 and run.json_at("ended_at") == "null"
    for figure in ["stock", "reserved", "available"] { expect not run.body.contains(figure) }
    expect shop.team.buyer.get("/runs/2").status() == 404
  })
}

test "only a packer starts a run, of at least one box of a kit that has positions" {
  with_server(() => {
    shop = set_up_workshop()
    team = shop.team
    for other in [team.engineer, team.buyer, scenes.admin()] {
      expect post_run(other, shop.siren, 1).status() == 403
    }

    for boxes in [0, -1, 1_000_000_001] {
      expect post_run(team.packer, shop.siren, boxes).status() == 400
    }

    expect post_run(team.packer, 99, 1).status() == 404
    empty = post_run(team.packer, team.add_kit("Empty"), 1)
    expect empty.status() == 409 and empty.text_at("code") == "no_positions"
    expect shop.figures(shop.s) == [500, 0, 500]
  })
}

test "runs that start together never share pieces, and a retry gets the same run" {
  with_server(() => {
    shop = set_up_workshop()
    packers = List.filled_by(5, at => {
      scenes.hire("Packer {at}", :packer).with_header("idempotency-key", "k")
    })

    replies = tasks.map_index(5, at => post_run(packers[at], shop.siren, 200))
    expect replies.map(reply => reply.status()).sorted() == [201, 201, 409, 409, 409]
    expect shop.figures(shop.s) == [500, 400, 100]
    for at, reply in replies {
      again = post_run(packers[at], shop.siren, 200)
      expect again.status() == reply.status()
      if reply.status() == 201 { expect again.body == reply.body }
      if reply.status() == 409 { expect reply.text_at("code") == "shortage" }
    }

    expect shop.figures(shop.s) == [500, 400, 100]
  })
}

test "a start that was refused for a shortage can be retried under the same key" {
  with_server(() => {
    shop = set_up_workshop()
    pat = shop.team.packer.with_header("idempotency-key", "k")
    expect post_run(pat, shop.siren, 600).status() == 409
    shop.team.set_stock(shop.s, 600)
    _ = simulate(only: [:lost_reply], () => post_run(pat, shop.siren, 600))
    expect post_run(pat, shop.siren, 600).status() == 201
    expect post_run(pat, shop.siren, 1).text_at("code") == "key_reused"
    expect shop.figures(shop.s) == [600, 600, 0]
  })
}

test "a retry that arrives beside the first request starts no second run" {
  with_server(() => {
    shop = set_up_workshop()
    pat = shop.team.packer.with_header("idempotency-key", "k")
    replies = tasks.map_index(3, _ => post_run(pat, shop.siren, 100))
    expect replies.all(reply => reply.status() == 201 and reply.body == replies[0].body)
    expect shop.figures(shop.s) == [500, 100, 400]
  })
}

test "the database refuses a reserved count that isn't what the open runs need, or isn't in stock" {
  with_server(() => {
    shop = set_up_workshop()
    _ = shop.team.start_run(shop.timer, 100)
    changes: List<sql.Statement> = [
      "update part set reserved = 199 where sku = 'S'",
      "update part set reserved = 1 where sku = 'T'",
      "update part set stock = 199 where sku = 'S'",
      "update run set packed_boxes = 1",
      "update run set status = 'canceled', ended_at = now()",
    ]
    for change in changes { expect not database_accepts(change) }
    expect database_accepts("update part set stock = 200 where sku = 'S'")
  })
}
