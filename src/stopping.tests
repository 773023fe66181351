import keys { KeyChecks }
import server/scenarios
import ./scenes {
  conflict, joined, post_position, put_packed, put_position, read_and_put_part, with_server,
}
import ./workshop { ceramic, needs, set_up_workshop }

with scenarios
with Keys, KeyChecks = scenes.server_keys()

test "too little stock stops the newest runs, until the rest fit" {
  with_server(() => {
    shop = set_up_workshop()
    team = shop.team
    started = [(shop.timer, 100), (shop.siren, 150), (shop.siren, 50)].map(((kit, boxes)) => {
      team.start_run(kit, boxes)
    })

    team.set_stock(shop.s, 400)
    expect started.all(run => shop.state(run) == "open")

    reply = team.buyer.put("/parts/{shop.s}/stock", `{"stock":349}`)
    expect reply.status() == 200 and reply.body == team.buyer.get("/parts/{shop.s}").body
    expect started.map(run => shop.state(run))
      == ["open", "stopped for stock_short", "stopped for stock_short"]
    expect shop.figures(shop.s) == [349, 200, 149]
    expect shop.listed("part_id={shop.s}&status=stopped") == "2 3"
    expect shop.listed("part_id={shop.u}") == ""
  })
}

test "a run that's stopped for one part frees its others, and leaves their other runs open" {
  with_server(() => {
    shop = set_up_workshop()
    team = shop.team
    team.set_stock(shop.u, 100)
    (timer, siren) = (team.start_run(shop.timer, 100), team.start_run(shop.siren, 50))
    expect shop.figures(shop.s) == [500, 150, 350]

    team.set_stock(shop.u, each(0, 99))
    expect shop.state(timer) == "stopped for stock_short" and shop.state(siren) == "open"
    expect shop.figures(shop.u)[1] == 0 and shop.figures(shop.s) == [500, 50, 450]
  })
}

test "a correction stops the runs that take the part, as a usual one or a substitute" {
  with_server(() => {
    shop = set_up_workshop()
    bo = shop.team.buyer
    started = [shop.timer, shop.siren].map(kit => shop.team.start_run(kit, 100))
    shop.team.correct(shop.s, ceramic("0.1uF"))
    for other in [shop.u, shop.t] { shop.team.correct(other, ceramic("1uF")) }

    expect started.all(run => shop.state(run) == "open")

    (corrected, description) = each((ceramic(), "Y5V"), (ceramic("101nF"), ""))
    expect read_and_put_part(bo, shop.s, corrected, description).int_at("reserved") == 0
    expect started.all(run => shop.state(run) == "stopped for part_corrected")
    expect shop.figures(shop.s) == [500, 0, 500]
  })
}

test "a withdrawal only stops a run that uses that substitute in that position, and for good" {
  with_server(() => {
    shop = set_up_workshop()
    team = shop.team
    (timer, siren) = (team.start_run(shop.timer, 100), team.start_run(shop.siren, 100))
    expect team.engineer.delete("/approvals/{team.approve(shop.c1, shop.t)}").status() == 204
    expect shop.state(timer) == "open" and shop.state(siren) == "open"

    shop.withdraw_first(shop.c2)
    expect shop.state(timer) == "stopped for approval_withdrawn" and shop.state(siren) == "open"
    expect shop.figures(shop.s) == [500, 100, 400]

    _ = team.approve(shop.c2, shop.s)
    expect conflict(put_packed(team.packer, timer, 1)) == "run_ended"
    expect conflict(scenes.post_cancel(team.packer, timer)) == "run_ended"
    team.correct(shop.s, ceramic(), "Y5V")
    expect shop.state(timer) == "stopped for approval_withdrawn"
    expect shop.state(siren) == "stopped for part_corrected"
    expect shop.figures(shop.s) == [500, 0, 500]
  })
}

test "a run outlasts the approval of its substitute for a position where it takes another part" {
  with_server(() => {
    shop = set_up_workshop()
    shop.team.set_stock(shop.u, 100)
    run = shop.team.start_run(shop.timer, 100)
    substituted = joined(shop.team.packer.get("/runs/{run}"), "corrections", "position")
    shop.withdraw_first(if substituted == "C1" { shop.c2 } else { shop.c1 })
    expect shop.state(run) == "open"
  })
}

test "adding, revising or removing a position stops its kit's runs, and no other's" {
  with_server(() => {
    shop = set_up_workshop()
    (team, eve) = (shop.team, shop.team.engineer)
    timers = [60, 40].map(boxes => team.start_run(shop.timer, boxes))
    siren = team.start_run(shop.siren, 100)

    // None of these changes anything.
    expect put_position(eve, shop.c1, 1, shop.u, needs("0.08uF")).status() == 200
    expect put_position(eve, shop.c1, 1, shop.u, needs("99nF")).status() == 409
    expect post_position(eve, shop.timer, "c1", shop.u, needs()).status() == 409
    expect timers.all(run => shop.state(run) == "open")

    expect match each(0..4) {
      0 => post_position(eve, shop.timer, "C3", shop.u, needs()).status() == 201
      1 => put_position(eve, shop.c1, 1, shop.u, needs("70nF")).status() == 200
      2 => put_position(eve, shop.c1, 1, shop.s, needs()).status() == 200
      else => eve.delete("/positions/{shop.c1}").status() == 204
    }

    expect timers.all(run => shop.state(run) == "stopped for position_changed")
    expect shop.state(siren) == "open" and shop.figures(shop.s) == [500, 100, 400]

    expect put_packed(team.packer, siren, 100).status() == 200
    expect eve.delete("/positions/{shop.c9}").status() == 204
    expect shop.state(siren) == "packed"
    expect eve.get("/runs/{siren}").json_at("lines.0.positions") == `["C9"]`
    expect conflict(scenes.post_run(team.packer, shop.siren, 1)) == "no_positions"
  })
}

test "a stopped run keeps its packed boxes, and only its unpacked ones count against the stock" {
  with_server(() => {
    shop = set_up_workshop()
    run = shop.team.start_run(shop.timer, 200)
    expect put_packed(shop.team.packer, run, 50).status() == 200
    shop.team.set_stock(shop.s, 300)
    expect shop.state(run) == "open"

    shop.team.set_stock(shop.s, 299)
    expect shop.state(run) == "stopped for stock_short" and shop.figures(shop.s) == [299, 0, 299]
    expect shop.team.packer.get("/runs/{run}").int_at("packed_boxes") == 50
  })
}
