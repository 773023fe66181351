import keys { KeyChecks }
import server/scenarios
import ./scenes { put_part, with_server }
import ./workshop { ceramic, set_up_workshop }

with scenarios
with Keys, KeyChecks = scenes.server_keys()

test "too little stock stops the newest runs, until the rest fit" {
  with_server(() => {
    shop = set_up_workshop()
    team = shop.team
    started = [(shop.timer, 100), (shop.siren, 150), (shop.siren, 50)].map(((kit, boxes)) => {
      team.start_run(kit, boxes)
    })

    team.set_stock(shop.s, 400)
    expect started.all(run => shop.state(run) == "open")

    reply = team.buyer.put("/parts/{shop.s}/stock", `{"stock":349}`)
    expect reply.status() == 200 and reply.body == team.buyer.get("/parts/{shop.s}").body
    expect started.map(run => shop.state(run))
      == ["open", "stopped for stock_short", "stopped for stock_short"]
    expect shop.figures(shop.s) == [349, 200, 149]
  })
}

test "a run that's stopped for one part frees its others, and leaves their other runs open" {
  with_server(() => {
    shop = set_up_workshop()
    team = shop.team
    team.set_stock(shop.u, 100)
    (timer, siren) = (team.start_run(shop.timer, 100), team.start_run(shop.siren, 50))
    expect shop.figures(shop.s) == [500, 150, 350]

    team.set_stock(shop.u, each(0, 99))
    expect shop.state(timer) == "stopped for stock_short" and shop.state(siren) == "open"
    expect shop.figures(shop.u)[1] == 0 and shop.figures(shop.s) == [500, 50, 450]
  })
}

test "a correction stops the runs that take the part, as a usual one or a substitute" {
  with_server(() => {
    shop = set_up_workshop()
    bo = shop.team.buyer
    started = [shop.timer, shop.siren].map(kit => shop.team.start_run(kit, 100))
    expect put_part(bo, shop.s, ceramic("0.1uF")).status() == 200
    for other in [shop.u, shop.t] { expect put_part(bo, other, ceramic("1uF")).status() == 200 }
    expect started.all(run => shop.state(run) == "open")

    (corrected, description) = each((ceramic(), "Y5V"), (ceramic("101nF"), ""))
    expect put_part(bo, shop.s, corrected, description).int_at("reserved") == 0
    expect started.all(run => shop.state(run) == "stopped for part_corrected")
    expect shop.figures(shop.s) == [500, 0, 500]
  })
}
