// Packers race each other, and the engineers and buyers whose changes spoil their runs.
import keys { KeyChecks }
import server/scenarios { Reply }
import ./scenes { conflict, post_cancel, post_repeat, post_run, put_packed, race, with_server }
import ./workshop { Workshop, ceramic, needs, set_up_workshop }

with scenarios
with Keys, KeyChecks = scenes.server_keys()

// Each spoils a run of Timer. Only a new position still leaves it a list.
table Change | status: Int | reason: Str {
  withdraw   | 204         | "approval_withdrawn"
  correct    | 200         | "part_corrected"
  add        | 201         | "position_changed"
  run_out    | 200         | "stock_short"
}

fn Change.send(self, shop: Workshop) -> Reply {
  match self {
    :withdraw => shop.team.engineer.delete("/approvals/2")
    :correct => scenes.put_part_at_revision(shop.team.buyer, shop.s, 1, ceramic(), "Y5V")
    :add => scenes.post_position(shop.team.engineer, shop.timer, "C3", shop.t, needs())
    :run_out => shop.team.buyer.put("/parts/{shop.s}/stock", `{"stock":9}`)
  }
}

test "a run that races a change is stopped by it, or is planned after it" {
  set_time_limit(5m)
  with_server(() => {
    (shop, change) = (set_up_workshop(), each(Change.all))
    replies = race(at => if at == 0 {
      change.send(shop)
    } else {
      post_run(shop.team.packer, shop.timer, 100)
    })

    expect replies[0].status() == change.status

    started = replies[1]
    if started.status() != 201 {
      expect conflict(started) == "shortage" and change != :add and shop.listed("") == ""
    } else if started.contains("C3") {
      expect shop.state(started.int_at("id")) == "open" and shop.figures(shop.s)[1] == 200
      return
    } else {
      expect shop.state(started.int_at("id")) == "stopped for {change.reason}"
    }

    expect shop.figures(shop.s)[1] == 0
  })
}

test "a repeat that races a change is stopped by it, or is refused after it" {
  set_time_limit(5m)
  with_server(() => {
    (shop, change) = (set_up_workshop(), each(Change.all))

    // The earlier run has ended, so the change has no run to lock until it sees the repeat.
    earlier = post_cancel(shop.team.packer, shop.team.start_run(shop.timer, 100))
    replies = race(
      at => if at == 0 { change.send(shop) } else { post_repeat(shop.team.packer, 1, 100) },
      pace: 600ms,
    )
    expect replies[0].status() == change.status

    again = replies[1]
    if again.status() == 201 {
      expect shop.state(again.int_at("id")) == "stopped for {change.reason}"
    } else {
      expect conflict(again) == if change == :run_out { "not_available" } else { "list_outdated" }
      expect shop.listed("") == "1"
    }

    expect shop.figures(shop.s)[1] == 0 and shop.team.packer.get("/runs/1").body == earlier.body
  })
}

// The corrected part still fits, and needs no approval, so only the list's wording is spoiled.
test "a repeat that races a usual part's correction never stays open with the old description" {
  set_time_limit(5m)
  with_server(() => {
    shop = set_up_workshop()
    expect post_cancel(shop.team.packer, shop.team.start_run(shop.siren, 100)).status() == 200
    replies = race(
      at => if at == 0 { Change.correct.send(shop) } else { post_repeat(shop.team.packer, 1, 100) },
      pace: 600ms,
    )
    expect replies[0].status() == 200 and shop.figures(shop.s)[1] == 0
    expect if replies[1].status() == 201 {
      shop.state(replies[1].int_at("id")) == "stopped for part_corrected"
    } else {
      conflict(replies[1]) == "list_outdated"
    }
  })
}

test "a report that races a change is recorded before the run stops, or not at all" {
  set_time_limit(5m)
  with_server(() => {
    (shop, change) = (set_up_workshop(), each(Change.all))
    run = shop.team.start_run(shop.timer, 100)
    replies =
      race(at => if at == 0 { change.send(shop) } else { put_packed(shop.team.packer, run, 50) })
    expect replies[0].status() == change.status and shop.state(run) == "stopped for {change.reason}"

    packed = shop.team.packer.get("/runs/{run}").int_at("packed_boxes")
    expect if replies[1].status() == 200 {
      packed == 50
    } else {
      conflict(replies[1]) == "run_ended" and packed == 0
    }

    stock = if change == :run_out { 9 } else { 500 - 2 * packed }
    expect shop.figures(shop.s) == [stock, 0, stock]
  })
}

test "two packers who report the same boxes take their parts once" {
  with_server(() => {
    shop = set_up_workshop()
    (packers, run) =
      ([shop.team.packer, scenes.hire("Pia", :packer)], shop.team.start_run(shop.timer, 100))
    expect race(at => put_packed(packers[at], run, 50)).all(reply => reply.status() == 200)
    expect shop.figures(shop.s) == [400, 100, 300]
  })
}

test "a run whose last report races its cancellation ends in one way" {
  with_server(() => {
    shop = set_up_workshop()
    (pia, run) = (scenes.hire("Pia", :packer), shop.team.start_run(shop.timer, 100))
    replies = race(at => if at == 0 {
      post_cancel(pia, run)
    } else {
      put_packed(shop.team.packer, run, 100)
    })

    (winner, state, stock) = if replies[0].status() == 200 {
      (0, "canceled", 500)
    } else {
      (1, "packed", 300)
    }

    expect replies[winner].text_at("status") == state
      and conflict(replies[1 - winner]) == "run_ended"
    expect shop.state(run) == state and shop.figures(shop.s) == [stock, 0, stock]
  })
}
