// A write that's sent again with its idempotency key is only made once.
import keys { KeyChecks }
import tasks
import server/scenarios { Reply }
import ./bench { set_up_bench }
import ./scenes {
  admin, conflict, hire, post_approval, post_cancel, post_repeat, post_run, put_packed, with_server,
  with_token,
}
import ./workshop { set_up_workshop }

with scenarios
with Keys, KeyChecks = scenes.server_keys()

// ## Retries

test "a retry gets the first approval, even if a reply is lost" {
  with_server(() => {
    bench = set_up_bench()
    eve = bench.team.engineer.with_header("idempotency-key", "k")
    _ = simulate(only: [:lost_reply], () => post_approval(eve, bench.position, bench.spare))
    expect post_approval(eve, bench.position, bench.spare).status() == 201
    expect bench.statuses() == "active"
  })
}

test "runs that start together never share pieces, and a retry gets the same run" {
  with_server(() => {
    shop = set_up_workshop()
    packers = List.filled_by(5, at => {
      hire("Packer {at}", :packer).with_header("idempotency-key", "k")
    })

    replies = tasks.map_index(5, at => post_run(packers[at], shop.siren, 200))
    expect replies.map(reply => reply.status()).sorted() == [201, 201, 409, 409, 409]
    expect shop.figures(shop.s) == [500, 400, 100]
    for at, reply in replies {
      again = post_run(packers[at], shop.siren, 200)
      expect again.status() == reply.status()
      if reply.status() == 201 { expect again.body == reply.body }
      if reply.status() == 409 { expect reply.text_at("code") == "shortage" }
    }

    expect shop.figures(shop.s) == [500, 400, 100]
  })
}

test "a start that was refused for a shortage can be retried under the same key" {
  with_server(() => {
    shop = set_up_workshop()
    pat = shop.team.packer.with_header("idempotency-key", "k")
    expect post_run(pat, shop.siren, 600).status() == 409
    shop.team.set_stock(shop.s, 600)
    _ = simulate(only: [:lost_reply], () => post_run(pat, shop.siren, 600))
    expect post_run(pat, shop.siren, 600).status() == 201
    expect post_run(pat, shop.siren, 1).text_at("code") == "key_reused"
    expect shop.figures(shop.s) == [600, 600, 0]
  })
}

test "a retry that arrives beside the first request starts no second run" {
  with_server(() => {
    shop = set_up_workshop()
    pat = shop.team.packer.with_header("idempotency-key", "k")
    replies = tasks.map_index(3, _ => post_run(pat, shop.siren, 100))
    expect replies.all(reply => reply.status() == 201 and reply.body == replies[0].body)
    expect shop.figures(shop.s) == [500, 100, 400]
  })
}

test "repeats that arrive together never share pieces, and a retry gets the same run" {
  with_server(() => {
    shop = set_up_workshop()
    run = shop.team.start_run(shop.siren, 100)
    packers = List.filled_by(5, at => {
      hire("Packer {at}", :packer).with_header("idempotency-key", "k")
    })

    replies = tasks.map_index(5, at => post_repeat(packers[at], run, 150))
    expect replies.map(reply => reply.status()).sorted() == [201, 201, 409, 409, 409]
    expect shop.figures(shop.s) == [500, 400, 100]
    for at, reply in replies {
      again = post_repeat(packers[at], run, 150)
      expect again.status() == reply.status() and again.body == reply.body
      if reply.status() == 409 { expect reply.text_at("code") == "not_available" }
    }

    expect shop.figures(shop.s) == [500, 400, 100]
  })
}

test "a refused repeat leaves its key free, and one that's accepted keeps it" {
  with_server(() => {
    shop = set_up_workshop()
    run = shop.team.start_run(shop.siren, 100)
    pat = shop.team.packer.with_header("idempotency-key", "k")
    expect conflict(post_repeat(pat, run, 500)) == "not_available"
    shop.team.set_stock(shop.s, 600)
    accepted = post_repeat(pat, run, 500)
    expect accepted.status() == 201

    expect shop.team.engineer.delete("/positions/{shop.c9}").status() == 204
    expect post_repeat(pat, run, 500).body == accepted.body
    for other in [
      post_repeat(pat, run, 1),
      post_repeat(pat, 2, 500),
      post_run(pat, shop.siren, 500),
    ] {
      expect conflict(other) == "key_reused"
    }

    expect shop.listed("") == "1 2"
  })
}

test "a retry gets the first reply to a report or a cancellation, though the run has moved on" {
  with_server(() => {
    shop = set_up_workshop()
    keyed = ["a", "b", "c"].map(key => shop.team.packer.with_header("idempotency-key", key))
    replies = List.filled_by(2, _ => [
      post_run(keyed[0], shop.timer, 200).body,
      put_packed(keyed[1], 1, 50).body,
      post_cancel(keyed[2], 1).body,
    ])

    expect replies[0] == replies[1] and shop.state(1) == "canceled"
    expect conflict(post_cancel(keyed[1], 1)) == "key_reused"
    expect shop.figures(shop.s) == [400, 0, 400]
  })
}

// ## Blank keys
// These are refused, since two different writes could share one by mistake.

// The test client leaves out a header that's empty, so it sends a space, which HTTP trims off.
const empty: Str = " "

fn is_odd_key(reply: Reply) -> Bool { reply.status() == 400 and reply.text_at("code") == "odd_key" }

test "an empty key starts, repeats, reports and cancels no run" {
  with_server(() => {
    shop = set_up_workshop()
    (pat, run) = (shop.team.packer, shop.team.start_run(shop.siren, 100))
    blank = pat.with_header("idempotency-key", empty)
    expect is_odd_key(post_run(blank, shop.siren, 50))
    expect is_odd_key(post_repeat(blank, run, 50))
    expect is_odd_key(put_packed(blank, run, 10))
    expect is_odd_key(post_cancel(blank, run))
    expect shop.listed("") == "1" and shop.state(run) == "open"
    expect pat.get("/runs/{run}").int_at("packed_boxes") == 0
    expect shop.figures(shop.s) == [500, 100, 400]

    for _ in 0..2 { expect post_repeat(pat, run, 50).status() == 201 }
    expect shop.listed("") == "1 2 3" and shop.figures(shop.s) == [500, 200, 300]
  })
}

// This finds each route by itself, including any that's added later. Replacing a token runs every
// time, whatever its key.
test "every write that keeps a key refuses a blank one, just as setting stock does" {
  with_server(() => {
    shop = set_up_workshop()
    _ = shop.team.start_run(shop.siren, 100)
    key = each(empty, `""`)
    usual = shop.team.buyer.with_header("idempotency-key", key).put("/parts/1/stock", `{"stock":1}`)
    expect is_odd_key(usual)

    writes = scenarios.served_routes()
      .filter(route => route.0 != "GET" and route != ("POST", "/accounts/:id/token"))
    expect writes.size >= 15
    for (method, pattern) in writes {
      client = if pattern.starts_with("/accounts") { admin() } else { shop.team.packer }
      reply = client.with_header("idempotency-key", key)
        .call(method, scenarios.fill_in_path(pattern, ["1"])[0], `{"boxes":1}`)
      expect reply.status() == 400 and reply.body == usual.body
    }
  })
}

test "replacing a token runs every time, whatever its key" {
  with_server(() => {
    _ = hire("Pat", :packer)
    replies = ["k", "k", empty].map(key => {
      admin().with_header("idempotency-key", key).post("/accounts/1/token", "")
    })

    expect replies.all(reply => reply.status() == 201)
    expect replies.map(reply => with_token("Pat", reply.text_at("token")).get("/runs").status())
      == [401, 401, 200]
  })
}
