// A blank idempotency key is refused, since two different writes could share it by mistake.
import keys { KeyChecks }
import server/scenarios { Reply }
import ./scenes { post_cancel, post_repeat, post_run, put_packed, with_server }
import ./workshop { set_up_workshop }

with scenarios
with Keys, KeyChecks = scenes.server_keys()

// The test client leaves out a header that's empty, so it sends a space, which HTTP trims off.
const empty: Str = " "

fn is_odd_key(reply: Reply) -> Bool { reply.status() == 400 and reply.text_at("code") == "odd_key" }

test "an empty key starts, repeats, reports and cancels no run" {
  with_server(() => {
    shop = set_up_workshop()
    (pat, run) = (shop.team.packer, shop.team.start_run(shop.siren, 100))
    blank = pat.with_header("idempotency-key", empty)
    expect is_odd_key(post_run(blank, shop.siren, 50))
    expect is_odd_key(post_repeat(blank, run, 50))
    expect is_odd_key(put_packed(blank, run, 10))
    expect is_odd_key(post_cancel(blank, run))
    expect shop.listed("") == "1" and shop.state(run) == "open"
    expect pat.get("/runs/{run}").int_at("packed_boxes") == 0
    expect shop.figures(shop.s) == [500, 100, 400]

    for _ in 0..2 { expect post_repeat(pat, run, 50).status() == 201 }
    expect shop.listed("") == "1 2 3" and shop.figures(shop.s) == [500, 200, 300]
  })
}

// This finds each route by itself, including any that's added later. Replacing a token runs every
// time, whatever its key.
test "every write that keeps a key refuses a blank one, just as setting stock does" {
  with_server(() => {
    shop = set_up_workshop()
    _ = shop.team.start_run(shop.siren, 100)
    key = each(empty, `""`)
    usual = shop.team.buyer.with_header("idempotency-key", key).put("/parts/1/stock", `{"stock":1}`)
    expect is_odd_key(usual)

    writes = scenarios.served_routes()
      .filter(route => route.0 != "GET" and route != ("POST", "/accounts/:id/token"))
    expect writes.size >= 15
    for (method, pattern) in writes {
      client = if pattern.starts_with("/accounts") { scenes.admin() } else { shop.team.packer }
      reply = client.with_header("idempotency-key", key)
        .call(method, scenarios.fill_in_path(pattern, ["1"])[0], `{"boxes":1}`)
      expect reply.status() == 400 and reply.body == usual.body
    }
  })
}
