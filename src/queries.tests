// No query name or value is silently ignored.
import keys { KeyChecks }
import server/scenarios { Reply, anonymous }
import ./scenes { bad_field, with_server }
import ./workshop { set_up_workshop }

with scenarios
with Keys, KeyChecks = scenes.server_keys()

test "a mistyped or empty query is refused, and not answered as another question" {
  with_server(() => {
    shop = set_up_workshop()
    (pat, run) = (shop.team.packer, shop.team.start_run(shop.siren, 10))
    for (path, field) in [
      ("/runs?partid=3", "partid"),
      ("/runs?part_id=", "part_id"),
      ("/runs?status=", "status"),
      ("/parts?sku=", "sku"),
      ("/kits?after=", "after"),
      ("/runs/1/packing-list.txt?boxes=5", "boxes"),
      ("/parts/1/substitutes?box=99999", "box"),
      ("/parts/1/substitutes?kit_id=", "kit_id"),
    ] {
      expect bad_field(pat.get(path)) == field
    }

    expect bad_field(pat.post("/runs/1/cancel?boxes=5", "")) == "boxes"
    expect shop.state(run) == "open"
    expect anonymous().get("/runs?partid=3").status() == 401
    expect anonymous().get("/healthz?x=1").status() == 200
    expect shop.listed("part_id={shop.s}&status=open") == "1"
    expect shop.listed("part_id={shop.t}") == ""
  })
}

test "a bad query is refused ahead of a missing row, but after the admin's 403" {
  with_server(() => {
    pat = scenes.hire("Pat", :packer)
    expect bad_field(pat.get("/runs/99?x=1")) == "x"
    expect pat.get("/accounts?x=1").status() == 403
    expect bad_field(scenes.admin().get("/accounts?x=1")) == "x"
  })
}

// Every name that some route takes, and a few that none does.
const names: [Str] = [
  "after", "boxes", "kit_id", "limit", "max_stock", "part_id", "show", "sku", "status", "used_as",
  "id", "Status", "part_id[]", "x",
]

// This finds each route by itself, including any that's added later. No name can have these values,
// so a route has to refuse them whether or not it takes the name. One that doesn't has ignored it.
test "every route refuses each name that it doesn't read, and each empty value" {
  with_server(() => {
    shop = set_up_workshop()
    _ = shop.team.start_run(shop.siren, 10)
    routes = scenarios.served_routes().filter(((_, pattern)) => pattern != "/healthz")
    expect routes.size >= 30
    for (method, pattern) in routes {
      path = scenarios.fill_in_path(pattern, ["1"])[0]
      caller = if path.starts_with("/accounts") { scenes.admin() } else { shop.team.packer }
      for name in names {
        needed = if pattern.starts_with("/kits/:id/packing-list") and name != "boxes" {
          "boxes=1&"
        } else {
          ""
        }

        for value in ["", "=", "=not+one"] {
          reply = caller.call(method, "{path}?{needed}{name}{value}", "")
          if (name, value) == ("after", "=not+one") and reply.contains("after has to be") {
            expect reply.status() == 400  // The library's refusal of a bad cursor has no field.
          } else {
            expect bad_field(reply) == name
          }
        }
      }

      expect anonymous().call(method, "{path}?x=1", "").status() == 401
    }
  })
}

test "a name is judged as it's decoded, wherever it is in the query" {
  with_server(() => {
    pat = scenes.hire("Pat", :packer)
    for query in ["", "&", "st%61tus=open", "limit=1&&status=open&"] {
      expect pat.get("/runs?{query}").status() == 200
    }

    for (query, field) in [
      ("status=open&limit=1&partid=3", "partid"),
      ("status=open&status=packed", "status"),
      ("status=open;limit=1", "status"),
      ("?status=open", "?status"),
      ("status+=open", "status "),
      ("%zz=1", "%zz"),
      ("%ff=1", "\u{fffd}"),
    ] {
      expect bad_field(pat.get("/runs?{query}")) == field
    }

    expect pat.get("/runs?=3").status() == 400
    expect pat.call("HEAD", "/runs?partid=3", "").status() == 400
    expect pat.call("HEAD", "/runs?limit=1", "").status() == 200
  })
}

test "each list takes a limit, and the cursor of its next page" {
  with_server(() => {
    shop = set_up_workshop()
    _ = shop.team.approve(shop.c1, shop.t)
    for _ in 0..2 { _ = shop.team.start_run(shop.siren, 10) }
    for path in [
      "/accounts", "/parts", "/kits", "/kits/1/positions", "/positions/1/approvals", "/runs",
    ] {
      first = scenes.admin().get("{path}?limit=1")
      second = scenes.admin().get("{path}?limit=1&after={first.text_at("next")}")
      expect first.int_at("items.size") == 1 and second.int_at("items.size") == 1
      expect second.int_at("items.0.id") > first.int_at("items.0.id")
    }
  })
}
