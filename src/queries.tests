// No query name or value is silently ignored.
import keys { KeyChecks }
import server/scenarios { Reply, anonymous }
import ./scenes { with_server }
import ./workshop { set_up_polarized_workshop }

with scenarios
with Keys, KeyChecks = scenes.server_keys()

// The field of a 400.
fn bad_field(reply: Reply) -> Text {
  expect reply.status() == 400
  reply.text_at("field")
}

test "a mistyped or empty query is refused, and not answered as another question" {
  with_server(() => {
    shop = set_up_polarized_workshop()
    (pat, run) = (shop.team.packer, shop.team.start_run(shop.siren, 10))
    for (path, field) in [
      ("/runs?partid=3", "partid"),
      ("/runs?part_id=", "part_id"),
      ("/runs?status=", "status"),
      ("/parts?sku=", "sku"),
      ("/kits?after=", "after"),
      ("/runs/1/packing-list.txt?boxes=5", "boxes"),
      ("/parts/1/substitutes?box=99999", "box"),
      ("/parts/1/substitutes?kit_id=", "kit_id"),
    ] {
      expect bad_field(pat.get(path)) == field
    }

    expect bad_field(pat.post("/runs/1/cancel?boxes=5", "")) == "boxes"
    expect shop.state(run) == "open"
    expect anonymous().get("/runs?partid=3").status() == 401
    expect anonymous().get("/healthz?x=1").status() == 200
    expect shop.listed("part_id={shop.s}&status=open") == "1"
    expect shop.listed("part_id={shop.t}") == ""
  })
}
