import keys { KeyChecks }
import server/scenarios { anonymous }
import ./scenes { hire_team, post_part, resistor, with_server }

with scenarios
with Keys, KeyChecks = scenes.server_keys()

test "a buyer enters a part, and everyone sees it in standard units" {
  with_server(() => {
    team = hire_team()
    id = team.add_part("RES-4K7", resistor("4k7", "1%", "0.5W"), 200)
    expect team.packer.get("/parts/{id}").json_at("spec")
      == `{"kind":"resistor","value":"4.7 kΩ","tolerance":"±1%","rating":"500 mW","lead_spacing":"10.16 mm"}`
    part = team.packer.get("/parts/{id}")
    expect ["stock", "reserved", "available"].map(figure => part.int_at(figure)) == [200, 0, 200]
    expect team.packer.get("/parts/99").status() == 404
    expect anonymous().get("/parts/{id}").status() == 401
  })
}

test "parts are found by SKU, or by running out" {
  with_server(() => {
    team = hire_team()
    (a, b) = (team.add_part("A", resistor("1k"), 5), team.add_part("B", resistor("2k"), 5))
    team.set_stock(b, 0)
    expect team.packer.get("/parts").int_at("items.size") == 2
    expect team.packer.get("/parts?sku=a").int_at("items.0.id") == a
    expect team.packer.get("/parts?max_stock=0").int_at("items.0.id") == b
  })
}

test "a part is found by its SKU in a Turkish database" {
  scenes.with_turkish_server(() => {
    team = hire_team()
    id = team.add_part("PIN", resistor("1k"), 5)
    expect team.packer.get("/parts?sku=PIN").int_at("items.0.id") == id
  })
}

test "a part is refused if its SKU is taken or a quantity is wrong" {
  with_server(() => {
    team = hire_team()
    _ = team.add_part("A", resistor("1k"), 5)
    expect post_part(team.buyer, "a", resistor("2k"), 5).text_at("code") == "sku_taken"
    expect post_part(team.buyer, "B", resistor("1k"), -1).status() == 400
    for (field, part) in [
      ("spec.value", resistor("10nF")),
      ("spec.tolerance", resistor("1k", "5")),
      ("spec.rating", resistor("1k", rating: "50V")),
    ] {
      reply = post_part(team.buyer, "B", part, 5)
      expect reply.status() == 400 and reply.text_at("field") == field
    }
  })
}

test "only buyers change parts" {
  with_server(() => {
    team = hire_team()
    id = team.add_part("A", resistor("1k"), 5)
    for other in [team.engineer, team.packer, scenes.admin()] {
      expect post_part(other, "B", resistor("1k"), 5).status() == 403
      expect scenes.read_and_put_part(other, id, resistor("2k")).status() == 403
      expect other.put("/parts/{id}/stock", `{"stock":1}`).status() == 403
    }
  })
}
