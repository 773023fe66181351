import json
import keys { KeyChecks }
import server/scenarios
import ./scenes { admin, hire, hire_team, ohms, post_part, post_position, resistor, with_server }

with scenarios
with Keys, KeyChecks = scenes.server_keys()

test "no SKU, label or kit's name depends on its letters' case, whatever the database's locale" {
  scenes.with_turkish_server(() => {
    team = hire_team()
    for capital in "ABCDEFGHIJKLMNOPQRSTUVWXYZ".chars {
      (upper, lower) = ("{capital}", "{capital.lower_ascii()}")
      (kit, part) = (team.add_kit(upper), team.add_part(upper, resistor("1k"), 5))
      _ = team.add_position(kit, upper, part, ohms("900", "1k1"))

      refusals = [
        post_part(team.buyer, lower, resistor("1k"), 5),
        post_position(team.engineer, kit, lower, part, ohms("900", "1k1")),
        team.engineer.post("/kits", json.object().put("name", lower).finish()),
      ]
      expect refusals.map(reply => reply.status()) == [409, 409, 409]
      for sku in [upper, lower] {
        expect team.packer.get("/parts?sku={sku}").int_at("items.0.id") == part
      }
    }
  })
}

test "only a kit's name is refused for an invisible character, and a Braille blank isn't one" {
  with_server(() => {
    (team, name, description) = (hire_team(), "Pia\u{200b}", "a\u{ad}b")
    _ = hire(name, :packer)
    expect admin().get("/accounts").text_at("items.3.name") == name
    part = team.add_part("A", resistor("1k"), 5, description)
    expect team.packer.get("/parts/{part}").text_at("description") == description

    _ = team.add_kit("Timer")
    braille = json.object().put("name", "Timer\u{2800}").finish()
    expect team.engineer.post("/kits", braille).status() == 201
  })
}
