import keys { KeyChecks }
import server/scenarios
import ./scenes { hire_team, ohms, post_position, resistor, with_server }

with scenarios
with Keys, KeyChecks = scenes.server_keys()

test "an engineer records a position, and can remove it" {
  with_server(() => {
    team = hire_team()
    (kit, part) = (team.add_kit("Blinky"), team.add_part("A", resistor("1k"), 5))
    id = team.add_position(kit, "R1", part, ohms("950", "0.00105M"))
    expect team.packer.get("/positions/{id}").json_at("requirements")
      == `{"kind":"resistor","min_value":"950 Ω","max_value":"1.05 kΩ","min_rating":"250 mW","lead_spacing":"10.16 mm"}`

    _ = team.add_position(team.add_kit("Radio"), "R1", part, ohms("900", "1k1"))
    expect team.packer.get("/kits/{kit}/positions").int_at("items.size") == 1

    expect team.engineer.delete("/positions/{id}").status() == 204
    expect team.packer.get("/positions/{id}").status() == 404
  })
}

test "a position is refused if it contradicts itself, or its label is taken" {
  with_server(() => {
    team = hire_team()
    (kit, part) = (team.add_kit("Blinky"), team.add_part("A", resistor("1k"), 5))
    (eve, needs) = (team.engineer, ohms("900", "1k1"))
    _ = team.add_position(kit, "R1", part, needs)

    expect post_position(eve, kit, "r1", part, needs).text_at("code") == "label_taken"
    expect post_position(eve, kit, "R2", part, ohms("1k1", "900")).text_at("field")
      == "requirements.max_value"
    expect post_position(eve, kit, "R2", part, ohms("951", "1k1")).text_at("code") == "does_not_fit"
    expect post_position(eve, kit, "R2", 99, needs).status() == 404
    expect post_position(eve, 99, "R2", part, needs).status() == 404
  })
}

test "only engineers add and remove positions" {
  with_server(() => {
    team = hire_team()
    (kit, part) = (team.add_kit("Blinky"), team.add_part("A", resistor("1k"), 5))
    id = team.add_position(kit, "R1", part, ohms("900", "1k1"))
    for other in [team.buyer, team.packer, scenes.admin()] {
      expect post_position(other, kit, "R2", part, ohms("900", "1k1")).status() == 403
      expect other.delete("/positions/{id}").status() == 403
    }
  })
}
