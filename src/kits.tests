import keys { KeyChecks }
import server/scenarios
import ./scenes { hire_team, with_server }

with scenarios
with Keys, KeyChecks = scenes.server_keys()

test "only engineers add kits, and each has its own name" {
  with_server(() => {
    team = hire_team()
    id = team.add_kit("Blinky")
    expect team.packer.get("/kits/{id}").text_at("name") == "Blinky"
    expect team.engineer.post("/kits", `{"name":"BLINKY"}`).text_at("code") == "name_taken"
    for other in [team.buyer, team.packer, scenes.admin()] {
      expect other.post("/kits", `{"name":"Radio"}`).status() == 403
    }

    expect team.packer.get("/kits").int_at("items.size") == 1
  })
}
