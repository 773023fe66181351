import json
import keys { KeyChecks }
import server/scenarios
import ./scenes { hire_team, with_server }

with scenarios
with Keys, KeyChecks = scenes.server_keys()

test "only engineers add kits, and each has its own name" {
  with_server(() => {
    team = hire_team()
    id = team.add_kit("Blinky")
    expect team.packer.get("/kits/{id}").text_at("name") == "Blinky"
    expect team.engineer.post("/kits", `{"name":"BLINKY"}`).text_at("code") == "name_taken"
    for other in [team.buyer, team.packer, scenes.admin()] {
      expect other.post("/kits", `{"name":"Radio"}`).status() == 403
    }

    expect team.packer.get("/kits").int_at("items.size") == 1
  })
}

test "a new kit's name can't have an invisible character" {
  with_server(() => {
    team = hire_team()
    _ = team.add_kit("Timer")
    for name in ["Timer\u{200b}", "Tim\u{ad}er", "Timer\u{fe0f}", "\u{200b}", "\u{3164}"] {
      reply = team.engineer.post("/kits", json.object().put("name", name).finish())
      expect reply.status() == 400 and reply.text_at("field") == "name"
    }

    for name in ["Timer 2", "Minuterie à LED", "タイマー"] {
      reply = team.engineer.post("/kits", json.object().put("name", name).finish())
      expect reply.status() == 201 and reply.text_at("name") == name
    }

    expect team.packer.get("/kits").int_at("items.size") == 4
  })
}

test "a kit that was stored with an invisible character keeps its name, and can be packed" {
  with_server(() => {
    (team, name) = (hire_team(), "Blinky\u{200b}")
    expect scenes.database_accepts(
      "insert into kit (name, name_key) values ({name}, {unicode.name_key(name)})"
    )
    expect team.packer.get("/kits").text_at("items.0.name") == name

    part = team.add_part("A", scenes.resistor("1k"), 20)
    _ = team.add_position(1, "R1", part, scenes.ohms("900", "1k1"))
    run = team.start_run(1, 10)
    expect team.packer.get("/runs/{run}/packing-list.txt").body
      .contains("Packing list: {name}, 10 boxes")
    again = scenes.post_repeat(team.packer, run, 5)
    expect again.status() == 201 and again.text_at("kit.name") == name

    // It doesn't block the same name without that character.
    expect team.engineer.post("/kits", `{"name":"Blinky"}`).status() == 201
  })
}

// Unicode's default ignorable code points, written out so that the library's list is checked too.
const invisible: [(Int, Int)] = [
  (0xad, 0xad),
  (0x34f, 0x34f),
  (0x61c, 0x61c),
  (0x115f, 0x1160),
  (0x17b4, 0x17b5),
  (0x180b, 0x180f),
  (0x200b, 0x200f),
  (0x202a, 0x202e),
  (0x2060, 0x206f),
  (0x3164, 0x3164),
  (0xfe00, 0xfe0f),
  (0xfeff, 0xfeff),
  (0xffa0, 0xffa0),
  (0xfff0, 0xfff8),
  (0x1bca0, 0x1bca3),
  (0x1d173, 0x1d17a),
  (0xe0000, 0xe0fff),
]

test "a new kit may have just the names that a person may, less those with an invisible character" {
  // This goes one past each end of every range.
  for (first, last) in invisible {
    for code in first - 1..=last + 1 {
      c = Char.of(u32(code)) else panic("it's no surrogate")
      for name in ["{c}", "{c}Timer", "Tim{c}er", "Timer{c}"] {
        new = json.try_decode<NewKit>(json.object().put("name", name).finish())
        expect (new is not none) == (names.Name.of(name) is not none and not first <= code <= last)
      }
    }
  }
}
