import keys { KeyChecks }
import server/scenarios { Reply }
import ./scenes { Team, hire_team, ohms, resistor, with_server }
import ./written

with scenarios
with Keys, KeyChecks = scenes.server_keys()

fn skus(reply: Reply, path: Str) -> Text {
  List
    .filled_by(reply.int_at("{path}.parts.size"), at => reply.text_at("{path}.parts.{at}.sku"))
    .join(" ")
}

// The missing part has a loose position in the first kit, and a tight one in the second.
fn stock_shelves(team: Team) -> (Int, Int) {
  missing = team.add_part("MISSING", resistor("1k"), 1)
  (blinky, radio) = (team.add_kit("Blinky"), team.add_kit("Radio"))
  _ = team.add_position(blinky, "R1", missing, ohms("800", "1k3"))
  _ = team.add_position(radio, "R7", missing, ohms("950", "1050"))

  _ = team.add_part("PRECISE", resistor("0.001M", "1%", "500mW"), 100)
  _ = team.add_part("SLOPPY", resistor("1k", "10%"), 300)
  _ = team.add_part("HIGH", resistor("1k2"), 200)
  _ = team.add_part("TOO-SLOPPY", resistor("1k2", "10%"), 900)
  _ = team.add_part("WEAK", resistor("1k", "1%", "125mW"), 900)
  _ = team.add_part("WIDE", written.WrittenSpec { ..resistor("1k"), lead_spacing: "0.5in" }, 900)
  _ = team.add_part("GONE", resistor("1k", "1%"), 0)
  (missing, blinky)
}

test "each position gets the stocked parts that fit it, and some fit everywhere" {
  with_server(() => {
    team = hire_team()
    (missing, blinky) = stock_shelves(team)
    reply = team.buyer.get("/parts/{missing}/substitutes")
    expect skus(reply, "positions.items.0.substitutes") == "SLOPPY HIGH PRECISE"
    expect reply.text_at("positions.items.1.position.label") == "R7"
    expect skus(reply, "positions.items.1.substitutes") == "PRECISE"
    expect skus(reply, "everywhere") == "PRECISE"

    in_kit = team.buyer.get("/parts/{missing}/substitutes?kit_id={blinky}&show=2")
    expect skus(in_kit, "everywhere") == "SLOPPY HIGH" and in_kit.int_at("everywhere.found") == 3
    expect team.buyer.get("/parts/{missing}/substitutes?kit_id=99").status() == 404
  })
}

test "a part only covers every position if there's enough for all of them, on any page" {
  with_server(() => {
    team = hire_team()
    (missing, _) = stock_shelves(team)
    path = "/parts/{missing}/substitutes?limit=1"
    expect skus(team.buyer.get("{path}&boxes=50"), "everywhere") == "PRECISE"
    expect skus(team.buyer.get("{path}&boxes=51"), "everywhere") == ""
    expect skus(team.buyer.get("{path}&boxes=200"), "positions.items.0.substitutes")
      == "SLOPPY HIGH"
  })
}

test "a part at the very end of the range is found, and an unused part has no substitutes" {
  with_server(() => {
    team = hire_team()
    (missing, twin) = (team.add_part("A", resistor("0"), 0), team.add_part("B", resistor("0R"), 1))
    _ = team.add_position(team.add_kit("Blinky"), "JP1", missing, ohms("0", "0"))
    expect skus(team.buyer.get("/parts/{missing}/substitutes"), "everywhere") == "B"

    team.set_stock(missing, 5)
    expect team.buyer.get("/parts/{twin}/substitutes").int_at("everywhere.found") == 0
  })
}
