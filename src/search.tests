import keys { KeyChecks }
import server/scenarios { Reply }
import ./scenes {
  Team, bad_field, capacitor, farads, hire_team, joined, ohms, put_position, resistor, with_server,
}
import ./workshop { Workshop, ceramic, needs, set_up_workshop }
import ./written { WrittenRequirements, WrittenSpec }

with scenarios
with Keys, KeyChecks = scenes.server_keys()

// The missing part has a loose position in the first kit, and a tight one in the second.
fn stock_shelves(team: Team) -> (Int, Int) {
  missing = team.add_part("MISSING", resistor("1k"), 1)
  (blinky, radio) = (team.add_kit("Blinky"), team.add_kit("Radio"))
  _ = team.add_position(blinky, "R1", missing, ohms("800", "1k3"))
  _ = team.add_position(radio, "R7", missing, ohms("950", "1050"))

  _ = team.add_part("PRECISE", resistor("0.001M", "1%", "500mW"), 100)
  _ = team.add_part("SLOPPY", resistor("1k", "10%"), 300)
  _ = team.add_part("HIGH", resistor("1k2"), 200)
  _ = team.add_part("TOO-SLOPPY", resistor("1k2", "10%"), 900)
  _ = team.add_part("WEAK", resistor("1k", "1%", "125mW"), 900)
  _ = team.add_part("WIDE", WrittenSpec { ..resistor("1k"), lead_spacing: "0.5in" }, 900)
  _ = team.add_part("GONE", resistor("1k", "1%"), 0)
  (missing, blinky)
}

test "each position gets the stocked parts that fit it, and some fit everywhere" {
  with_server(() => {
    team = hire_team()
    (missing, blinky) = stock_shelves(team)
    reply = team.buyer.get("/parts/{missing}/substitutes")
    expect joined(reply, "positions.items.0.substitutes.parts", "sku") == "SLOPPY HIGH PRECISE"
    expect reply.text_at("positions.items.1.position.label") == "R7"
    expect joined(reply, "positions.items.1.substitutes.parts", "sku") == "PRECISE"
    expect joined(reply, "everywhere.parts", "sku") == "PRECISE"

    in_kit = team.buyer.get("/parts/{missing}/substitutes?kit_id={blinky}&show=2")
    expect joined(in_kit, "everywhere.parts", "sku") == "SLOPPY HIGH"
      and in_kit.int_at("everywhere.found") == 3
    expect team.buyer.get("/parts/{missing}/substitutes?kit_id=99").status() == 404
  })
}

test "a part only covers every position if there's enough for all of them, on any page" {
  with_server(() => {
    team = hire_team()
    (missing, _) = stock_shelves(team)
    path = "/parts/{missing}/substitutes?limit=1"
    expect joined(team.buyer.get("{path}&boxes=50"), "everywhere.parts", "sku") == "PRECISE"
    expect joined(team.buyer.get("{path}&boxes=51"), "everywhere.parts", "sku") == ""
    expect joined(team.buyer.get("{path}&boxes=200"), "positions.items.0.substitutes.parts", "sku")
      == "SLOPPY HIGH"
  })
}

test "a part at the very end of the range is found, and an unused part has no substitutes" {
  with_server(() => {
    team = hire_team()
    (missing, twin) = (team.add_part("A", resistor("0"), 0), team.add_part("B", resistor("0R"), 1))
    _ = team.add_position(team.add_kit("Blinky"), "JP1", missing, ohms("0", "0"))
    expect joined(team.buyer.get("/parts/{missing}/substitutes"), "everywhere.parts", "sku") == "B"

    team.set_stock(missing, 5)
    expect team.buyer.get("/parts/{twin}/substitutes").int_at("everywhere.found") == 0
  })
}

test "a part that only fits one position is found, at either end of that position's range" {
  with_server(() => {
    team = hire_team()
    (kit, missing) = (team.add_kit("Blinky"), team.add_part("MISSING", resistor("1k"), 0))
    for (label, low, high) in [("R1", "950", "1050"), ("R2", "500", "1050"), ("R3", "950", "2k")] {
      _ = team.add_position(kit, label, missing, ohms(low, high))
    }

    for value in ["499.999999", "500", "2k", "2000.000001"] {
      _ = team.add_part(value, resistor(value, "0%"), 3)
    }

    reply = team.buyer.get("/parts/{missing}/substitutes")
    expect joined(reply, "positions.items.0.substitutes.parts", "sku") == ""
    expect joined(reply, "positions.items.1.substitutes.parts", "sku") == "500"
    expect joined(reply, "positions.items.2.substitutes.parts", "sku") == "2k"
    expect joined(reply, "everywhere.parts", "sku") == ""
  })
}

test "a polarized capacitor is only offered where one is asked for, and a plain one anywhere" {
  with_server(() => {
    team = hire_team()
    kit = team.add_kit("Radio")
    missing = team.add_part("MISSING", capacitor(:capacitor, "1uF"), 0)
    _ = team.add_position(kit, "C1", missing, farads(:capacitor, "800n", "1u8"))
    _ = team.add_position(kit, "C2", missing, farads(:polarized_capacitor, "800n", "1u8"))

    _ = team.add_part("FILM", capacitor(:capacitor, "1000nF", "5%", "16V"), 10)
    _ = team.add_part("ELEC", capacitor(:polarized_capacitor, "1uF", "-20/+80%"), 20)
    _ = team.add_part("LOW", capacitor(:polarized_capacitor, "1uF", "-80/+20%"), 30)
    _ = team.add_part("WEAK", capacitor(:capacitor, "1uF", rating: "10V"), 30)

    // This is stored as the same numbers as MISSING.
    _ = team.add_part("OHMS", capacitor(:resistor, "1k", rating: "50W"), 30)

    reply = team.buyer.get("/parts/{missing}/substitutes")
    expect joined(reply, "positions.items.0.substitutes.parts", "sku") == "FILM"
    expect joined(reply, "positions.items.1.substitutes.parts", "sku") == "ELEC FILM"
    expect joined(reply, "everywhere.parts", "sku") == "FILM"
  })
}

test "a missing polarized capacitor can be replaced by either kind" {
  with_server(() => {
    team = hire_team()
    missing = team.add_part("MISSING", capacitor(:polarized_capacitor, "1uF"), 0)
    needs = farads(:polarized_capacitor, "800n", "1u8")
    _ = team.add_position(team.add_kit("Radio"), "C1", missing, needs)
    _ = team.add_part("FILM", capacitor(:capacitor, "1uF"), 1)
    _ = team.add_part("ELEC", capacitor(:polarized_capacitor, "1uF"), 1)
    expect joined(team.buyer.get("/parts/{missing}/substitutes"), "everywhere.parts", "sku")
      == "FILM ELEC"
  })
}

test "no part covers positions that have come to differ in kind or lead spacing" {
  with_server(() => {
    team = hire_team()
    (kit, missing) = (team.add_kit("Radio"), team.add_part("MISSING", resistor("1k"), 0))
    _ = team.add_position(kit, "R1", missing, ohms("900", "1k1"))
    _ = team.add_part("BEFORE", resistor("1k"), 5)

    (corrected, needs) = each(
      (
        WrittenSpec { ..resistor("1k"), lead_spacing: "0.5in" },
        WrittenRequirements { ..ohms("900", "1k1"), lead_spacing: "0.5in" },
      ),
      (
        WrittenSpec { ..capacitor(:capacitor, "1uF"), lead_spacing: "0.4in" },
        WrittenRequirements { ..farads(:capacitor, "900n", "1u1"), lead_spacing: "0.4in" },
      ),
    )
    team.correct(missing, corrected)
    _ = team.add_position(kit, "X1", missing, needs)
    _ = team.add_part("AFTER", corrected, 5)

    reply = team.buyer.get("/parts/{missing}/substitutes")
    expect joined(reply, "positions.items.0.substitutes.parts", "sku") == "BEFORE"
    expect joined(reply, "positions.items.1.substitutes.parts", "sku") == "AFTER"
    expect joined(reply, "everywhere.parts", "sku") == ""
  })
}

test "a search shows the ten parts with the most available, or as many as it's asked for" {
  with_server(() => {
    shop = set_up_workshop(positions_ask_for: :polarized_capacitor, stock_of_t: 0)
    for stock in 1..=11 { _ = shop.team.add_part("S{stock}", ceramic(), stock) }
    path = "/parts/{shop.u}/substitutes"
    (usual, all) = (shop.team.buyer.get(path), shop.team.buyer.get("{path}?show=100"))
    for (list, found) in [
      ("positions.items.0.substitutes", 12),
      ("positions.items.1.substitutes", 12),
      ("everywhere", 11),
    ] {
      expect usual.int_at("{list}.found") == found and all.int_at("{list}.parts.size") == found
      expect joined(usual, "{list}.parts", "stock") == "500 11 10 9 8 7 6 5 4 3"
    }

    for show in [0, 101] {
      expect bad_field(shop.team.buyer.get("{path}?show={show}")) == "show"
    }
  })
}

// ## Substitutes that run out

fn Workshop.search_for_s(self, query: Str = "") -> Reply {
  @team.buyer.get("/parts/{@s}/substitutes?{query}")
}

fn labels(search: Reply) -> Text { joined(search, "positions.items", "position.label") }
fn uses_of(search: Reply) -> Text { joined(search, "positions.items", "used_as") }

// Those for each position, and then those for everywhere.
fn offers(search: Reply) -> List<Text> {
  by_position = List.filled_by(search.int_at("positions.items.size"), at => {
    joined(search, "positions.items.{at}.substitutes.parts", "sku")
  })

  by_position + [joined(search, "everywhere.parts", "sku")]
}

test "a search finds cover for a substitute that has run out" {
  with_server(() => {
    shop = set_up_workshop(stock_of_t: 900)
    expect shop.team.engineer.delete("/positions/{shop.c9}").status() == 204
    shop.team.set_stock(shop.s, 0)
    search = shop.search_for_s("boxes=100")
    expect labels(search) == "C1 C2" and uses_of(search) == "substitute substitute"
    expect offers(search) == ["T", "T", "T"]

    larger = shop.search_for_s("boxes=500")
    expect offers(larger) == ["T", "T", ""] and larger.int_at("everywhere.found") == 0

    shop.team.set_stock(shop.u, 1000)
    expect offers(shop.search_for_s("boxes=100")) == ["U T", "U T", "U T"]
  })
}

test "a search doesn't count an approval that's withdrawn or canceled" {
  with_server(() => {
    shop = set_up_workshop(stock_of_t: 900)
    expect shop.team.engineer.delete("/positions/{shop.c9}").status() == 204
    eve = shop.team.engineer
    shop.withdraw_first(shop.c2)
    expect labels(shop.search_for_s()) == "C1"

    expect put_position(eve, shop.c1, 1, shop.u, needs(min_rating: "16V")).status() == 200
    expect labels(shop.search_for_s()) == ""

    _ = shop.team.approve(shop.c1, shop.s, 2)
    expect labels(shop.search_for_s()) == "C1"
  })
}

test "a search can be narrowed to one use of the part, and to one kit as well" {
  with_server(() => {
    shop = set_up_workshop(stock_of_t: 900)
    whole = shop.search_for_s("boxes=400")
    expect labels(whole) == "C1 C2 C9" and uses_of(whole) == "substitute substitute usual"
    expect whole.int_at("everywhere.found") == 0

    usual = shop.search_for_s("boxes=400&used_as=usual")
    expect labels(usual) == "C9" and offers(usual) == ["T", "T"]
    substitute = shop.search_for_s("boxes=400&used_as=substitute")
    expect labels(substitute) == "C1 C2" and offers(substitute) == ["T", "T", "T"]
    expect labels(shop.search_for_s("used_as=usual&kit_id={shop.timer}")) == ""

    for other in ["spare", "Usual", "usual,substitute", ""] {
      expect shop.search_for_s("used_as={other}").status() == 400
    }
  })
}
