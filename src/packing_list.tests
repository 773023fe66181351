import keys { KeyChecks }
import tasks
import server/scenarios { Reply, kill, start }
import ./scenes { Team, hire_team, joined, ohms, put_position, resistor, with_server }
import ./written { WrittenRequirements, WrittenSpec }

with scenarios
with Keys, KeyChecks = scenes.server_keys()

// The part in R1 and R2 has run out, and `spare` fits both. R3's part is in stock.
data Blinky { team: Team, kit: Int, missing: Int, spare: Int, r1: Int, r2: Int }

fn set_up_blinky() -> Blinky {
  team = hire_team()
  kit = team.add_kit("Blinky")
  missing = team.add_part("USUAL", resistor("1k"), 0)
  spare = team.add_part("SPARE", resistor("1020", "1%", "0.5W"), 200)
  r1 = team.add_position(kit, "R1", missing, ohms("900", "1k1"))
  r2 = team.add_position(kit, "R2", missing, ohms("950", "1050"))
  _ = team.add_position(kit, "R3", team.add_part("TEN-K", resistor("10k"), 500), ohms("9k", "11k"))
  Blinky { team, kit, missing, spare, r1, r2 }
}

fn Blinky.approve_both(self) {
  for position in [@r1, @r2] { _ = @team.approve(position, @spare) }
}

fn Blinky.list(self, boxes: Int = 100) -> Reply {
  @team.packer.get("/kits/{@kit}/packing-list?boxes={boxes}")
}

fn unfilled(reply: Reply) -> Text {
  expect reply.status() == 409 and reply.text_at("code") == "shortage"
  joined(reply, "unfilled", "position.label")
}

test "there's no list until an engineer has approved a substitute for each position" {
  with_server(() => {
    blinky = set_up_blinky()
    expect unfilled(blinky.list()) == "R1 R2"
    _ = blinky.team.approve(blinky.r1, blinky.spare)
    expect unfilled(blinky.list()) == "R2"
    _ = blinky.team.approve(blinky.r2, blinky.spare)

    kill()
    start([])
    list = blinky.list()
    expect joined(list, "lines", "part.sku") == "SPARE TEN-K"
    expect list.json_at("lines.0.positions") == `["R1","R2"]`
    expect list.int_at("lines.0.per_box") == 2 and list.int_at("lines.0.total") == 200
    expect joined(list, "corrections", "position") == "R1 R2"
    expect joined(list, "corrections", "use.sku") == "SPARE SPARE"
    expect joined(list, "corrections", "in_place_of.sku") == "USUAL USUAL"

    expect blinky.list(101).int_at("unfilled.size") == 1
    expect blinky.list(0).status() == 400
  })
}

test "the usual part comes back once it's in stock" {
  with_server(() => {
    blinky = set_up_blinky()
    blinky.approve_both()
    blinky.team.set_stock(blinky.missing, 200)
    expect joined(blinky.list(), "lines", "part.sku") == "USUAL TEN-K"
    expect blinky.list().int_at("corrections.size") == 0
  })
}

test "an approval that's canceled or withdrawn is no longer packed" {
  with_server(() => {
    blinky = set_up_blinky()
    eve = blinky.team.engineer
    approval = blinky.team.approve(blinky.r1, blinky.spare)
    _ = blinky.team.approve(blinky.r2, blinky.spare)
    expect put_position(eve, blinky.r2, 1, blinky.missing, ohms("900", "1k1")).status() == 200
    expect unfilled(blinky.list()) == "R2"
    expect eve.delete("/approvals/{approval}").status() == 204
    expect unfilled(blinky.list()) == "R1 R2"
  })
}

test "a usual part that turns out not to fit is no longer packed" {
  with_server(() => {
    blinky = set_up_blinky()
    blinky.team.set_stock(blinky.missing, 200)
    blinky.team.correct(blinky.missing, resistor("1k", "10%"))
    expect unfilled(blinky.list()) == "R2"
    expect blinky.list().json_at("unfilled.0.usual_part_fits") == "false"
  })
}

test "a removed position leaves the list, and another kit's never joins it" {
  with_server(() => {
    blinky = set_up_blinky()
    blinky.approve_both()
    _ = blinky.team.add_position(blinky.team.add_kit("Radio"), "R9", blinky.spare, ohms("1", "2k"))
    expect blinky.team.engineer.delete("/positions/{blinky.r1}").status() == 204
    expect blinky.list().json_at("lines.0.positions") == `["R2"]`
  })
}

test "a list that races a correction is from before it or after it" {
  with_server(() => {
    blinky = set_up_blinky()
    blinky.approve_both()
    before = blinky.list()
    packer = each(0, 1)
    replies = tasks.map_index(2, at => {
      if at == packer {
        blinky.list()
      } else {
        scenes.put_part_at_revision(blinky.team.buyer, blinky.spare, 1, resistor("1k"))
      }
    })

    expect replies[1 - packer].status() == 200 and unfilled(blinky.list()) == "R1 R2"
    expect replies[packer].body == before.body or replies[packer].body == blinky.list().body
  })
}

fn Blinky.print(self) -> Reply { @team.packer.get("/kits/{@kit}/packing-list.txt?boxes=100") }

test "the printed list comes with a slip that names just the substitutes" {
  with_server(() => {
    blinky = set_up_blinky()
    expect unfilled(blinky.print()) == "R1 R2"
    blinky.team.correct(blinky.spare, resistor("1020", "1%", "0.5W"), "blue")
    _ = blinky.team.approve(blinky.r2, blinky.spare)
    blinky.team.set_stock(blinky.missing, 150)

    list = """
      Packing list: Blinky, 100 boxes

      Per box  Total  SKU    Part                               Positions
            1    100  USUAL  1 kΩ ±5% 250 mW resistor           R1
            1    100  SPARE  1.02 kΩ ±1% 500 mW resistor, blue  R2
            1    100  TEN-K  10 kΩ ±5% 250 mW resistor          R3

      Put a correction slip in each box.

      """
    slip = """
      Correction slip: Blinky

      Some parts in this box differ from those in the instructions.

      R2
        Use:         1.02 kΩ ±1% 500 mW resistor, blue [SPARE]
        In place of: 1 kΩ ±5% 250 mW resistor [USUAL]

      """
    expect blinky.print().body == "{list}\u{c}\n{slip}"
    expect blinky.list().text_at("correction_slip") == slip

    blinky.team.set_stock(blinky.missing, 200)
    expect not blinky.print().contains("slip") and not blinky.list().contains("slip")
  })
}

test "the slip warns of a polarized substitute" {
  with_server(() => {
    team = hire_team()
    film = WrittenSpec {
      kind: :capacitor,
      value: "1uF",
      tolerance: "10%",
      rating: "63V",
      lead_spacing: "5mm",
    }

    electrolytic = WrittenSpec {
      ..copy film,
      kind: :polarized_capacitor,
      value: "1000n",
      tolerance: "+80/-20%",
    }

    needs = WrittenRequirements {
      kind: :polarized_capacitor,
      min_value: "800000pF",
      max_value: "1u8",
      min_rating: "16V",
      lead_spacing: "5mm",
    }

    kit = team.add_kit("Radio")
    position = team.add_position(kit, "C1", team.add_part("FILM", film, 0), needs)
    _ = team.approve(position, team.add_part("ELEC", electrolytic, 1))

    slip = team.packer.get("/kits/{kit}/packing-list?boxes=1").text_at("correction_slip")
    expect slip.contains("Use:         1 µF -20/+80% 63 V polarized capacitor [ELEC]")
    expect slip.contains("This part is polarized.")
  })
}

test "a kit with no positions has an empty list, and the largest run is counted exactly" {
  with_server(() => {
    team = hire_team()
    kit = team.add_kit("Blinky")
    path = "/kits/{kit}/packing-list?boxes="
    expect team.packer.get("{path}1").json_at("lines") == "[]"

    part = team.add_part("A", resistor("1k"), 1_000_000_000_000)
    for label in ["R1", "R2", "R3"] { _ = team.add_position(kit, label, part, ohms("900", "1k1")) }
    expect team.packer.get("{path}1000000000").int_at("lines.0.total") == 3_000_000_000
    expect team.packer.get("{path}1000000001").status() == 400
    expect team.buyer.put("/parts/{part}/stock", `{"stock":1000000000001}`).status() == 400
  })
}
