import keys { KeyChecks }
import tasks
import server/scenarios
import server/test_db
import ./scenes { Team, hire_team, ohms, post_approval, resistor, with_server }

with scenarios
with Keys, KeyChecks = scenes.server_keys()

data Bench { team: Team, position: Int, usual: Int, spare: Int }

fn set_up_bench() -> Bench {
  team = hire_team()
  usual = team.add_part("USUAL", resistor("1k"), 0)
  spare = team.add_part("SPARE", resistor("1k", "1%"), 100)
  position = team.add_position(team.add_kit("Blinky"), "R1", usual, ohms("900", "1k1"))
  Bench { team, position, usual, spare }
}

fn Bench.statuses(self) -> Text {
  reply = @team.packer.get("/positions/{@position}/approvals")
  List.filled_by(reply.int_at("items.size"), at => reply.text_at("items.{at}.status")).join(" ")
}

fn database_accepts(statement: sql.Statement) -> Bool {
  with db.Pool = db.new_pool(), db.Db = test_db.of_scene() {
    _ = db.execute(statement) catch _ { return false }
  }

  true
}

test "only an engineer approves a substitute, or withdraws the approval" {
  with_server(() => {
    bench = set_up_bench()
    id = bench.team.approve(bench.position, bench.spare)
    for other in [bench.team.buyer, bench.team.packer, scenes.admin()] {
      expect post_approval(other, bench.position, bench.spare).status() == 403
      expect other.delete("/approvals/{id}").status() == 403
    }

    expect bench.team.engineer.delete("/approvals/{id}").status() == 204
    expect bench.team.engineer.delete("/approvals/{id}").status() == 404
    _ = bench.team.approve(bench.position, bench.spare)
    expect bench.statuses() == "withdrawn active"
  })
}

test "a part that doesn't fit can't be approved, and nor can the usual one" {
  with_server(() => {
    Bench { team, position, usual, spare } = set_up_bench()
    sloppy = team.add_part("SLOPPY", resistor("1050", "5%"), 100)
    expect post_approval(team.engineer, position, sloppy).text_at("error")
      == "the part doesn't fit: its tolerance range goes above the allowed range"
    expect post_approval(team.engineer, position, usual).text_at("code") == "usual_part"
    expect post_approval(team.engineer, position, spare, 2).text_at("code") == "stale_revision"
  })
}

test "when two engineers approve the same part at once, it's approved once" {
  with_server(() => {
    bench = set_up_bench()
    engineers = [bench.team.engineer, scenes.hire("Ed", :engineer)]
    statuses =
      tasks.map_index(2, at => post_approval(engineers[at], bench.position, bench.spare).status())
    expect statuses.sorted() == [201, 409] and bench.statuses() == "active"
  })
}

test "a retry gets the first approval, even if a reply is lost" {
  with_server(() => {
    bench = set_up_bench()
    eve = bench.team.engineer.with_header("idempotency-key", "k")
    _ = simulate(only: [:lost_reply], () => post_approval(eve, bench.position, bench.spare))
    expect post_approval(eve, bench.position, bench.spare).status() == 201
    expect bench.statuses() == "active"
  })
}

test "the database refuses to leave an approved part unfit, or to revive an approval" {
  with_server(() => {
    bench = set_up_bench()
    id = bench.team.approve(bench.position, bench.spare)
    expect database_accepts("update part set ppm_below = 100000, ppm_above = 100000")
    expect not database_accepts("update part set ppm_below = 100001")
    expect not database_accepts("update part set ppm_above = 100001")
    expect not database_accepts("update part set rating = rating - 1")
    expect not database_accepts("update part set lead_spacing = lead_spacing + 1")
    expect not database_accepts("update part set kind = 'capacitor'")

    expect bench.team.engineer.delete("/approvals/{id}").status() == 204
    expect not database_accepts("update approval set status = 'active', ended_at = null")
  })
}
