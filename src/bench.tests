// One position and one spare part that isn't yet approved, for tests that follow a single approval.
import ./scenes { Team, capacitor, farads, hire_team, ohms, resistor }
import ./written { WrittenRequirements, WrittenSpec }

pub data Bench { team: Team, position: Int, usual: Int, spare: Int }

pub fn set_up_bench() -> Bench {
  team = hire_team()
  usual = team.add_part("USUAL", resistor("1k"), 0)
  spare = team.add_part("SPARE", resistor("1k", "1%"), 100)
  position = team.add_position(team.add_kit("Blinky"), "R1", usual, ohms("900", "1k1"))
  Bench { team, position, usual, spare }
}

// The position takes either kind of capacitor, so a change of kind can leave both parts fitting.
pub fn set_up_capacitor_bench() -> Bench {
  team = hire_team()
  usual = team.add_part("USUAL", film(), 0)
  spare = team.add_part("SPARE", film(), 100)
  position = team.add_position(team.add_kit("Radio"), "C1", usual, either_capacitor())
  Bench { team, position, usual, spare }
}

pub fn film() -> WrittenSpec { capacitor(:capacitor, "1uF") }
pub fn either_capacitor() -> WrittenRequirements { farads(:polarized_capacitor, "800n", "1u2") }

pub fn Bench.statuses(self) -> Text { @team.approval_statuses(@position) }
