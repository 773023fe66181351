// What an earlier build stored still works.
import keys { KeyChecks }
import sql
import server/db { Schema }
import server/scenarios { kill }
import server/test_db
import ./database
import ./main
import ./scenes { hire_team, put_packed }
import ./workshop { Workshop, ceramic }

with scenarios
with Keys, KeyChecks = scenes.server_keys()

// The workshop's rows, but for its approvals, as every build so far has stored them.
const parts_and_kits: Sql = """
  insert into account (name, role) values ('Ed', 'engineer');
  insert into part (sku, description, kind, value, ppm_below, ppm_above, rating, lead_spacing, stock)
  select sku, description, 'capacitor', 100000000, 100000, 100000, 50000000, 5000000, stock
  from (values ('U', '', 0), ('S', 'X7R', 500), ('T', 'X7R', 300)) given (sku, description, stock);
  insert into kit (name, name_key) values ('Timer', 'timer'), ('Siren', 'siren');
  insert into kit_position
    (kit_id, label, usual_part_id, kind, min_value, max_value, min_rating, lead_spacing)
  select kit, label, usual, 'capacitor', 80000000, 120000000, 25000000, 5000000
  from (values (1, 'C1', 1), (1, 'C2', 1), (2, 'C9', 2)) given (kit, label, usual)
  """

const approvals_without_part_revisions: Sql = """
  insert into approval (position_id, revision, part_id, approved_by) values (1, 1, 2, 1), (2, 1, 2, 1)
  """

const approvals: Sql = """
  insert into approval (position_id, revision, part_id, part_revision, approved_by)
  values (1, 1, 2, 1, 1), (2, 1, 2, 1, 1)
  """

// How many migrations each earlier build had.
const steps_before_part_revisions = 16
const steps_before_runs = 21

fn stored_workshop() -> Workshop {
  Workshop { team: hire_team(), u: 1, s: 2, t: 3, timer: 1, siren: 2, c1: 1, c2: 2, c9: 3 }
}

test "parts that were stored without a revision start at 1, and keep their approvals" {
  steps = database.Migrations.steps[..steps_before_part_revisions]
  test_db.run(main.main, steps, inserts: [parts_and_kits, approvals_without_part_revisions], () => {
    shop = stored_workshop()
    expect shop.revisions() == "1 1 1"
    expect shop.statuses() == ["active", "active"] and shop.packs_200_of_s()

    shop.team.correct(shop.s, ceramic(), "X7R")
    expect shop.statuses() == ["active", "active"]
    shop.team.correct(shop.s, ceramic(), "Y5V")
    expect shop.revisions() == "1 2 1" and shop.statuses() == ["canceled", "canceled"]
  })
}

test "data from before there were runs has nothing reserved, and a run outlasts a restart" {
  steps = database.Migrations.steps[..steps_before_runs]
  test_db.run(main.main, steps, inserts: [parts_and_kits, approvals], () => {
    shop = stored_workshop()
    expect shop.figures(shop.s) == [500, 0, 500]
    run = shop.team.start_run(shop.timer, 200)
    before = put_packed(shop.team.packer, run, 50)

    kill()
    scenarios.start([])
    expect shop.team.packer.get("/runs/{run}").body == before.body
    expect shop.figures(shop.s) == [400, 300, 100]
  })
}
