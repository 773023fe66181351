// The database keeps its rules against a program that doesn't go through the routes.
import keys { KeyChecks }
import sql
import server/scenarios
import ./bench { Bench, set_up_bench, set_up_capacitor_bench }
import ./scenes { database_accepts, ohms, post_cancel, put_packed, resistor, with_server }
import ./workshop { set_up_workshop }

with scenarios
with Keys, KeyChecks = scenes.server_keys()

// ## Approvals

// A new approval is written for each try, so that only the rule about fitting can refuse it.
test "the database refuses to approve a part that doesn't fit" {
  with_server(() => {
    Bench { position, spare, .. } = set_up_bench()
    tries: List<(sql.Statement, Bool)> = [
      ("update part set ppm_below = 100001, ppm_above = 100000, revision = 2", false),
      ("update part set ppm_below = 100000, ppm_above = 100001, revision = 3", false),
      ("update part set ppm_above = 100000, rating = rating - 1, revision = 4", false),
      ("update part set rating = rating + 1, lead_spacing = lead_spacing + 1, revision = 5", false),
      ("update part set lead_spacing = lead_spacing - 1, kind = 'capacitor', revision = 6", false),
      ("update kit_position set kind = 'polarized_capacitor', revision = 2", true),
      ("update part set kind = 'polarized_capacitor', revision = 7", true),
      ("update kit_position set kind = 'capacitor', revision = 3", false),
      ("update part set kind = 'capacitor', revision = 8", true),
    ]
    for (change, fits) in tries {
      expect database_accepts("delete from approval") and database_accepts(change)
      expect database_accepts("""
          insert into approval (position_id, revision, part_id, part_revision, approved_by)
          select needs.id, needs.revision, part.id, part.revision, 1 from kit_position needs, part
          where needs.id = {position} and part.id = {spare}
          """)
        == fits
    }
  })
}

test "the database only takes an approval that names its part's current revision" {
  with_server(() => {
    Bench { position, spare, .. } = set_up_bench()
    expect not database_accepts("""
      insert into approval (position_id, revision, part_id, approved_by)
      values ({position}, 1, {spare}, 1)
      """)

    expect database_accepts("update part set description = 'blue', revision = 2")
    for seen in [1, 3, 2] {
      expect database_accepts("""
          insert into approval (position_id, revision, part_id, part_revision, approved_by)
          values ({position}, 1, {spare}, {seen}, 1)
          """)
        == (seen == 2)
    }

    expect not database_accepts("""
      with corrected as (update part set description = 'red', revision = 3)
      update approval set part_revision = 3
      """)
  })
}

test "the database refuses to revive an approval, or to move it" {
  with_server(() => {
    bench = set_up_bench()
    team = bench.team
    id = team.approve(bench.position, bench.spare)
    other = team.add_position(team.add_kit("Radio"), "R1", bench.usual, ohms("900", "1k1"))
    twin = team.add_part("TWIN", resistor("1k", "1%"), 100)
    expect not database_accepts("update approval set position_id = {other}")
    expect not database_accepts("update approval set part_id = {twin}")
    expect not database_accepts("update approval set approved_by = approved_by + 1")
    expect not database_accepts("""
      with revised as (update kit_position set min_value = 0, revision = 2)
      update approval set revision = 2
      """)

    expect team.engineer.delete("/approvals/{id}").status() == 204
    expect not database_accepts("update approval set status = 'active', ended_at = null")
  })
}

// ## Positions

test "the database refuses a change to a position that leaves an approval active" {
  with_server(() => {
    bench = set_up_bench()
    id = bench.team.approve(bench.position, bench.spare)
    expect not database_accepts("update kit_position set min_value = 0")
    expect not database_accepts("update kit_position set min_value = 0, revision = 2")
    expect bench.team.engineer.delete("/approvals/{id}").status() == 204
    expect database_accepts("update kit_position set min_value = 0, revision = 2")
  })
}

test "the database refuses to change any of a position's requirements within one revision" {
  with_server(() => {
    bench = set_up_capacitor_bench()
    changes: List<sql.Statement> = [
      "update kit_position set usual_part_id = {bench.spare}",
      "update kit_position set kind = 'capacitor'",
      "update kit_position set min_value = 0",
      "update kit_position set max_value = max_value + 1",
      "update kit_position set min_rating = 0",
      "update kit_position set lead_spacing = 0",
      "update kit_position set revision = 0",
    ]
    for change in changes { expect not database_accepts(change) }
  })
}

// ## Parts

test "the database refuses any correction of an approved part, even if it would still fit" {
  with_server(() => {
    bench = set_up_capacitor_bench()
    id = bench.team.approve(bench.position, bench.spare)
    changes: List<sql.Statement> = [
      "update part set kind = 'polarized_capacitor', revision = 2",
      "update part set value = value + 1, revision = 3",
      "update part set ppm_below = 0, revision = 4",
      "update part set ppm_above = 0, revision = 5",
      "update part set rating = rating + 1, revision = 6",
      "update part set lead_spacing = lead_spacing + 1, revision = 7",
      "update part set description = 'blue', revision = 8",
    ]
    for change in changes { expect not database_accepts(change) }
    expect database_accepts("update part set stock = 7")

    expect bench.team.engineer.delete("/approvals/{id}").status() == 204
    for change in changes { expect database_accepts(change) }
  })
}

test "the database refuses to change a part's description or spec within one revision" {
  with_server(() => {
    _ = set_up_capacitor_bench()
    changes: List<sql.Statement> = [
      "update part set description = ' '",
      "update part set kind = 'polarized_capacitor'",
      "update part set value = value + 1",
      "update part set ppm_below = 0",
      "update part set ppm_above = 0",
      "update part set rating = rating + 1",
      "update part set lead_spacing = lead_spacing + 1",
      "update part set revision = 0",
    ]
    for change in changes { expect not database_accepts(change) }
  })
}

// ## Runs

test "the database refuses a reserved count that isn't what the open runs need, or isn't in stock" {
  with_server(() => {
    shop = set_up_workshop()
    _ = shop.team.start_run(shop.timer, 100)
    changes: List<sql.Statement> = [
      "update part set reserved = 199 where sku = 'S'",
      "update part set reserved = 1 where sku = 'T'",
      "update part set stock = 199 where sku = 'S'",
      "update run set packed_boxes = 1",
      "update run set status = 'canceled', ended_at = now()",
      "with freed as (delete from reservation) update part set reserved = 0",
      "with less as (update reservation set pieces = 199) update part set reserved = 199 where sku = 'S'",
      """
        with moved as (update reservation set part_id = {shop.t})
        update part set reserved = case sku when 'T' then 200 else 0 end
        """,
    ]
    for change in changes { expect not database_accepts(change) }
    expect database_accepts("update part set stock = 200 where sku = 'S'")
  })
}

const reserve_one_more: Sql = """
  with more as (update part set reserved = reserved + 1 where sku = 'S'),
    held as (update reservation set pieces = pieces + 1)
  """

test "the database refuses to change a run's list, to unpack a box or to revive a run" {
  with_server(() => {
    shop = set_up_workshop()
    run = shop.team.start_run(shop.siren, 100)
    expect put_packed(shop.team.packer, run, 1).status() == 200
    while_open: List<sql.Statement> = [
      "update run set kit_id = {shop.timer}",
      "{reserve_one_more} update run set boxes = 101",
      "{reserve_one_more} update run set packed_boxes = 0",
    ]
    for change in while_open { expect not database_accepts(change) }

    expect post_cancel(shop.team.packer, run).status() == 200
    once_ended: List<sql.Statement> = [
      "update run set status = 'stopped', stopped_because = 'stock_short'",
      "update run_list set printout = ''",
      "delete from run_list",
      "update run_pick set part_id = {shop.t}",
      "delete from run_pick",
      """
        with more as (update part set reserved = 99 where sku = 'S'),
          held as (insert into reservation values ({run}, {shop.s}, 1, 99))
        update run set status = 'open', ended_at = null
        """,
    ]
    for change in once_ended { expect not database_accepts(change) }
  })
}
