// An earlier run's list and slip are only used again while they're still true.
import keys { KeyChecks }
import server/scenarios
import ./access { Positions }
import ./kit_records { records }
import ./scenes {
  conflict, has_same_slip, post_repeat, post_run, put_packed, put_position, with_server,
}
import ./workshop { Workshop, ceramic, needs, set_up_workshop }

with scenarios
with Keys, KeyChecks = scenes.server_keys()

// ## Lists that have been spoiled since

fn Workshop.expect_outdated(self, run: Int) {
  before = ["/runs", "/parts"].map(path => @team.packer.get(path).body)
  expect conflict(post_repeat(@team.packer, run, 10)) == "list_outdated"
  expect ["/runs", "/parts"].map(path => @team.packer.get(path).body) == before
}

fn Workshop.expect_repeatable(self, run: Int) {
  earlier = @team.packer.get("/runs/{run}")
  again = post_repeat(@team.packer, run, earlier.int_at("boxes"))
  expect again.status() == 201 and has_same_slip(again, earlier)
  expect again.json_at("lines") == earlier.json_at("lines")
  expect put_packed(@team.packer, again.int_at("id"), 1).status() == 200
  expect @team.packer.get("/runs/{run}").body == earlier.body
}

// A later change stops an open run, but leaves no mark on one that has ended.
fn Workshop.open_or_packed_run(self, kit: Int) -> Int {
  put_packed(@team.packer, @team.start_run(kit, 10), each(0, 10)).int_at("id")
}

test "a substitute whose approval has ended isn't repeated until it's approved again" {
  with_server(() => {
    shop = set_up_workshop()
    (team, run) = (shop.team, shop.open_or_packed_run(shop.timer))
    match each(0..3) {
      0 => shop.withdraw_first(shop.c2)
      1 => expect put_position(team.engineer, shop.c2, 1, shop.u, needs("70nF")).status() == 200
      else => {
        for description in ["Y5V", ""] { team.correct(shop.s, ceramic(), description) }

        _ = team.approve(shop.c1, shop.s)
      }
    }

    shop.expect_outdated(run)
    _ = team.approve(shop.c2, shop.s, team.engineer.get("/positions/{shop.c2}").int_at("revision"))
    shop.expect_repeatable(run)
  })
}

test "a usual part that's been corrected in any way is only repeated once it's changed back" {
  with_server(() => {
    shop = set_up_workshop()
    run = shop.open_or_packed_run(shop.siren)
    for corrected in [
      ceramic("1uF"),
      ceramic("101nF"),
      ceramic("100.000001nF"),
      WrittenSpec { ..ceramic(), tolerance: "-10/+9.9999%" },
      WrittenSpec { ..ceramic(), rating: "63V" },
      WrittenSpec { ..ceramic(), lead_spacing: "5.08mm" },
    ] {
      shop.team.correct(shop.s, corrected)
      shop.expect_outdated(run)
    }

    shop.team.correct(shop.s, ceramic())
    shop.expect_repeatable(run)
  })
}

test "a run is only repeated while its kit has the same labels" {
  with_server(() => {
    shop = set_up_workshop()
    (team, run) = (shop.team, shop.open_or_packed_run(shop.siren))
    added = team.add_position(shop.siren, "C10", shop.s, needs())
    shop.expect_outdated(run)
    expect team.engineer.delete("/positions/{added}").status() == 204
    shop.expect_repeatable(run)

    expect team.engineer.delete("/positions/{shop.c9}").status() == 204
    shop.expect_outdated(run)
    _ = team.add_position(shop.siren, "C8", shop.s, needs())
    shop.expect_outdated(run)
  })
}

test "a position that's put back is only repeated if its label is in the same case" {
  with_server(() => {
    shop = set_up_workshop()
    (team, run) = (shop.team, shop.team.start_run(shop.siren, 10))
    expect team.engineer.delete("/positions/{shop.c9}").status() == 204
    lower_case = team.add_position(shop.siren, "c9", shop.s, needs())
    expect conflict(post_repeat(team.packer, run, 5)) == "list_outdated"

    expect team.engineer.delete("/positions/{lower_case}").status() == 204
    _ = team.add_position(shop.siren, "C9", shop.s, needs())
    expect post_repeat(team.packer, run, 5).status() == 201 and shop.figures(shop.s)[1] == 5
  })
}

test "a position that's put back is repeated once it's approved again, and can stop the repeat" {
  with_server(() => {
    shop = set_up_workshop()
    (team, run) = (shop.team, shop.open_or_packed_run(shop.timer))
    expect team.engineer.delete("/positions/{shop.c1}").status() == 204
    shop.expect_outdated(run)
    c1 = team.add_position(shop.timer, "C1", shop.u, needs())
    shop.expect_outdated(run)
    _ = team.approve(c1, shop.s)
    shop.expect_repeatable(run)

    shop.withdraw_first(c1)
    expect shop.state(2) == "stopped for approval_withdrawn"
  })
}

test "a run isn't repeated if a new usual part leaves its slip naming the wrong positions" {
  with_server(() => {
    shop = set_up_workshop()
    (team, eve) = (shop.team, shop.team.engineer)
    (timer, siren) = (shop.open_or_packed_run(shop.timer), shop.open_or_packed_run(shop.siren))

    // S may still go in both, but C9 would need a correction, and C1 wouldn't.
    expect put_position(eve, shop.c9, 1, shop.t, needs()).status() == 200
    _ = team.approve(shop.c9, shop.s, 2)
    shop.expect_outdated(siren)
    expect put_position(eve, shop.c1, 1, shop.s, needs()).status() == 200
    shop.expect_outdated(timer)

    expect put_position(eve, shop.c1, 2, shop.u, needs()).status() == 200
    _ = team.approve(shop.c1, shop.s, 3)
    shop.expect_repeatable(timer)
  })
}

// ## Wording that's no longer true

fn Workshop.correct_and_approve_s(self, corrected: WrittenSpec) {
  @team.correct(@s, corrected)
  for position in [@c1, @c2] { _ = @team.approve(position, @s) }
}

test "a slip isn't repeated if it's wrong about whether its part is polarized" {
  with_server(() => {
    shop = set_up_workshop(positions_ask_for: :polarized_capacitor)
    pat = shop.team.packer
    first = post_run(pat, shop.timer, 10)
    shop.correct_and_approve_s(WrittenSpec { ..ceramic(), kind: :polarized_capacitor })
    expect conflict(post_repeat(pat, 1, 5)) == "list_outdated"
    expect conflict(post_repeat(pat, 1, 251)) == "not_available"
    expect shop.listed("") == "1" and shop.figures(shop.s)[1] == 0

    second = post_run(pat, shop.timer, 5)
    expect second.status() == 201
    expect second.text_at("correction_slip").contains("This part is polarized.")

    shop.correct_and_approve_s(ceramic())
    expect conflict(post_repeat(pat, second.int_at("id"), 5)) == "list_outdated"
    again = post_repeat(pat, 1, 5)
    expect again.status() == 201 and has_same_slip(again, first)
    expect shop.figures(shop.s)[1] == 10
  })
}

test "a list is only repeated while its part has the spec and description that it shows" {
  with_server(() => {
    shop = set_up_workshop()
    pat = shop.team.packer
    expect put_packed(pat, shop.team.start_run(shop.siren, 10), 10).status() == 200
    for (corrected, description) in [
      (ceramic(), "blue"),
      (WrittenSpec { ..ceramic("110nF"), tolerance: "5%" }, ""),
    ] {
      shop.team.correct(shop.s, corrected, description)
      expect conflict(post_repeat(pat, 1, 5)) == "list_outdated"
    }

    shop.team.correct(shop.s, ceramic("0.1 µF"))
    expect post_repeat(pat, 1, 5).status() == 201
  })
}

test "a slip is only repeated while it names each position's usual part" {
  with_server(() => {
    shop = set_up_workshop()
    (team, pat) = (shop.team, shop.team.packer)
    expect put_packed(pat, team.start_run(shop.timer, 10), 10).status() == 200
    team.correct(shop.u, ceramic(), "disc")
    again = post_repeat(pat, 1, 5)
    expect again.status() == 201 and not again.contains("disc")

    expect put_position(team.engineer, shop.c1, 1, shop.t, needs()).status() == 200
    _ = team.approve(shop.c1, shop.s, 2)
    expect conflict(post_repeat(pat, 1, 5)) == "list_outdated"

    expect put_position(team.engineer, shop.c1, 2, shop.u, needs()).status() == 200
    _ = team.approve(shop.c1, shop.s, 3)
    expect post_repeat(pat, 1, 5).status() == 201
  })
}

// ## The checks, without a server

fn in_r7(part_id: Int) -> List<Placement> {
  [Placement { position_id: Id<Positions>(7), part_id: Id<Parts>(part_id) }]
}

test "an old list is only placed if it has just the kit's labels" {
  (kit, part) = (records(7, 2, :active), Id<Parts>(2))
  expect place_by_label(kit, Map.of_pairs([("R7", part)])) == in_r7(2)
  expect place_by_label(kit, Map.of_pairs([("R8", part)])) is none
  expect place_by_label(kit, Map.of_pairs([("R7", part), ("R8", part)])) is none
  expect place_by_label(kit, Map()) is none
}

// Whether a list with that part in R7, and a slip with these labels, may be used again.
fn is_usable(kit: KitRecords, part_id: Int, on_slip: [Text]) -> Bool {
  (usual, taken) = (kit.parts[0].facts(), kit.parts[part_id - 1].facts())
  line = LineView { part: taken, positions: ["R7"], per_box: 1, total: 1 }
  slip = on_slip.map(label => CorrectionView { position: label, use: taken, in_place_of: usual })
  place_again(kit, [line], slip) == in_r7(part_id)
}

test "an old slip is only allowed if its parts are, and it names just the substituted positions" {
  kit = records(7, 2, :active)
  expect is_usable(kit, 2, ["R7"]) and is_usable(kit, 1, [])
  expect not is_usable(kit, 2, [])
  expect not is_usable(kit, 2, ["R7", "R8"])
  expect not slip_names_the_substitutes(kit, ["R7", "R8"], in_r7(2))
  expect not is_usable(kit, 1, ["R7"])
  expect not kit.allows([])
  expect not is_usable(records(7, 2, :withdrawn), 2, ["R7"])
}
