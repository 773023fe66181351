// What an earlier build stored still works.
import json
import keys { KeyChecks }
import sql
import server/db { Schema }
import server/scenarios { kill }
import server/test_db
import ./database
import ./main
import ./scenes { admin, hire_team, post_cancel, post_repeat, post_run, put_packed, with_token }
import ./workshop { Workshop, ceramic }

with scenarios
with Keys, KeyChecks = scenes.server_keys()

// The workshop's rows, but for its approvals, as every build so far has stored them.
const parts_and_kits: Sql = """
  insert into account (name, role) values ('Ed', 'engineer');
  insert into part (sku, description, kind, value, ppm_below, ppm_above, rating, lead_spacing, stock)
  select sku, '', 'capacitor', 100000000, 100000, 100000, 50000000, 5000000, stock
  from (values ('U', 0), ('S', 500), ('T', 300)) given (sku, stock);
  insert into kit (name, name_key) values ('Timer', 'timer'), ('Siren', 'siren');
  insert into kit_position
    (kit_id, label, usual_part_id, kind, min_value, max_value, min_rating, lead_spacing)
  select kit, label, usual, 'capacitor', 80000000, 120000000, 25000000, 5000000
  from (values (1, 'C1', 1), (1, 'C2', 1), (2, 'C9', 2)) given (kit, label, usual)
  """

const approvals_without_part_revisions: Sql = """
  update part set description = 'X7R' where sku <> 'U';
  insert into approval (position_id, revision, part_id, approved_by) values (1, 1, 2, 1), (2, 1, 2, 1)
  """

const approvals: Sql = """
  insert into approval (position_id, revision, part_id, part_revision, approved_by)
  values (1, 1, 2, 1, 1), (2, 1, 2, 1, 1)
  """

// How many migrations each earlier build had.
const steps_before_part_revisions = 16
const steps_before_runs = 21
const steps_before_the_split = 31

fn stored_workshop() -> Workshop {
  Workshop { team: hire_team(), u: 1, s: 2, t: 3, timer: 1, siren: 2, c1: 1, c2: 2, c9: 3 }
}

test "parts that were stored without a revision start at 1, and keep their approvals" {
  steps = database.Migrations.steps[..steps_before_part_revisions]
  test_db.run(main.main, steps, inserts: [parts_and_kits, approvals_without_part_revisions], () => {
    shop = stored_workshop()
    expect shop.revisions() == "1 1 1"
    expect shop.statuses() == ["active", "active"] and shop.packs_200_of_s()

    shop.team.correct(shop.s, ceramic(), "X7R")
    expect shop.statuses() == ["active", "active"]
    shop.team.correct(shop.s, ceramic(), "Y5V")
    expect shop.revisions() == "1 2 1" and shop.statuses() == ["canceled", "canceled"]
  })
}

test "data from before there were runs has nothing reserved, and a run outlasts a restart" {
  steps = database.Migrations.steps[..steps_before_runs]
  test_db.run(main.main, steps, inserts: [parts_and_kits, approvals], () => {
    shop = stored_workshop()
    expect shop.figures(shop.s) == [500, 0, 500]
    run = shop.team.start_run(shop.timer, 200)
    before = put_packed(shop.team.packer, run, 50)

    kill()
    scenarios.start([])
    expect shop.team.packer.get("/runs/{run}").body == before.body
    expect shop.figures(shop.s) == [400, 300, 100]
  })
}

// ## Runs and their keys
// The build before src/runs.stet was split wrote these rows, though its keys expired in a day. Pia
// started a run of Timer for 100 boxes, reported it at 10, repeated it for 20, and canceled it.

const runs: Sql = """
  insert into account (name, role) values ('Al', 'buyer'), ('Pia', 'packer');
  with started as (
      insert into run (kit_id, boxes, packed_boxes, status, started_by, started_at, ended_at)
      values (1, 100, 10, 'canceled', 3, '2027-01-07 09:07:37.458948Z', '2027-01-07 09:07:37.486187Z'),
        (1, 20, 0, 'open', 3, '2027-01-07 09:07:37.480177Z', null)),
    picked as (insert into run_pick values (1, 1, 2), (1, 2, 2), (2, 1, 2), (2, 2, 2)),
    held as (insert into reservation values (2, 2, 2, 40))
  update part set stock = 480, reserved = 40 where sku = 'S'
  """

// The library hashes each key and its request, and encrypts the run that it keeps.
const idempotency_keys: Sql = """
  insert into acted_once (who, key, sum, status, rank, outcome, response, until_ms)
  select '3', repeat(chr(10), 2) || key, decode(sum, 'hex'), 200, 0, 'saved', decode(kept, 'hex'), 9999999999999
  from (values
    ('5d18f34a1bfad47ebf2016e791fd970f2da9de0b1080760e1738e562e2c939d2',
      'b0ee901ee8242a815304ecd68148691fe88cebc203348e475c8e7135b695381c', '
      6b65707431a75deae22b4b39b27e7a48e361674f7de03cc980142f1b41a21a94495f46c9f4995a160525e109
      0c528dedf091ee34c7a82aad2a770bddff86590e31e7732403a5e36ed9146a13c6d7760c54a61ba8b96e9b8e
      86707591a60f344f395c3418d2bfe2c8980eac4c6d32229345d6e7d6d16916711665fa9540251d332bc5239e
      8c3c600e0ae8b3d41ccfa34ffacbba981cd263f08e2e908bc8a3601e9fe19c0b7cb146782d'),
    ('efb550682772df20edd66f3ea0ea31a51dc47e8b4562d38fd19963f179c67f61',
      '05893e1b9a68c804d459ae8b3b275a9e8bd8f59bc84479f585bb257a7eef9e78', '
      6b65707431f8d11a7e1257bf5efecb314ea5bc01328d0836cc7fbf5ad008e1d50ea1b4c719c2d61fe07c7b10
      c31a8c11529973536536298730a98381dbd2dfb78019b78fee7c0d408b3f7dce8f3d43165b86982263c1f73b
      603be87d56f6b8a4551d4cfdbf37366c55156731a4a868b9459940d8d7300a6d6e9ba34656aed68aa39538c5
      806d399a21ba366b8b8c687579c4581346ec06c98ff8975ca2a35876a27590005832c15dee4d'),
    ('c2e5a93d2afe3ebc924188195d716da7f08d85ad2d20f4d9aa32f4ab5ec14ae5',
      '60e130fb1b83df668d9f2841895e1d1610461702da1b4c6ce297f97f0ce95c69', '
      6b65707431a2eef1771f7003421101d129c2b9500b9b5d034a6385d6493c18f7c3dae3b746d7f9d4743ac40d
      956a13e79bf793b99e93ed7ad5f70ee85cc18b40151887550e898c0ca43c8b61714a627eec784c5d64bdcbef
      352cc30daf43debcf9c53e9ada6c8f3075690ca33381744f5ab1975c33296e444925ebe5417c7ef36235b516
      cd72cff2ebebbae08e7709ea12d61577943590fe7c70759e3d4315ccfaac8773e3e2f354'),
    ('4b35f7d387514e43b354060e9ea4b5b8b393353f9eccfbcd3e6d979a60091fde',
      '10ac4dd05ddef14760a9c564e65d05ec5d939793d21eab62fa2bdf19ca38d970', '
      6b657074311482b6d52d53eb6da0e2fcd828777511cd72af43cd227de66d0ed52a36028987f73efc1f2015ff
      a8640352441fde0e4c416fd7ca57be762c2240120206f39f6ca1ab6dbbce4184234e8b1332f4392d0bd1196c
      9aa36a17cb146dbf730ac5081c25392591a7c2fa0ae17791bfdc0877afe74d5a808b30af03b68e684d0e302a
      7c23b64cb8fcdf5723c05ca28aef31cbbac3a866e91bb6ce7e133a4efc8fd9336feed50059109c8538082dd0
      28c6bc53eeb8a64ae88bec532cc7c6fc883eb9a77297ecd0e50b009d2be57fb83025b012bdb698')
  ) given (key, sum, kept)
  """

fn stored_part(id: Int, sku: Str) -> Text {
  written =
    `{"kind":"capacitor","value":"100 nF","tolerance":"±10%","rating":"50 V","lead_spacing":"5 mm"}`
  "\{\"id\":{id},\"sku\":\"{sku}\",\"description\":\"\",\"spec\":{written},\"revision\":1}"
}

fn stored_lines(boxes: Int) -> Text {
  "[\{\"part\":{stored_part(2, "S")},\"positions\":[\"C1\",\"C2\"],\"per_box\":2,\"total\":{2 * boxes}}]"
}

fn stored_corrections() -> Text {
  (s, u) = (stored_part(2, "S"), stored_part(1, "U"))
  entries = ["C1", "C2"].map(label => "\{\"position\":\"{label}\",\"use\":{s},\"in_place_of\":{u}}")
  "[{entries.join(",")}]"
}

const stored_slip: Str = """
  Correction slip: Timer

  Some parts in this box differ from those in the instructions.

  C1
    Use:         100 nF ±10% 50 V capacitor [S]
    In place of: 100 nF ±10% 50 V capacitor [U]

  C2
    Use:         100 nF ±10% 50 V capacitor [S]
    In place of: 100 nF ±10% 50 V capacitor [U]

  """

fn stored_printout(boxes: Int) -> Text {
  """
    Packing list: Timer, {boxes} boxes

    Per box  Total  SKU  Part                        Positions
          2    {"{2 * boxes}".pad_start(3)}  S    100 nF ±10% 50 V capacitor  C1 C2

    Put a correction slip in each box.
    \u{c}
    {stored_slip}
    """
}

fn list_rows(run: Int, boxes: Int) -> Sql {
  """
    insert into run_list (run_id, lines, corrections, correction_slip, printout)
    values ({run}, {stored_lines(boxes)}, {stored_corrections()}, {stored_slip}, {stored_printout(boxes)})
    """
}

// What that build replied.
fn first_reply(run: Int, boxes: Int, packed: Int, status: Str) -> Text {
  started_at = if run == 1 { "2027-01-07T09:07:37.458948Z" } else { "2027-01-07T09:07:37.480177Z" }
  ended_at = if status == "open" { "null" } else { `"2027-01-07T09:07:37.486187Z"` }
  [
    "\{\"id\":{run},\"kit\":\{\"id\":1,\"name\":\"Timer\"},\"boxes\":{boxes}",
    "\"packed_boxes\":{packed},\"status\":\"{status}\",\"stopped_because\":null,\"started_by\":3",
    "\"started_at\":\"{started_at}\",\"ended_at\":{ended_at},\"lines\":{stored_lines(boxes)}",
    "\"corrections\":{stored_corrections()},\"correction_slip\":{json.quote(stored_slip)}}",
  ].join(",")
}

test "an earlier build's runs can be retried under their keys, repeated and packed" {
  stored = [parts_and_kits, approvals, runs, list_rows(1, 100), list_rows(2, 20), idempotency_keys]
  test_db.run(
    main.main,
    database.Migrations.steps[..steps_before_the_split],
    inserts: stored,
    () => {
      shop = stored_workshop()
      pia = with_token("Pia", admin().post("/accounts/3/token", "").text_at("token"))
      keyed =
        ["start", "report", "repeat", "cancel"].map(key => pia.with_header("idempotency-key", key))
      for (retry, status, first) in [
        (post_run(keyed[0], shop.timer, 100), 201, first_reply(1, 100, 0, "open")),
        (put_packed(keyed[1], 1, 10), 200, first_reply(1, 100, 10, "open")),
        (post_repeat(keyed[2], 1, 20), 201, first_reply(2, 20, 0, "open")),
        (post_cancel(keyed[3], 1), 200, first_reply(1, 100, 10, "canceled")),
      ] {
        expect retry.status() == status and retry.body == first
      }

      expect shop.listed("") == "1 2" and shop.figures(shop.s) == [480, 40, 440]
      expect pia.get("/runs/1/packing-list.txt").body
        == "Run 1: canceled, 10 of 100 boxes packed\n\n{stored_printout(100)}"
      expect pia.get("/runs/2/packing-list.txt").body
        == "Run 2: open, 0 of 20 boxes packed\n\n{stored_printout(20)}"

      expect post_repeat(pia, 1, 5).status() == 201
      expect put_packed(pia, 2, 20).text_at("status") == "packed"
      expect shop.figures(shop.s) == [440, 10, 430]
    },
  )
}
