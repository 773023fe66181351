// Helpers for the tests that run the real server beside an empty database.
import json
import keys { FakeKeys }
import sql
import tasks
import server/db { Schema }
import server/scenarios { Reply, TestClient, as_user, set_peer, wait }
import server/test_db
import ./access { Role }
import ./database
import ./fit { Kind }
import ./main
import ./written { WrittenRequirements, WrittenSpec }

const admin_token: Str = "the admin's token for tests"

// The test database accepts any client, so its password is empty.
pub fn server_keys() -> FakeKeys {
  FakeKeys.with_keys([("DATABASE_URL", "".bytes), ("ADMIN_TOKEN", admin_token.bytes)])
}

pub fn with_server(scene: fn()) { test_db.run(main.main, database.Migrations.steps, scene) }

// These columns act as they would in a database that was created with a Turkish locale, where the
// lower case of I is ı.
const in_turkish: Sql = """
  alter table part alter sku type text collate "tr-x-icu";
  alter table kit alter name type text collate "tr-x-icu", alter name_key type text collate "tr-x-icu";
  alter table kit_position alter label type text collate "tr-x-icu"
  """

pub fn with_turkish_server(scene: fn()) {
  test_db.run(main.main, database.Migrations.steps, inserts: [in_turkish], scene)
}

pub fn database_accepts(statement: sql.Statement) -> Bool {
  with db.Pool = db.new_pool(), db.Db = test_db.of_scene() {
    _ = db.execute(statement) catch _ { return false }
  }

  true
}

pub fn with_token(name: Str, token: Str) -> TestClient {
  as_user(name).with_header("authorization", "Bearer {token}")
}

pub fn admin() -> TestClient { with_token("admin", admin_token) }

pub fn hire(name: Str, role: Role) -> TestClient {
  body = json.object().put("name", name).put("role", role).finish()
  with_token(name, admin().post("/accounts", body).text_at("token"))
}

pub data Team { engineer: TestClient, buyer: TestClient, packer: TestClient }

pub fn hire_team() -> Team {
  Team { engineer: hire("Eve", :engineer), buyer: hire("Bo", :buyer), packer: hire("Pat", :packer) }
}

// ## Making requests

pub fn resistor(value: Str, tolerance: Str = "5%", rating: Str = "0.25W") -> WrittenSpec {
  WrittenSpec { kind: :resistor, value, tolerance, rating, lead_spacing: "0.4in" }
}

pub fn capacitor(
  kind: Kind,
  value: Str,
  tolerance: Str = "10%",
  rating: Str = "50V",
) -> WrittenSpec {
  WrittenSpec { kind, value, tolerance, rating, lead_spacing: "0.2in" }
}

pub fn post_part(
  client: TestClient,
  sku: Str,
  part: WrittenSpec,
  stock: Int,
  description: Str = "",
) -> Reply {
  var body = json.object().put("sku", sku).put("spec", part).put("stock", stock)
  if not description.is_empty() { body = body.put("description", description) }
  client.post("/parts", body.finish())
}

pub fn Team.add_part(self, sku: Str, part: WrittenSpec, stock: Int, description: Str = "") -> Int {
  post_part(@buyer, sku, part, stock, description).int_at("id")
}

pub fn Team.set_stock(self, part: Int, stock: Int) {
  expect @buyer.put("/parts/{part}/stock", json.object().put("stock", stock).finish()).status()
    == 200
}

pub fn Team.add_kit(self, name: Str) -> Int {
  @engineer.post("/kits", json.object().put("name", name).finish()).int_at("id")
}

pub fn ohms(min_value: Str, max_value: Str, min_rating: Str = "0.25W") -> WrittenRequirements {
  WrittenRequirements { kind: :resistor, min_value, max_value, min_rating, lead_spacing: "10.16mm" }
}

pub fn farads(kind: Kind, min_value: Str, max_value: Str) -> WrittenRequirements {
  WrittenRequirements { kind, min_value, max_value, min_rating: "16V", lead_spacing: "5.08mm" }
}

pub fn post_position(
  client: TestClient,
  kit: Int,
  label: Str,
  part: Int,
  needs: WrittenRequirements,
) -> Reply {
  body = json.object().put("label", label).put("usual_part_id", part).put("requirements", needs)
  client.post("/kits/{kit}/positions", body.finish())
}

pub fn Team.add_position(self, kit: Int, label: Str, part: Int, needs: WrittenRequirements) -> Int {
  post_position(@engineer, kit, label, part, needs).int_at("id")
}

pub fn post_approval(
  client: TestClient,
  position: Int,
  part: Int,
  revision: Int = 1,
  part_revision: Int = 1,
) -> Reply {
  body = json.object().put("part_id", part).put("part_revision", part_revision)
  client.post("/positions/{position}/approvals", body.put("revision", revision).finish())
}

// The engineer reads the part, and approves it as it is.
pub fn Team.approve(self, position: Int, part: Int, revision: Int = 1) -> Int {
  part_revision = @engineer.get("/parts/{part}").int_at("revision")
  post_approval(@engineer, position, part, revision, part_revision).int_at("id")
}

// The oldest comes first.
pub fn Team.approval_statuses(self, position: Int) -> Text {
  joined(@packer.get("/positions/{position}/approvals"), "items", "status")
}

pub fn put_position(
  client: TestClient,
  id: Int,
  revision: Int,
  part: Int,
  needs: WrittenRequirements,
) -> Reply {
  body = json.object().put("revision", revision).put("usual_part_id", part)
  client.put("/positions/{id}", body.put("requirements", needs).finish())
}

pub fn put_part_at_revision(
  client: TestClient,
  id: Int,
  revision: Int,
  part: WrittenSpec,
  description: Str = "",
) -> Reply {
  body = json.object().put("revision", revision).put("description", description)
  client.put("/parts/{id}", body.put("spec", part).finish())
}

pub fn read_and_put_part(
  client: TestClient,
  id: Int,
  part: WrittenSpec,
  description: Str = "",
) -> Reply {
  put_part_at_revision(client, id, client.get("/parts/{id}").int_at("revision"), part, description)
}

// The buyer reads the part, and corrects it as it is.
pub fn Team.correct(self, id: Int, part: WrittenSpec, description: Str = "") {
  expect read_and_put_part(@buyer, id, part, description).status() == 200
}

pub fn post_run(client: TestClient, kit: Int, boxes: Int) -> Reply {
  client.post("/kits/{kit}/runs", json.object().put("boxes", boxes).finish())
}

pub fn Team.start_run(self, kit: Int, boxes: Int) -> Int {
  reply = post_run(@packer, kit, boxes)
  expect reply.status() == 201
  reply.int_at("id")
}

pub fn post_repeat(client: TestClient, run: Int, boxes: Int) -> Reply {
  client.post("/runs/{run}/repeat", json.object().put("boxes", boxes).finish())
}

pub fn put_packed(client: TestClient, run: Int, total: Int) -> Reply {
  client.put("/runs/{run}/packed", json.object().put("boxes", total).finish())
}

pub fn post_cancel(client: TestClient, run: Int) -> Reply { client.post("/runs/{run}/cancel", "") }

// Makes calls 0 and 1, and returns their results. The test runs with each of them first, and with
// each of `timings` head starts, which are `pace` apart. The database is only slow until the later
// call begins, so that can overtake the other at any statement that the head starts reach.
pub fn race<R: Owned>(call: fn(Int) -> R, pace: Duration = 400ms, timings: Int = 8) -> List<R> {
  (late, head_start) = (each(0, 1), 100ms + pace * each(0..timings))
  set_peer("sql", :slow(200ms))
  tasks.map_index(2, at => {
    if at == late {
      wait(head_start)
      set_peer("sql", :ok)
    }

    call(at)
  })
}

// ## Reading replies

// The code of a 409.
pub fn conflict(reply: Reply) -> Text {
  expect reply.status() == 409
  reply.text_at("code")
}

// The field of a 400.
pub fn bad_field(reply: Reply) -> Text {
  expect reply.status() == 400
  reply.text_at("field")
}

// That field of each item in a list, or the item itself if no field is given.
pub fn texts(reply: Reply, list: Str, field: Str = "") -> List<Text> {
  inside = if field.is_empty() { "" } else { ".{field}" }
  List.filled_by(reply.int_at("{list}.size"), at => reply.text_at("{list}.{at}{inside}"))
}

pub fn joined(reply: Reply, list: Str, field: Str) -> Text { texts(reply, list, field).join(" ") }

pub fn has_same_slip(run: Reply, earlier: Reply) -> Bool {
  ["corrections", "correction_slip"].all(field => run.json_at(field) == earlier.json_at(field))
}
