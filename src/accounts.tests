import keys { KeyChecks }
import tasks
import server/scenarios { Call, anonymous, wait }
import server/test_db
import ./scenes { admin, hire, hire_team, ohms, race, resistor, with_server, with_token }

with scenarios
with Keys, KeyChecks = scenes.server_keys()

test "only the admin adds accounts" {
  with_server(() => {
    body = `{"name":"Bo","role":"engineer"}`
    for role in Role.all {
      expect hire("Ann", role).post("/accounts", body).status() == 403
    }

    expect anonymous().post("/accounts", body).status() == 401
    expect with_token("guesser", "a token that nobody has").post("/accounts", body).status() == 401
    expect admin().post("/accounts", body).text_at("role") == "engineer"
    expect admin().post("/accounts", `{"name":"Bo","role":"admin"}`).status() == 400
  })
}

// A known caller who isn't the admin gets 403 from these routes, and a stranger gets 401.
test "a token stops working once it's replaced or revoked" {
  with_server(() => {
    ann = hire("Ann", :engineer)
    id = admin().get("/accounts").int_at("items.0.id")
    expect ann.post("/accounts/{id}/token", "").status() == 403
    expect ann.delete("/accounts/{id}/token").status() == 403

    renewed = with_token("Ann", admin().post("/accounts/{id}/token", "").text_at("token"))
    expect ann.get("/accounts").status() == 401 and renewed.get("/accounts").status() == 403

    expect admin().delete("/accounts/{id}/token").status() == 204
    expect renewed.get("/accounts").status() == 401
    expect admin().post("/accounts/99/token", "").status() == 404
  })
}

// Sends the second request a second after the first has begun, and returns both statuses.
fn overlap(first: Call, second: Call) -> List<Int> {
  tasks.map_index(2, at => {
    if at == 0 { return first.send().status() }
    wait(1s)
    second.send().status()
  })
}

test "an approval that's still arriving when its engineer's token is revoked isn't saved" {
  with_server(() => {
    team = hire_team()
    usual = team.add_part("USUAL", resistor("1k"), 0)
    spare = team.add_part("SPARE", resistor("1k"), 100)
    position = team.add_position(team.add_kit("Blinky"), "R1", usual, ohms("900", "1k1"))

    path = "/positions/{position}/approvals"
    body = json.object().put("part_id", spare).put("part_revision", 1).put("revision", 1).finish()
    approval = team.engineer.with_slow_body(2s).new_request("POST", path, body)
    expect overlap(approval, admin().new_request("DELETE", "/accounts/1/token", "")) == [401, 204]
    expect team.packer.get(path).int_at("items.size") == 0
  })
}

// A new employee begins the request, and loses their token before its body has arrived.
fn status_after_loss(role: Role, method: Str, path: Str, token_method: Str) -> Int {
  hired = admin().post("/accounts", json.object().put("name", "Ann").put("role", role).finish())
  ann = with_token("Ann", hired.text_at("token")).with_slow_body(2s)
  loss = admin().new_request(token_method, "/accounts/{hired.int_at("id")}/token", "")
  overlap(ann.new_request(method, path, `{"any":"body"}`), loss)[0]
}

// This finds the routes by itself. Those under /accounts are the admin's, whose token is a setting.
test "no route writes for a token that was replaced or revoked after the request began" {
  with_server(() => {
    token_method = each("POST", "DELETE")
    for (method, pattern) in scenarios.served_routes() {
      if method == "GET" or pattern.starts_with("/accounts") { continue }
      path = scenarios.fill_in_path(pattern, ["1"])[0]
      statuses = Role.all.map(role => status_after_loss(role, method, path, token_method))
      expect statuses.filter(status => status != 403) == [401]
    }
  })
}

test "a write that has begun is never saved after the admin is told that its token is gone" {
  with_server(() => {
    team = hire_team()
    (kit, part) = (team.add_kit("Blinky"), team.add_part("A", resistor("1k"), 5))
    token_method = each("POST", "DELETE")
    seen = race(pace: 200ms, timings: 10, at => {
      if at == 0 {
        reply = scenes.post_position(team.engineer, kit, "R1", part, ohms("900", "1k1"))
        expect reply.status() is 201 | 401
      } else {
        expect admin().call(token_method, "/accounts/1/token", "").status() is 201 | 204
      }

      test_db.rows("select label from kit_position")
    })

    expect seen[1] == test_db.rows("select label from kit_position")
  })
}

test "a token is shown once, and is never stored, logged or listed" {
  with_server(() => {
    since = scenarios.checkpoint()
    boss = admin().with_header("idempotency-key", "k")
    body = `{"name":"Annabel","role":"engineer"}`
    first = boss.post("/accounts", body).text_at("token")
    retry = boss.post("/accounts", body)
    second = admin().post("/accounts/1/token", "").text_at("token")
    expect with_token("Ann", second).post("/kits", `{"name":"Blinky"}`).status() == 201

    expect not since.places_reached("Annabel").is_empty()
    for token in [first, second] {
      expect since.places_reached(token).is_empty()
      expect not retry.contains(token) and not admin().get("/accounts").contains(token)
    }
  })
}
