import keys { KeyChecks }
import server/scenarios { anonymous }
import ./scenes { admin, hire, with_server, with_token }

with scenarios
with Keys, KeyChecks = scenes.server_keys()

test "only the admin adds accounts" {
  with_server(() => {
    body = `{"name":"Bo","role":"engineer"}`
    for role in Role.all {
      expect hire("Ann", role).post("/accounts", body).status() == 403
    }

    expect anonymous().post("/accounts", body).status() == 401
    expect with_token("guesser", "a token that nobody has").post("/accounts", body).status() == 401
    expect admin().post("/accounts", body).text_at("role") == "engineer"
    expect admin().post("/accounts", `{"name":"Bo","role":"admin"}`).status() == 400
  })
}

// A known caller who isn't the admin gets 403 from these routes, and a stranger gets 401.
test "a token stops working once it's replaced or revoked" {
  with_server(() => {
    ann = hire("Ann", :engineer)
    id = admin().get("/accounts").int_at("items.0.id")
    expect ann.post("/accounts/{id}/token", "").status() == 403
    expect ann.delete("/accounts/{id}/token").status() == 403

    renewed = with_token("Ann", admin().post("/accounts/{id}/token", "").text_at("token"))
    expect ann.get("/accounts").status() == 401 and renewed.get("/accounts").status() == 403

    expect admin().delete("/accounts/{id}/token").status() == 204
    expect renewed.get("/accounts").status() == 401
    expect admin().post("/accounts/99/token", "").status() == 404
  })
}

test "a token is shown once, and is never stored, logged or listed" {
  with_server(() => {
    since = scenarios.checkpoint()
    boss = admin().with_header("idempotency-key", "k")
    body = `{"name":"Annabel","role":"engineer"}`
    first = boss.post("/accounts", body).text_at("token")
    retry = boss.post("/accounts", body)
    second = admin().post("/accounts/1/token", "").text_at("token")
    expect with_token("Ann", second).post("/kits", `{"name":"Blinky"}`).status() == 201

    expect not since.places_reached("Annabel").is_empty()
    for token in [first, second] {
      expect since.places_reached(token).is_empty()
      expect not retry.contains(token) and not admin().get("/accounts").contains(token)
    }
  })
}
