import keys
import server/scenarios { anonymous }
import ./scenes { admin, hire, with_server, with_token }

with scenarios
with Keys, keys.KeyChecks = scenes.server_keys()

test "only the admin adds accounts" {
  with_server(() => {
    body = `{"name":"Bo","role":"engineer"}`
    for role in Role.all {
      expect hire("Ann", role).post("/accounts", body).status() == 403
    }

    expect anonymous().post("/accounts", body).status() == 401
    expect with_token("guesser", "a token that nobody has").post("/accounts", body).status() == 401
    expect admin().post("/accounts", body).text_at("role") == "engineer"
    expect admin().post("/accounts", `{"name":"Bo","role":"admin"}`).status() == 400
  })
}
