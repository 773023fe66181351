// The admin adds accounts, and hands out their tokens.
import json { Json }
import sql { Row }
import server/auth
import server/db { Page, Tx }
import server/http { Staff }
import server/row
import server/verbs { Verbs }
import ./access { Role, User }
import ./names { Name }
import ./queries { Paging }

const list_route = "GET /accounts"
pub const query_records: List<queries.Taken> = [queries.taken<Paging>(list_route)]

pub fn add_routes(edit router: http.Router<User>) {
  router.change("POST /accounts", add_account)
  router.read(list_route, list_accounts)

  // A token is never stored, so a retry can't be sent the same one. It gets a new one.
  router.change("POST /accounts/:id/token", replace_token, key: :ignored)
  router.change("DELETE /accounts/:id/token", revoke_token)
}

data NewAccount is Json { name: Name, role: Role }
data Account is Json, Row { id: Int, name: Text, role: Role }

fn add_account(admin: Staff<User>, edit tx: Tx, new: NewAccount) -> http.Response {
  token = auth.new_token()
  account = row.required(tx.execute_one<Account>("""
    insert into {access.accounts(admin)} (name, role, token_hash)
    values ({new.name}, {new.role}, {token.hash}) returning *
    """))
  http.json(201, json.encode(account)).with_token("token", token)
}

fn list_accounts(admin: Staff<User>, paging: Paging) -> Page<Account> {
  db.page<Account>(access.accounts(admin), "id", paging.page())
}

fn replace_token(admin: Staff<User>, edit tx: Tx, id: Int) -> http.Response {
  token = auth.new_token()
  tx.must_change("update {access.accounts(admin)} set token_hash = {token.hash} where id = {id}")
  http.json_with_token(201, "token", token)
}

// The account stays, since approvals name it.
fn revoke_token(admin: Staff<User>, edit tx: Tx, id: Int) {
  tx.must_change("update {access.accounts(admin)} set token_hash = null where id = {id}")
}
