// Who is calling, and what they may change. A statement takes each table from one of these
// functions, so a handler can't write to a table unless it has the right kind of caller.
part reserving

import error
import json { Json }
import keys
import sql { Row }
import server/auth
import server/db { Tx }
import server/http { SignedIn, Staff }
import server/row_ids { Id }
import server/tables
import server/verbs
import ./runs { StopReason }

// ## Callers

// These are separate jobs, so no role includes another. The library knows each by its position.
pub type Role = packer | buyer | engineer
pub Role is Json
pub Role is Row

// The admin only manages accounts, and has none of their own.
pub const admin_rank: Int = Role.all.size

pub type User = admin | employee(Token)

// The token that a request came with.
pub type Token { account_id: Int, hash: [u8; 32] }

// The library keeps a caller's idempotency keys under this id.
fn User.id(self) -> Text {
  match self {
    :admin => "admin"
    :employee(token) => "{token.account_id}"
  }
}

data TokenOwner is Row { id: Int, role: Role }

// The admin's token is a setting. Every other is stored, as its hash.
pub fn sign_in(request: http.SignInRequest, admin_token: keys.Key) -> auth.SignIn<User> {
  proof = auth.verify_key("ADMIN_TOKEN", request.bearer(), admin_token) catch e {
    return auth.key_unavailable(e)
  }

  if proof is not none {
    return auth.by_proof_lookup_with_id(
      proof,
      _ => :found(User.admin, admin_rank),
      user => user.id(),
    )
  }

  auth.by_hash_with_id(request.bearer(), hash => find_employee(hash), user => user.id())
}

fn find_employee(hash: [u8; 32]) -> auth.LookupResult<User> {
  owner = Accounts.whole().find_by_token<TokenOwner>("token_hash", hash) else return :unknown
  :found(:employee(Token { account_id: owner.id, hash }), Int(owner.role))
}

// A token can be revoked while its request is still running. So a write looks it up again, and
// locks its account until the commit. The lock isn't shared, or a stream of overlapping writes
// could keep the admin waiting. Returns the account's id.
fn hold_token(edit tx: Tx, user: User) -> Int {
  :employee(token) = user else panic("the admin has no role that writes")
  tx.one<Int>("""
    select id from {Accounts.rows()}
    where id = {token.account_id} and token_hash = {token.hash} for no key update
    """)
    else fail error.new(401, code: "token_revoked")
}

pub check Buyer {}

pub Buyer is verbs.Caller<User> {
  checks = ["buyer"]

  fn admit(take by: SignedIn<User>, _given: (), edit tx: Tx) -> Buyer {
    if by.role != Int(Role.buyer) { fail error.forbidden("only a buyer may do that") }
    _ = hold_token(edit tx, by.id)
    Buyer {}
  }
}

pub check Engineer { pub readonly account_id: Int }

pub Engineer is verbs.Caller<User> {
  checks = ["engineer"]

  fn admit(take by: SignedIn<User>, _given: (), edit tx: Tx) -> Engineer {
    if by.role != Int(Role.engineer) { fail error.forbidden("only an engineer may do that") }
    Engineer { account_id: hold_token(edit tx, by.id) }
  }
}

pub check Packer { pub readonly account_id: Int }

pub Packer is verbs.Caller<User> {
  checks = ["packer"]

  fn admit(take by: SignedIn<User>, _given: (), edit tx: Tx) -> Packer {
    if by.role != Int(Role.packer) { fail error.forbidden("only a packer may do that") }
    Packer { account_id: hold_token(edit tx, by.id) }
  }
}

// ## Tables
// Everyone works for the one kit maker, so whoever is signed in may read all but the accounts.

pub type Accounts {}

Accounts is tables.Shared {
  name = "account"
  fixed = ["role"]
}

pub fn accounts(_: Staff<User>) -> sql.Writable<Accounts, sql.Everyone> { Accounts.rows() }

pub type Parts {}

Parts is tables.Shared {
  name = "part"
  fixed = ["sku"]
}

pub Parts is row_ids.Table {
  Key = Int
  fn column() -> row_ids.Column { Parts.whole().ids_in("id") }
}

pub fn parts() -> sql.Rows<Parts> { Parts.rows().read_only() }
pub fn Buyer.parts(self) -> sql.Writable<Parts, sql.Everyone> { Parts.rows() }

pub type Kits {}

Kits is tables.Shared { name = "kit" }

pub Kits is row_ids.Table {
  Key = Int
  fn column() -> row_ids.Column { Kits.whole().ids_in("id") }
}

pub fn kits() -> sql.Rows<Kits> { Kits.rows().read_only() }
pub fn Engineer.kits(self) -> sql.Writable<Kits, sql.Everyone> { Kits.rows() }

pub type Positions {}

Positions is tables.Shared {
  name = "kit_position"
  fixed = ["kit_id", "label"]
}

pub Positions is row_ids.Table {
  Key = Int
  fn column() -> row_ids.Column { Positions.whole().ids_in("id") }
}

pub fn positions() -> sql.Rows<Positions> { Positions.rows().read_only() }
pub fn Engineer.positions(self) -> sql.Writable<Positions, sql.Everyone> { Positions.rows() }

pub type Approvals {}

Approvals is tables.Shared {
  name = "approval"
  fixed = ["position_id", "revision", "part_id", "part_revision", "approved_by", "approved_at"]
}

pub fn approvals() -> sql.Rows<Approvals> { Approvals.rows().read_only() }
pub fn Engineer.approvals(self) -> sql.Writable<Approvals, sql.Everyone> { Approvals.rows() }

// This is all that a buyer can do to approvals.
pub fn Buyer.cancel_approvals_of(self, edit tx: Tx, part_id: Id<Parts>) {
  tx.execute("""
    update {Approvals.rows()} set status = 'canceled', ended_at = now()
    where part_id = {part_id} and status = 'active'
    """)
}

pub type Runs {}

Runs is tables.Shared {
  name = "run"
  fixed = ["kit_id", "boxes", "started_by", "started_at"]
}

pub Runs is row_ids.Table {
  Key = Int
  fn column() -> row_ids.Column { Runs.whole().ids_in("id") }
}

pub fn runs() -> sql.Rows<Runs> { Runs.rows().read_only() }
pub fn Packer.runs(self) -> sql.Writable<Runs, sql.Everyone> { Runs.rows() }

pub type RunPicks {}

RunPicks is tables.Shared { name = "run_pick" }

pub fn run_picks() -> sql.Rows<RunPicks> { RunPicks.rows().read_only() }
pub fn Packer.run_picks(self) -> sql.Writable<RunPicks, sql.Everyone> { RunPicks.rows() }

pub type RunLists {}

RunLists is tables.Shared { name = "run_list" }

pub fn run_lists() -> sql.Rows<RunLists> { RunLists.rows().read_only() }
pub fn Packer.run_lists(self) -> sql.Writable<RunLists, sql.Everyone> { RunLists.rows() }

// This is all that an engineer or a buyer can do to runs.
pub fn Engineer.stop_runs(self, edit tx: Tx, run_ids: [Id<Runs>], reason: StopReason) {
  stop(edit tx, run_ids, reason)
}

pub fn Buyer.stop_runs(self, edit tx: Tx, run_ids: [Id<Runs>], reason: StopReason) {
  stop(edit tx, run_ids, reason)
}

// Those that have already ended stay as they are.
fn stop(edit tx: Tx, run_ids: [Id<Runs>], reason: StopReason) {
  if run_ids.is_empty() { return }
  stopped = tx.execute_all<Id<Runs>>("""
    update {Runs.rows()} set status = 'stopped', stopped_because = {reason}, ended_at = now()
    where id = any({run_ids}) and status = 'open' returning id
    """)
  free(edit tx, stopped)
}
