// Who is calling, and which rows they may reach. A statement takes each table from one of these
// functions.

import error
import json { Json }
import keys
import sql { Row }
import server/auth
import server/db { Tx }
import server/http { SignedIn, Staff }
import server/row
import server/row_ids { Id }
import server/tables
import server/verbs

// ## Callers

// In order of rank, since the library knows a role by its number. An operator weighs trucks, and a
// scaler measures the wood on the sampled ones.
pub type Role = hauler | scaler | operator | manager
pub Role is Json
pub Role is Row

// A caller's account, and the stored token that they came with. ADMIN_TOKEN isn't stored.
pub type Login { pub readonly account: Int, token_hash: List<u8>? }

pub type Manager = Staff<Login>
pub type Operator = verbs.HasRole<Login, 2>  // or a manager
pub type Employee = verbs.HasRole<Login, 1>  // anyone but a hauler

expect Int(Role.operator) == 2 and Int(Role.scaler) == 1

// A scaler or a manager. An operator sets a sample's weight, so they don't set its volume too.
pub check Scaler { pub id: Login, pub is_manager: Bool }

pub Scaler is verbs.Caller<Login> {
  checks = ["hauler", "operator"]
  fn admit(take by: SignedIn<Login>, _given: (), edit _tx: verbs.NoDatabase) -> Scaler {
    is_manager = has_role(by, :manager)
    if not (is_manager or has_role(by, :scaler)) { fail error.forbidden() }
    Scaler { id: by.id, is_manager }
  }
}

// A hauler, who sees their own pay, or a manager, who sees everyone's.
pub check Payee { only_hauler: Int? }

pub Payee is verbs.Caller<Login> {
  checks = ["scaler", "operator"]
  fn admit(take by: SignedIn<Login>, _given: (), edit _tx: verbs.NoDatabase) -> Payee {
    if has_role(by, :manager) { return Payee { only_hauler: none } }
    if not has_role(by, :hauler) { fail error.forbidden() }
    Payee { only_hauler: by.id.account }
  }
}

// The first migration adds this account, which is a manager.
pub const admin_id = 1

data TokenOwner is Row { id: Int, role: Role }

// The admin's token is a setting. Every other is stored, as its hash.
pub fn sign_in(request: http.SignInRequest, admin_token: keys.Key) -> auth.SignIn<Login> {
  proof = auth.verify_key("ADMIN_TOKEN", request.bearer(), admin_token) catch e {
    return auth.key_unavailable(e)
  }

  if proof is not none {
    return auth.by_proof_lookup_with_id(
      proof,
      _ => :found(Login { account: admin_id, token_hash: none }, Int(Role.manager)),
      library_id,
    )
  }

  auth.by_hash_with_id(request.bearer(), find_login, library_id)
}

fn find_login(take hash: [u8; 32]) -> auth.LookupResult<Login> {
  owner = Accounts.whole().find_by_token<TokenOwner>("token_hash", hash) else return :unknown
  :found(Login { account: owner.id, token_hash: copy hash[..] }, Int(owner.role))
}

// Idempotency keys go by this, so a retry is known even if it comes with the account's next token.
fn library_id(login: Login) -> Text { "{login.account}" }

pub fn has_role(user: SignedIn<Login>, role: Role) -> Bool { user.role == Int(role) }

// ## Accounts

pub type Accounts {}

Accounts is tables.OfMember {
  name = "account"
  member_column = "id"
}

pub Accounts is row_ids.Table {
  Key = Int
  fn column() -> row_ids.Column { Accounts.whole().ids_in("id") }
}

pub fn accounts(manager: Manager) -> sql.Rows<Accounts> {
  Accounts.whole().for_staff(manager).read_only()
}

pub fn Turn.accounts(self, manager: Manager) -> sql.Writable<Accounts, sql.Everyone> {
  Accounts.whole().for_staff(manager)
}

pub fn haulers() -> sql.Rows<Accounts> {
  Accounts.whole().shared().where("role = 'hauler'").read_only()
}

// ## Taking turns
// A table can only be written through a Turn. So across all copies of the server, what a handler
// reads after it has taken its turn stays true until it commits, and its caller's token stays good.

type Yard {}
Yard is tables.Shared { name = "yard" }

pub check Turn {}

// Waits for every other change to end. Call this before reading anything.
pub fn take_turn(edit tx: Tx, caller: Login) -> Turn {
  _ = row.required(tx.one<Int>("select id from {Yard.rows()} for update"))

  // One of those may have revoked or replaced the token since it signed in.
  if caller.token_hash is some(hash) {
    owner = tx.one<Int>("select id from {Accounts.whole().shared()} where token_hash = {hash}")
    if owner != caller.account {
      fail error.new(401, "That token has ended.", code: "token_ended")
    }
  }

  Turn {}
}

// ## Seasons and their groups

pub type Seasons {}
Seasons is tables.Shared { name = "season" }

pub Seasons is row_ids.Table {
  Key = Int
  fn column() -> row_ids.Column { Seasons.whole().ids_in("id") }
}

pub fn seasons() -> sql.Rows<Seasons> { Seasons.rows().read_only() }
pub fn Turn.seasons(self) -> sql.Writable<Seasons, sql.Everyone> { Seasons.rows() }

pub type Groups {}
Groups is tables.Shared { name = "wood_group" }

pub Groups is row_ids.Table {
  Key = Int
  fn column() -> row_ids.Column { Groups.whole().ids_in("id") }
}

pub fn groups() -> sql.Rows<Groups> { Groups.rows().read_only() }
pub fn Turn.groups(self) -> sql.Writable<Groups, sql.Everyone> { Groups.rows() }

// ## The yard

pub type Piles {}
Piles is tables.Shared { name = "pile" }

pub Piles is row_ids.Table {
  Key = Int
  fn column() -> row_ids.Column { Piles.whole().ids_in("id") }
}

pub fn piles() -> sql.Rows<Piles> { Piles.rows().read_only() }
pub fn Turn.piles(self) -> sql.Writable<Piles, sql.Everyone> { Piles.rows() }

pub type Loads {}
Loads is tables.Shared { name = "load" }

pub Loads is row_ids.Table {
  Key = Int
  fn column() -> row_ids.Column { Loads.whole().ids_in("id") }
}

pub fn loads_seen_by(user: SignedIn<Login>) -> sql.Rows<Loads> {
  rows = Loads.rows().read_only()
  if has_role(user, :hauler) { rows.where("hauler_id = {user.id.account}") } else { rows }
}

// All haulers' loads that are weighed and not void. Ratios, stock and pay are added up from these.
pub fn counted_loads() -> sql.Rows<Loads> {
  Loads.rows().where("net_kg is not null and voided_at is null").read_only()
}

pub fn Turn.loads(self) -> sql.Writable<Loads, sql.Everyone> { Loads.rows() }

pub type Withdrawals {}
Withdrawals is tables.Shared { name = "withdrawal" }

pub fn withdrawals() -> sql.Rows<Withdrawals> { Withdrawals.rows().read_only() }
pub fn Turn.withdrawals(self) -> sql.Writable<Withdrawals, sql.Everyone> { Withdrawals.rows() }

pub type Corrections {}
Corrections is tables.Shared { name = "correction" }

pub fn corrections() -> sql.Rows<Corrections> { Corrections.rows().read_only() }
pub fn Turn.corrections(self) -> sql.Writable<Corrections, sql.Everyone> { Corrections.rows() }

// ## Pay

pub type Statements {}
Statements is tables.Shared { name = "statement" }

pub fn Payee.haulers(self) -> sql.Rows<Accounts> {
  if @only_hauler is some(id) { haulers().where("id = {id}") } else { haulers() }
}

pub fn Payee.loads(self) -> sql.Rows<Loads> {
  rows = Loads.rows().read_only()
  if @only_hauler is some(id) { rows.where("hauler_id = {id}") } else { rows }
}

pub fn Payee.statements(self) -> sql.Rows<Statements> {
  if @only_hauler is some(id) {
    all_statements().where("hauler_id = {id}")
  } else {
    all_statements()
  }
}

pub fn all_statements() -> sql.Rows<Statements> { Statements.rows().read_only() }
pub fn Turn.statements(self) -> sql.Writable<Statements, sql.Everyone> { Statements.rows() }

pub type Lines {}
Lines is tables.Shared { name = "statement_line" }

pub fn statement_lines() -> sql.Rows<Lines> { Lines.rows().read_only() }
pub fn Turn.statement_lines(self) -> sql.Writable<Lines, sql.Everyone> { Lines.rows() }
