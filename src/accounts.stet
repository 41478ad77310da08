// Managers add accounts, and hand out their tokens.
import error
import json { Json }
import sql { Row }
import server/auth
import server/db { Page, Tx }
import server/http { Created }
import server/owned
import server/row
import server/row_ids { Id }
import server/verbs { Verbs }
import ./access { Accounts, Employee, Login, Manager, Role, Turn }
import ./holders
import ./label { Label, PlainLabel }
import ./query

pub fn add_routes(edit router: http.Router<Login>) {
  router.read("GET /accounts", list_accounts)
  router.read("GET /haulers", list_haulers)

  // A hauler's name is compared with all the others, however many there are.
  router.with(http.Options { cpu: 10s }, group => { group.change("POST /accounts", add_account) })

  // A token is never stored, so a retry can't be sent the same one. It gets a new one.
  router.change("POST /accounts/:id/token", replace_token, key: :ignored)
  router.change("DELETE /accounts/:id/token", revoke_token)
}

data Account is Json, Row { id: Id<Accounts>, name: Text, role: Role }

fn list_accounts(
  manager: Manager,
  paging: owned.Wanted<100>,
  _query: query.Paged,
) -> Page<Account> {
  db.page<Account>(access.accounts(manager), "id", paging.page())
}

fn list_haulers(_: Employee, paging: owned.Wanted<100>, _query: query.Paged) -> Page<Account> {
  db.page<Account>(access.haulers(), "id", paging.page())
}

data NewAccount is Json { name: Label, role: Role }

// An operator picks a hauler by name, so each has to have one that can be told from the others.
data NewHauler is Json { name: PlainLabel, role: Role }

fn check_name_is_free(edit tx: Tx, turn: Turn, name: PlainLabel) {
  if holders.find_hauler(edit tx, turn, name) is not none {
    fail error.conflict("A hauler has that name.", code: "name_taken")
  }
}

fn add_account(
  manager: Manager,
  edit tx: Tx,
  as_hauler: http.Later<NewHauler>,  // The same body, which is only read this way for a hauler.
  new: NewAccount,
) -> Created<Account> {
  turn = access.take_turn(edit tx, manager.id)
  if new.role == :hauler { check_name_is_free(edit tx, turn, as_hauler.read().name) }
  Created(row.required(tx.execute_one<Account>("""
    insert into {turn.accounts(manager)} (name, role) values ({new.name}, {new.role})
    returning *
    """)))
}

fn check_token_is_stored(id: Int) {
  if id == access.admin_id {
    fail error.conflict("That account's token is the ADMIN_TOKEN setting.", code: "admin_token")
  }
}

// The account's last token stops working.
fn replace_token(manager: Manager, edit tx: Tx, id: Int) -> http.Response {
  check_token_is_stored(id)
  turn = access.take_turn(edit tx, manager.id)
  token = auth.new_token()
  tx.must_change("update {turn.accounts(manager)} set token_hash = {token.hash} where id = {id}")
  http.json_with_token(201, "token", token)
}

fn revoke_token(manager: Manager, edit tx: Tx, id: Int) {
  check_token_is_stored(id)
  turn = access.take_turn(edit tx, manager.id)
  tx.must_change("update {turn.accounts(manager)} set token_hash = null where id = {id}")
}
