// Mending mistakes. A correction can move haulers' pay, so each is logged with who made it and why.
import error
import json { Json }
import sql { Row }
import server/db { Page, Tx }
import server/http { SignedIn }
import server/owned
import server/row
import server/verbs { Verbs }
import ./access { Login, Manager, Operator, Turn }
import ./conversion { CubicMetres }
import ./loads { Changes, Load }
import ./query
import ./samples { Measured }
import ./stock

pub fn add_routes(edit router: http.Router<Login>) {
  router.query("GET /loads/:id/corrections", list_corrections)
  router.change("POST /loads/:id/void", void_load)
  router.change("POST /loads/:id/waive", waive_sample)
  router.change("POST /loads/:id/remeasure", remeasure)
}

pub type Action = void | waive | remeasure | confirm_tare
pub Action is Json
pub Action is Row

pub type Reason = Text
  where not it.is_blank() and it.char_count() <= 1000, "must be 1 to 1000 characters"

data Correction is Json, Row {
  id: Int,
  action: Action,
  reason: Text,
  m3_before: CubicMetres?,
  made_at: Moment,
  made_by: Int,
}

fn list_corrections(
  user: SignedIn<Login>,
  edit tx: Tx,
  id: Int,
  paging: owned.Wanted<100>,
  _query: query.Paged,
) -> Page<Correction> {
  _ = error.found(tx.find<Load>(access.loads_seen_by(user), id))
  tx.page<Correction>(access.corrections().where("load_id = {id}"), "id", paging.page())
}

pub fn log(edit tx: Tx, turn: Turn, by: SignedIn<Login>, load: Load, action: Action, reason: Str) {
  tx.execute("""
    insert into {turn.corrections()} (load_id, action, reason, m3_before, made_by)
    values ({load.id}, {action}, {reason}, {load.measured_m3}, {by.id.account})
    """)
}

// Logs a correction and makes it.
fn correct(
  edit tx: Tx,
  turn: Turn,
  by: SignedIn<Login>,
  load: Load,
  action: Action,
  reason: Str,
  changes: Changes,
) -> Load {
  log(edit tx, turn, by, load, action, reason)
  row.required(
    tx.execute_one<Load>("update {turn.loads()} set {changes} where id = {load.id} returning *")
  )
}

data Why is Json { reason: Reason }

// The load no longer counts as stock, as a sample or for pay, and its ticket can be entered again.
// Once it has had its draw, that takes a manager, or an operator could enter it afresh for another.
fn void_load(operator: Operator, edit tx: Tx, id: Int, why: Why) -> Load {
  turn = access.take_turn(edit tx, operator.caller.id)
  load = loads.find_changeable(edit tx, turn, id)
  if load.gross_kg is not none and not access.has_role(operator.caller, :manager) {
    fail error.forbidden()
  }

  if load.net_kg is some(net_kg) {
    stock.check_holds(edit tx, turn, load.pile_id, load.group_id, net_kg)
  }

  var changes: Changes = "voided_at = now(), in_yard = false"
  if load.sample == :awaiting { changes.add("sample = 'waived'") }
  correct(edit tx, turn, operator.caller, load, :void, why.reason, changes)
}

// For a sample that was lost or spoiled. The load is still stock, and is still paid for.
fn waive_sample(manager: Manager, edit tx: Tx, id: Int, why: Why) -> Load {
  turn = access.take_turn(edit tx, manager.id)
  load = samples.find_measurable(edit tx, turn, id)
  if load.sample != :awaiting and load.sample != :measured {
    fail error.conflict("That load isn't a sample.", code: "not_a_sample")
  }

  changes: Changes = "sample = 'waived', measured_m3 = null, measured_by = null"
  correct(edit tx, turn, http.caller_of_staff(manager), load, :waive, why.reason, changes)
}

data Remeasurement is Json { m3: Measured, reason: Reason, confirm: Bool = false }

// This also undoes a waiver.
fn remeasure(manager: Manager, edit tx: Tx, id: Int, new: Remeasurement) -> Load {
  turn = access.take_turn(edit tx, manager.id)
  load = samples.find_measurable(edit tx, turn, id)
  if load.sample != :measured and load.sample != :waived {
    fail error.conflict("That load hasn't been measured or waived.", code: "not_measured")
  }

  samples.check_volume(edit tx, load, new.m3, new.confirm)
  by = http.caller_of_staff(manager)
  changes: Changes = "sample = 'measured', measured_m3 = {new.m3}, measured_by = {by.id.account}"
  correct(edit tx, turn, by, load, :remeasure, new.reason, changes)
}
