// Haulers' statements. A pay run ends the season's pay period, and issues them.
import error
import format { Flat }
import json { Json }
import sql { Row }
import server/db { Page, Tx }
import server/http { Created }
import server/owned
import server/row
import server/verbs { Verbs }
import ./access { Login, Manager, Payee, Turn }
import ./earnings { Line }
import ./pay { Amounts, Dollars }
import ./seasons { Season }

pub fn add_routes(edit router: http.Router<Login>) {
  router.read("GET /statements", list_statements)
  router.query("GET /statements/:id", show_statement)
  router.change("POST /seasons/:id/pay-runs", run_pay)
  router.change("POST /seasons/:id/finalize", finalize)
}

type Status = provisional | final
Status is Json
Status is Row

data Statement is Json, Row {
  id: Int,
  season_id: Int,
  hauler_id: Int,
  period: Int,
  status: Status,
  issued_at: Moment,
  amounts: Amounts,
  total: Dollars,  // The sum of those amounts. If it's negative, the hauler owes it back.
  owed: Dollars,   // For the season so far, including this statement.
}

data Filter is http.Query { season_id: Int? = none, hauler_id: Int? = none }

fn list_statements(payee: Payee, filter: Filter, paging: owned.Wanted<100>) -> Page<Statement> {
  var rows = payee.statements()
  if filter.season_id is some(id) { rows = rows.where("season_id = {id}") }
  if filter.hauler_id is some(id) { rows = rows.where("hauler_id = {id}") }
  db.page<Statement>(rows, "id", paging.page())
}

data Itemized is Json { statement: Flat<Statement>, lines: List<Line> }

fn show_statement(payee: Payee, edit tx: Tx, id: Int) -> Itemized {
  statement = error.found(tx.find<Statement>(payee.statements(), id))
  lines = tx.all<Line>(
    "select * from {access.statement_lines()} where statement_id = {id} order by group_id"
  )
  Itemized { statement: Flat(statement), lines }
}

data PayRun is Json { period: Int, statements: List<Statement> }

fn run_pay(manager: Manager, edit tx: Tx, id: Int) -> Created<PayRun> {
  turn = access.take_turn(edit tx, manager.id)
  season = seasons.find_changeable(edit tx, turn, id)
  Created(end_period(edit tx, turn, season, :provisional))
}

// The last pay run. Everyone who hauled gets a final statement, even if it adds nothing.
fn finalize(manager: Manager, edit tx: Tx, id: Int) -> Created<PayRun> {
  turn = access.take_turn(edit tx, manager.id)
  season = seasons.find_changeable(edit tx, turn, id)
  if season.status == :open {
    fail error.conflict("Close the season first.", code: "season_open")
  }

  if tx.one<Int>("select id from {turn.loads()} where season_id = {id} limit 1") is none {
    fail error.conflict("No load was ever recorded in that season.", code: "season_empty")
  }

  unfinished = tx.one<Int>("""
    select id from {turn.loads()}
    where season_id = {id} and voided_at is null and (tare_kg is null or sample = 'awaiting')
    order by id limit 1
    """)
  if unfinished is some(load_id) {
    fail error.conflict(
      "Load {load_id} has yet to be weighed or measured.",
      code: "load_unfinished",
    )
  }

  run = end_period(edit tx, turn, season, :final)
  _ = seasons.set_status(edit tx, turn, season, :final)
  Created(run)
}

fn end_period(edit tx: Tx, turn: Turn, season: Season, status: Status) -> PayRun {
  var statements = List<Statement>()
  for hauler_id, lines in earnings.next_lines(edit tx, earnings.positions(season)) {
    if status == :final or lines.any(line => line.has_news()) {
      statements.push(issue(edit tx, turn, season, status, hauler_id, lines))
    }
  }

  tx.must_change("update {turn.seasons()} set period = period + 1 where id = {season.id}")
  PayRun { period: season.period, statements }
}

data StoredLine is Row { statement_id: Int, line: Line }

fn issue(
  edit tx: Tx,
  turn: Turn,
  season: Season,
  status: Status,
  hauler_id: Int,
  lines: [Line],
) -> Statement {
  amounts = earnings.add_up(lines)
  statement = row.required(tx.execute_one<Statement>("""
    insert into {turn.statements()} (
      season_id, hauler_id, period, status, payment, sample_adjustment, void_adjustment, owed)
    values (
      {season.id}, {hauler_id}, {season.period}, {status},
      {amounts.payment}, {amounts.sample_adjustment}, {amounts.void_adjustment},
      {lines.sum(line => line.owed)})
    returning *
    """))
  stored = lines.map(line => StoredLine { statement_id: statement.id, line })
  _ = tx.insert_all(turn.statement_lines(), stored)
  statement
}
