// A pay run ends the season's pay period, and issues haulers' statements for it.
import error
import json { Json }
import sql { Row }
import server/db { Tx }
import server/http { Created }
import server/row
import server/verbs { Verbs }
import ./access { Login, Manager, Turn }
import ./earnings { Line }
import ./seasons { Season }
import ./statements { Statement, Status }

pub fn add_routes(edit router: http.Router<Login>) {
  router.change("POST /seasons/:id/pay-runs", run_pay)
  router.change("POST /seasons/:id/finalize", finalize)
}

data PayRun is Json { period: Int, statements: List<Statement> }

fn run_pay(manager: Manager, edit tx: Tx, id: Int) -> Created<PayRun> {
  turn = access.take_turn(edit tx, manager.id)
  season = seasons.find_changeable(edit tx, turn, id)
  Created(end_period(edit tx, turn, season, :provisional))
}

// The last pay run. Everyone who hauled gets a final statement, even if it adds nothing.
fn finalize(manager: Manager, edit tx: Tx, id: Int) -> Created<PayRun> {
  turn = access.take_turn(edit tx, manager.id)
  season = seasons.find_changeable(edit tx, turn, id)
  if season.status == :open {
    fail error.conflict("Close the season first.", code: "season_open")
  }

  if tx.one<Int>("select id from {turn.loads()} where season_id = {id} limit 1") is none {
    fail error.conflict("No load was ever recorded in that season.", code: "season_empty")
  }

  unfinished = tx.one<Int>("""
    select id from {turn.loads()}
    where season_id = {id} and voided_at is null and (tare_kg is null or sample = 'awaiting')
    order by id limit 1
    """)
  if unfinished is some(load_id) {
    fail error.conflict(
      "Load {load_id} has yet to be weighed or measured.",
      code: "load_unfinished",
    )
  }

  run = end_period(edit tx, turn, season, :final)
  _ = seasons.set_status(edit tx, turn, season, :final)
  Created(run)
}

fn end_period(edit tx: Tx, turn: Turn, season: Season, status: Status) -> PayRun {
  var issued = List<Statement>()
  for hauler_id, lines in earnings.next_lines(edit tx, earnings.positions(season)) {
    if status == :final or lines.any(line => line.has_news()) {
      issued.push(issue(edit tx, turn, season, status, hauler_id, lines))
    }
  }

  tx.must_change("update {turn.seasons()} set period = period + 1 where id = {season.id}")
  PayRun { period: season.period, statements: issued }
}

data StoredLine is Row { statement_id: Int, line: Line }

fn issue(
  edit tx: Tx,
  turn: Turn,
  season: Season,
  status: Status,
  hauler_id: Int,
  lines: [Line],
) -> Statement {
  amounts = earnings.add_up(lines)
  statement = row.required(tx.execute_one<Statement>("""
    insert into {turn.statements()} (
      season_id, hauler_id, period, status, payment, sample_adjustment, void_adjustment, owed)
    values (
      {season.id}, {hauler_id}, {season.period}, {status},
      {amounts.payment}, {amounts.sample_adjustment}, {amounts.void_adjustment},
      {lines.sum(line => line.owed)})
    returning *
    """))
  stored = lines.map(line => StoredLine { statement_id: statement.id, line })
  _ = tx.insert_all(turn.statement_lines(), stored)
  statement
}
