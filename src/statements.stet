// Reading haulers' statements, and the loads that each paid for. pay_runs.stet issues them.
import error
import format { Flat }
import json { Json }
import sql { Row }
import system
import server/db { Page, Tx }
import server/http
import server/owned
import server/verbs { Verbs }
import ./access { Login, Payee }
import ./conversion { CubicMetres, Ratio }
import ./earnings { Line }
import ./loads { TruckKg }
import ./pay { Amounts, Dollars }
import ./query

pub fn add_routes(edit router: http.Router<Login>) {
  router.read("GET /statements", list_statements)

  // Its reply has all of the statement's loads, however many there are.
  router.with(http.Options { cpu: 10s, memory: system.no_limit }, group => {
    group.query("GET /statements/:id", show_statement)
  })
}

pub type Status = provisional | final
pub Status is Json
pub Status is Row

pub data Statement {
  id: Int,
  season_id: Int,
  hauler_id: Int,
  period: Int,
  status: Status,
  issued_at: Moment,
  amounts: Amounts,
  total: Dollars,  // The sum of those amounts. If it's negative, the hauler owes it back.
  owed: Dollars,   // For the season so far, including this statement.
}

pub Statement is Json
pub Statement is Row

data Filter is http.Query { season_id: Int? = none, hauler_id: Int? = none }

fn list_statements(
  payee: Payee,
  filter: Filter,
  paging: owned.Wanted<100>,
  _query: query.Paged<Filter>,
) -> Page<Statement> {
  var rows = payee.statements()
  if filter.season_id is some(id) { rows = rows.where("season_id = {id}") }
  if filter.hauler_id is some(id) { rows = rows.where("hauler_id = {id}") }
  db.page<Statement>(rows, "id", paging.page())
}

// What a hauler checks against a scale ticket. None of it changes once the load has its tare.
data Trip is Json, Row {
  id: Int,
  ticket: Text,
  group_id: Int,
  weighed_at: Moment,
  net_kg: TruckKg,
  truck: Text?,
}

// The ratio is the one on the statement's line, so later samples don't move it.
data PaidLoad is Row { trip: Trip, m3_per_tonne: Ratio }

data ListedLoad is Json { trip: Flat<Trip>, m3: CubicMetres }

fn ListedLoad.new(paid: PaidLoad) -> ListedLoad {
  // It shows the load as it was found, and its exact volume to the nearest litre. Halves round up.
  claim result.trip.value == paid.trip
  claim -500_000
    < result.m3.units * 1_000_000 - paid.trip.net_kg * paid.m3_per_tonne.units
    <= 500_000

  ListedLoad {
    trip: Flat(copy paid.trip),
    m3: conversion.volume(paid.trip.net_kg, paid.m3_per_tonne),
  }
}

// A statement pays for its hauler's loads of its period, less any that were void by its pay run.
// Timestamps can't say which those were, since each is when a transaction began, and not when it
// had its turn. But the log has the voids in order, and a line has the weight that it paid for. So
// take a group's loads that still count, and then its voided ones from the last void back, until
// they make up the line's `new_kg`. Every load weighs something, so only one place to stop fits.
//
// Any load with a period has its `net_kg` and `weighed_at`, so the tests of those drop no row.
// They're for the check of SQL against the schema, which can't otherwise tell that a Trip gets no
// null.
fn find_paid_loads(edit tx: Tx, payee: Payee, statement: Statement) -> List<PaidLoad> {
  tx.all<PaidLoad>("""
    select hauled.*, line.m3_per_tonne
    from (
      select l.id, l.ticket, l.group_id, l.weighed_at, l.net_kg, l.truck,
        sum(l.net_kg) over (partition by l.group_id order by l.voided_at is not null, c.id desc)
          as kg_so_far
      from {payee.loads()} l
        left join {access.corrections()} c on c.load_id = l.id and c.action = 'void'
      where l.hauler_id = {statement.hauler_id} and l.season_id = {statement.season_id}
        and l.period = {statement.period}
        and l.net_kg is not null and l.weighed_at is not null) hauled
    join {access.statement_lines()} line
      on line.statement_id = {statement.id} and line.group_id = hauled.group_id
    where hauled.kg_so_far <= line.new_kg
    order by hauled.id
    """)
}

data Itemized is Json { statement: Flat<Statement>, lines: List<Line>, loads: List<ListedLoad> }

fn show_statement(payee: Payee, edit tx: Tx, id: Int, _query: query.Empty) -> Itemized {
  statement = error.found(tx.find<Statement>(payee.statements(), id))
  lines = tx.all<Line>(
    "select * from {access.statement_lines()} where statement_id = {id} order by group_id"
  )
  listed = find_paid_loads(edit tx, payee, statement).map(paid => ListedLoad(paid))
  Itemized { statement: Flat(statement), lines, loads: listed }
}
