// What haulers have earned in a season as things stand, and how much of it no statement has
// covered.
import error
import json { Json }
import sql { Row }
import server/db { Tx }
import server/http
import server/row
import server/verbs { Verbs }
import ./conversion { Conversion, CubicMetres, Ratio }
import ./groups { SampledGroup }
import ./pay { Amounts, Dollars, Rate, Standing }
import ./query
import ./seasons { Season }
import ./access { Login, Payee }

pub fn add_routes(edit router: http.Router<Login>) {
  router.query("GET /seasons/:season_id/earnings/:hauler_id", show_earnings)
}

// One hauler's work in one group, over the season so far.
pub data Line {
  group_id: Int,
  species: Text,
  cutting_area: Text,
  kg: Int,
  new_kg: Int,  // The part of kg that's on no earlier statement.
  m3_per_tonne: Ratio,
  provisional: Bool,
  m3: CubicMetres,
  dollars_per_m3: Rate,
  owed: Dollars,
  amounts: Amounts,  // What earlier statements lack of that.
}

pub Line is Json
pub Line is Row

fn Line.new(standing: Standing, sampled: SampledGroup) -> Line {
  // With this line, the hauler's payments and adjustments come to just what it says they're owed.
  claim standing.paid + result.amounts.total() == result.owed
  claim result.owed
    == pay.amount_owed(standing.kg, result.m3_per_tonne, sampled.group.dollars_per_m3)

  // The amounts under each heading are those of pay.settle, whose claims say what they mean.
  claim result.amounts == pay.settle(standing, result.m3_per_tonne, result.dollars_per_m3)

  // The ratio and its mark are the group's own, and `ratio` says when that's the fallback.
  claim sampled.ratio()
    == Conversion { m3_per_tonne: result.m3_per_tonne, provisional: result.provisional }

  // A line that a pay run passes over holds no unpaid load, and no money either way.
  claim if not result.has_news() {
    standing.stated_kg == standing.kg and standing.paid == result.owed
  }

  // The figures beside the amounts are the ones that they were worked out from.
  claim result.group_id == sampled.group.id.value
    and result.dollars_per_m3 == sampled.group.dollars_per_m3
  claim result.species == sampled.group.species
    and result.cutting_area == sampled.group.cutting_area
  claim result.kg == standing.kg and result.new_kg == standing.kg - standing.stated_kg
  claim result.m3 == conversion.volume(standing.kg, result.m3_per_tonne)

  (group, ratio) = (sampled.group, sampled.ratio())
  Line {
    group_id: group.id.value,
    species: group.species,
    cutting_area: group.cutting_area,
    kg: standing.kg,
    new_kg: standing.kg - standing.stated_kg,
    m3_per_tonne: ratio.m3_per_tonne,
    provisional: ratio.provisional,
    m3: conversion.volume(standing.kg, ratio.m3_per_tonne),
    dollars_per_m3: group.dollars_per_m3,
    owed: pay.amount_owed(standing.kg, ratio.m3_per_tonne, group.dollars_per_m3),
    amounts: pay.settle(standing, ratio.m3_per_tonne, group.dollars_per_m3),
  }
}

// Whether the line calls for a statement.
pub fn Line.has_news(self) -> Bool {
  @new_kg > 0 or @amounts.sample_adjustment != 0 or @amounts.void_adjustment != 0
}

pub fn add_up(lines: [Line]) -> Amounts {
  // No cent is lost or gained between a statement's lines and its total.
  claim result.payment.units + result.sample_adjustment.units + result.void_adjustment.units
    == lines.sum(
      line => line.amounts.payment.units
        + line.amounts.sample_adjustment.units
        + line.amounts.void_adjustment.units
    )

  // Nor does one move to another heading.
  claim result.payment.units == lines.sum(line => line.amounts.payment.units)
  claim result.sample_adjustment.units == lines.sum(line => line.amounts.sample_adjustment.units)
  claim result.void_adjustment.units == lines.sum(line => line.amounts.void_adjustment.units)

  Amounts {
    payment: lines.sum(line => line.amounts.payment),
    sample_adjustment: lines.sum(line => line.amounts.sample_adjustment),
    void_adjustment: lines.sum(line => line.amounts.void_adjustment),
  }
}

pub data Position { hauler_id: Int, group_id: Int, standing: Standing }
pub Position is Row

// A load has been on a statement if its pay period is over. The join is a full one, since a hauler
// may have been paid for a group in which all of their loads are now void.
pub fn positions(season: Season) -> sql.Rows<Position> {
  """
    select hauler_id, group_id,
      coalesce(hauled.kg, 0)::bigint as kg, coalesce(hauled.stated_kg, 0)::bigint as stated_kg,
      coalesce(stated.paid, 0) as paid, coalesce(stated.ratio, 0) as stated_ratio
    from (
      select hauler_id, group_id,
        sum(net_kg) as kg, sum(net_kg) filter (where period < {season.period}) as stated_kg
      from {access.counted_loads()} where season_id = {season.id} group by hauler_id, group_id) hauled
    full join (
      select s.hauler_id, l.group_id,
        sum(l.payment + l.sample_adjustment + l.void_adjustment) as paid,
        (array_agg(l.m3_per_tonne order by s.period desc))[1] as ratio
      from {access.all_statements()} s join {access.statement_lines()} l on l.statement_id = s.id
      where s.season_id = {season.id} group by s.hauler_id, l.group_id) stated
    using (hauler_id, group_id)
    """
}

// Returns the lines that each hauler's next statement would have, by the hauler's id.
pub fn next_lines(edit tx: Tx, rows: sql.Rows<Position>) -> Map<Int, List<Line>> {
  found = tx.all<Position>("select * from {rows} p order by hauler_id, group_id")
  by_id = groups.find_all(edit tx, found.map(position => position.group_id))
  var lines = Map<Int, List<Line>>()
  for position in found {
    sampled = by_id.get(position.group_id) else panic("a foreign key keeps a load's group")
    lines.get_or_insert(position.hauler_id, []).push(Line(position.standing, sampled))
  }

  lines
}

data Earnings is Json {
  final: Bool,
  owed: Dollars,     // For the season so far, at today's ratios.
  stated: Dollars,   // The total of the statements so far.
  pending: Amounts,  // What a pay run would add now.
  lines: List<Line>,
}

fn show_earnings(
  payee: Payee,
  edit tx: Tx,
  season_id: Int,
  hauler_id: Int,
  _query: query.Empty,
) -> Earnings {
  _ = error.found(tx.one<Int>("select id from {payee.haulers()} where id = {hauler_id}"))
  season = error.found(tx.find<Season>(access.seasons(), season_id))
  var by_hauler = next_lines(edit tx, positions(season).where("hauler_id = {hauler_id}"))
  lines = by_hauler.swap_remove(hauler_id) else []
  stated = row.required(tx.one<Dollars>("""
    select coalesce(sum(total), 0) from {payee.statements()}
    where season_id = {season_id} and hauler_id = {hauler_id}
    """))
  Earnings {
    final: season.status == :final,
    owed: lines.sum(line => line.owed),
    stated,
    pending: add_up(lines),
    lines,
  }
}
