// The wood in the yard. Only weights are kept, so each sample revises the volume of every pile.
import error
import json { Json }
import sql { Row }
import server/db { Tx }
import server/http
import server/verbs { Verbs }
import ./access { Employee, Login, Turn }
import ./conversion { Conversion, CubicMetres, TotalKg }
import ./groups { SampledGroup }
import ./piles { Pile }
import ./query

pub fn add_routes(edit router: http.Router<Login>) {
  router.query("GET /stock", show_yard)
  router.query("GET /piles/:id", show_pile)
}

// One group's wood on one pile.
data LotWeight is Row { pile_id: Int, group_id: Int, kg: TotalKg }

fn lot_weights() -> sql.Rows<LotWeight> {
  """
    select pile_id, group_id, coalesce(sum(kg), 0)::bigint as kg from (
      select pile_id, group_id, net_kg as kg from {access.counted_loads()}
      union all
      select pile_id, group_id, -kg from {access.withdrawals()} where voided_at is null) moves
    group by pile_id, group_id
    """
}

// Call this before taking weight off a pile.
pub fn check_holds(edit tx: Tx, _: Turn, pile_id: Int, group_id: Int, kg: Int) {
  held = tx.one<Int>(
    "select kg from {lot_weights()} lot where pile_id = {pile_id} and group_id = {group_id}"
  ) else 0
  if kg > held {
    fail error.conflict("The pile has only {held} kg of that group.", code: "not_in_pile")
  }
}

data Lot is Json {
  group_id: Int,
  season_id: Int,
  species: Text,
  cutting_area: Text,
  kg: Int,
  ratio: Conversion,
  m3: CubicMetres,
}

fn Lot.new(kg: TotalKg, sampled: SampledGroup) -> Lot {
  // Stock goes by the same ratio as pay.
  claim result.ratio == sampled.ratio()
  claim result.kg == kg and result.m3 == conversion.volume(kg, result.ratio.m3_per_tonne)

  // It's shown as the wood that it is.
  claim result.group_id == sampled.group.id.value and result.season_id == sampled.group.season_id
  claim result.species == sampled.group.species
    and result.cutting_area == sampled.group.cutting_area

  (group, ratio) = (sampled.group, sampled.ratio())
  Lot {
    group_id: group.id.value,
    season_id: group.season_id,
    species: group.species,
    cutting_area: group.cutting_area,
    kg,
    ratio,
    m3: conversion.volume(kg, ratio.m3_per_tonne),
  }
}

// Returns each pile's lots, by its id.
fn find_lots(edit tx: Tx, rows: sql.Rows<LotWeight>) -> Map<Int, List<Lot>> {
  weights = tx.all<LotWeight>("select * from {rows} lot where kg <> 0 order by pile_id, group_id")
  by_id = groups.find_all(edit tx, weights.map(weight => weight.group_id))
  var lots = Map<Int, List<Lot>>()
  for weight in weights {
    sampled = by_id.get(weight.group_id) else panic("a foreign key keeps a lot's group")
    lots.get_or_insert(weight.pile_id, []).push(Lot(weight.kg, sampled))
  }

  lots
}

data PileStock is Json {
  id: Int,
  name: Text,
  kg: Int,
  m3: CubicMetres,
  provisional: Bool,
  lots: List<Lot>,
}

fn PileStock.new(pile: Pile, take lots: List<Lot>) -> PileStock {
  // A volume that rests on any fallback is never shown as firm.
  claim result.provisional == any lot in result.lots { lot.ratio.provisional }
  claim result.m3.units == result.lots.sum(lot => lot.m3.units)
  claim result.lots == old lots

  PileStock {
    id: pile.id.value,
    name: pile.name,
    kg: lots.sum(lot => lot.kg),
    m3: lots.sum(lot => lot.m3),
    provisional: lots.any(lot => lot.ratio.provisional),
    lots,
  }
}

fn show_pile(_: Employee, edit tx: Tx, id: Int, _query: query.Empty) -> PileStock {
  pile = error.found(tx.find<Pile>(access.piles(), id))
  var lots = find_lots(edit tx, lot_weights().where("pile_id = {id}"))
  PileStock(pile, lots.swap_remove(id) else [])
}

data YardStock is Json { kg: Int, m3: CubicMetres, provisional: Bool, piles: List<PileStock> }

fn YardStock.new(take stocks: List<PileStock>) -> YardStock {
  // The yard's total is only firm if every pile's is.
  claim result.provisional == any pile in result.piles { pile.provisional }
  claim result.m3.units == result.piles.sum(pile => pile.m3.units)
  claim result.piles == old stocks

  YardStock {
    kg: stocks.sum(pile => pile.kg),
    m3: stocks.sum(pile => pile.m3),
    provisional: stocks.any(pile => pile.provisional),
    piles: stocks,
  }
}

// Empty piles are left out.
fn show_yard(_: Employee, edit tx: Tx, _query: query.Empty) -> YardStock {
  var lots = find_lots(edit tx, lot_weights())
  stocked = tx.all<Pile>("select * from {access.piles()} where id = any({lots.keys()}) order by id")
  YardStock(
    stocked.map(pile => PileStock(pile, lots.swap_remove(pile.id.value) else panic("it has lots")))
  )
}
