// Weighing a load, in one step or in two, and drawing whether it's a sample. The rules for its tare
// are in tares.stet.
import error
import json { Json }
import server/db { Tx }
import server/http
import server/row
import server/verbs { Verbs }
import ./access { Login, Operator, Turn }
import ./corrections { Reason }
import ./groups { OneIn }
import ./label { UniqueLabel }
import ./loads { Changes, Load, Sample, TareSource, TruckKg }
import ./tares

pub fn add_routes(edit router: http.Router<Login>) {
  router.change("POST /loads/:id/weight", weigh_load)
  router.change("POST /loads/:id/weigh-in", weigh_in)
  router.change("POST /loads/:id/weigh-out", weigh_out)
}

// ## The draw
// A selection is saved by the statement that saves the gross weight. Before that it doesn't exist,
// so no route can leak it.

// Each draw is independent: with a fixed interval or a quota for each block of loads, a driver who
// counted trucks could tell that theirs was next.
fn draw(one_in: OneIn) -> Sample {
  // One fresh random number decides it, and just one of its `one_in` values selects the load.
  claim Random.below.calls.size == 1
  claim any Random.below(limit) returned number {
    limit == one_in and result == if number == 0 { :awaiting } else { :not_selected }
  }

  if Random.below(one_in) == 0 { :awaiting } else { :not_selected }
}

fn find_odds(edit tx: Tx, group_id: Int) -> OneIn {
  row.required(tx.one<OneIn>("select sample_one_in from {access.groups()} where id = {group_id}"))
}

// ## What both ways of weighing share

// A new gross weight. The heaviest off-highway trucks weigh less than this.
type GrossKg = Int where 1 <= it <= 250_000

fn already_weighed() -> error.Error {
  error.conflict("That load has been weighed.", code: "already_weighed")
}

// Finds a load that can take a gross weight, and so has had no draw.
fn find_unweighed(edit tx: Tx, turn: Turn, id: Int) -> Load {
  load = loads.find_changeable(edit tx, turn, id)
  if load.gross_kg is not none { fail already_weighed() }
  load
}

// A tare ends the weighing, and puts the load in its season's pay period that's under way.
fn finishing(operator: Operator, load: Load, tare_kg: TruckKg) -> Changes {
  """
    weighed_at = now(), weighed_by = {operator.caller.id.account}, tare_kg = {tare_kg},
    period = (select s.period from {access.seasons()} s where s.id = {load.season_id})
    """
}

// ## In one step

data Weight is Json { gross_kg: GrossKg, tare_kg: TruckKg }

fn weigh_load(operator: Operator, edit tx: Tx, id: Int, weight: Weight) -> Load {
  // What's saved is the result of this request's only draw, at the odds of the load's own group.
  claim draw.calls.size <= 1
  claim before save_weight(load: weighed, sample: saved) {
    any find_odds(_, group_id) returned one_in {
      group_id == weighed.group_id and draw(one_in) returned saved
    }
  }

  // The caller is shown the load as it was saved, and never a draw that wasn't.
  claim if succeeds { last save_weight returned saved and saved == result }

  tares.check_net_weight(weight.gross_kg, weight.tare_kg)
  turn = access.take_turn(edit tx, operator.caller.id)
  load = find_unweighed(edit tx, turn, id)
  sample = draw(find_odds(edit tx, load.group_id))
  save_weight(edit tx, turn, operator, load, weight, sample)
}

fn save_weight(
  edit tx: Tx,
  turn: Turn,
  operator: Operator,
  load: Load,
  weight: Weight,
  sample: Sample,
) -> Load {
  row.required(tx.execute_one<Load>("""
    update {turn.loads()}
    set gross_kg = {weight.gross_kg}, sample = {sample}, {finishing(operator, load, weight.tare_kg)}
    where id = {load.id} returning *
    """))
}

// ## In two steps: the truck comes in full, and leaves empty

data Arrival is Json { gross_kg: GrossKg, truck: UniqueLabel }

fn weigh_in(operator: Operator, edit tx: Tx, id: Int, arrival: Arrival) -> Load {
  // What's saved is the result of this request's only draw, at the odds of the load's own group.
  claim draw.calls.size <= 1
  claim before save_gross(load: weighed, sample: saved) {
    any find_odds(_, group_id) returned one_in {
      group_id == weighed.group_id and draw(one_in) returned saved
    }
  }

  // The caller is shown the load as it was saved, and never a draw that wasn't.
  claim if succeeds { last save_gross returned saved and saved == result }

  turn = access.take_turn(edit tx, operator.caller.id)
  load = find_unweighed(edit tx, turn, id)
  other = tx.one<Int>("""
    select id from {turn.loads()}
    where in_yard and hauler_id = {load.hauler_id} and lower(truck) = lower({arrival.truck})
    """)
  if other is some(load_id) {
    fail error.conflict("That truck is in the yard with load {load_id}.", code: "truck_in_yard")
  }

  usual_tare_kg = tares.find_usual(edit tx, turn, load.hauler_id, arrival.truck)
  sample = draw(find_odds(edit tx, load.group_id))
  save_gross(edit tx, turn, operator, load, arrival, usual_tare_kg, sample)
}

fn save_gross(
  edit tx: Tx,
  turn: Turn,
  operator: Operator,
  load: Load,
  arrival: Arrival,
  usual_tare_kg: TruckKg?,
  sample: Sample,
) -> Load {
  row.required(tx.execute_one<Load>("""
    update {turn.loads()}
    set weighed_in_at = now(), weighed_in_by = {operator.caller.id.account}, in_yard = true,
      truck = {arrival.truck}, gross_kg = {arrival.gross_kg}, usual_tare_kg = {usual_tare_kg},
      sample = {sample}
    where id = {load.id} returning *
    """))
}

data Departure is Json {
  tare_kg: TruckKg? = none,
  use_usual: Bool = false,  // For a truck that left without crossing the scale.
  confirm: Bool = false,
  reason: Reason? = none,
}

fn choose_tare(departure: Departure, load: Load) -> (TruckKg, TareSource) {
  if departure.tare_kg is some(tare_kg) { return (tare_kg, :scale) }
  usual_kg = load.usual_tare_kg
    else fail error.conflict("That truck has no usual tare.", code: "no_usual_tare")

  (usual_kg, :usual)
}

// The tares are counted now, since a load may have been voided since the weigh-in.
fn check_enough_tares(edit tx: Tx, turn: Turn, load: Load) {
  claim if succeeds {
    any tares.find_latest(_, _, hauler_id, truck) returned found {
      hauler_id == load.hauler_id and load.truck == truck and found.size >= 3
    }
  }

  truck = load.truck else panic("only a truck has a usual tare")
  if tares.find_latest(edit tx, turn, load.hauler_id, truck).size < tares.min_to_use_usual {
    fail error.conflict(
      "That truck has fewer than three scale tares. A manager can confirm its usual tare, with a reason.",
      code: "few_tares",
    )
  }
}

fn weigh_out(operator: Operator, edit tx: Tx, id: Int, departure: Departure) -> Load {
  // A tare that's far from the usual one is only saved with a manager's reason in the load's log.
  claim before save_tare(load: weighed, tare_kg: saved) {
    if weighed.usual_tare_kg is some(usual) and not (usual - 500 <= saved <= usual + 500) {
      access.has_role(operator.caller, :manager)
        and corrections.log(load: weighed, action: :confirm_tare) returned _
    }
  }

  // So is any tare but the one that was sent, unless the truck was found to have three scale tares.
  claim before save_tare(load: weighed, tare_kg: saved) {
    departure.tare_kg == saved
      or check_enough_tares(load: weighed) returned _
      or (access.has_role(operator.caller, :manager)
        and corrections.log(load: weighed, action: :confirm_tare) returned _)
  }

  if departure.confirm and not access.has_role(operator.caller, :manager) { fail error.forbidden() }
  if departure.confirm != (departure.reason is not none) {
    fail error.bad_request("Send `confirm` and `reason` together, or neither.")
  }

  if departure.use_usual == (departure.tare_kg is not none) {
    fail error.bad_request("Send either `tare_kg` or `use_usual`.")
  }

  turn = access.take_turn(edit tx, operator.caller.id)
  load = loads.find_changeable(edit tx, turn, id)
  gross_kg = load.gross_kg
    else fail error.conflict("That load hasn't been weighed in.", code: "not_weighed_in")

  if load.tare_kg is not none { fail already_weighed() }

  (tare_kg, source) = choose_tare(departure, load)
  if source == :usual and not departure.confirm { check_enough_tares(edit tx, turn, load) }
  tares.check_net_weight(gross_kg, tare_kg)
  if departure.reason is some(reason) {
    corrections.log(edit tx, turn, operator.caller, load, :confirm_tare, reason)
  } else if not tares.is_likely(tare_kg, load.usual_tare_kg) {
    fail error.new(
      422,
      "That's over 500 kg from the truck's usual tare. A manager can confirm it, with a reason.",
      code: "unlikely_tare",
    )
  }

  save_tare(edit tx, turn, operator, load, tare_kg, source)
}

fn save_tare(
  edit tx: Tx,
  turn: Turn,
  operator: Operator,
  load: Load,
  tare_kg: TruckKg,
  source: TareSource,
) -> Load {
  row.required(tx.execute_one<Load>("""
    update {turn.loads()}
    set in_yard = false, tare_source = {source}, weigh_out_number = nextval('weigh_out_numbers'),
      {finishing(operator, load, tare_kg)}
    where id = {load.id} returning *
    """))
}
