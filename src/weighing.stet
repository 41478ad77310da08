// Weighing a load, in one step or in two, and drawing whether it's a sample. The rules for its tare
// are in tares.stet.
import error
import json { Json }
import server/db { Tx }
import server/http
import server/row
import server/verbs { Verbs }
import ./access { Login, Operator, Turn }
import ./corrections { Reason }
import ./groups { OneIn }
import ./label { PlainLabel }
import ./loads { Changes, Load, Sample, TareSource, TruckKg }
import ./tares

pub fn add_routes(edit router: http.Router<Login>) {
  router.change("POST /loads/:id/weight", weigh_load)
  router.change("POST /loads/:id/weigh-in", weigh_in)
  router.change("POST /loads/:id/weigh-out", weigh_out)
}

// ## The draw
// A selection is saved by the statement that saves the gross weight. Before that it doesn't exist,
// so no route can leak it.

// Each draw is independent: with a fixed interval or a quota for each block of loads, a driver who
// counted trucks could tell that theirs was next.
fn draw(one_in: OneIn) -> Sample {
  // One fresh random number decides it, and just one of its `one_in` values selects the load.
  claim Random.below.calls.size == 1
  claim any Random.below(limit) returned number {
    limit == one_in and result == if number == 0 { :awaiting } else { :not_selected }
  }

  if Random.below(one_in) == 0 { :awaiting } else { :not_selected }
}

fn find_odds(edit tx: Tx, group_id: Int) -> OneIn {
  row.required(tx.one<OneIn>("select sample_one_in from {access.groups()} where id = {group_id}"))
}

// ## What both ways of weighing share

// A new gross weight. The heaviest off-highway trucks weigh less than this.
type GrossKg = Int where 1 <= it <= 250_000

fn already_weighed() -> error.Error {
  error.conflict("That load has been weighed.", code: "already_weighed")
}

// Finds a load that can take a gross weight, and so has had no draw.
fn find_unweighed(edit tx: Tx, turn: Turn, id: Int) -> Load {
  load = loads.find_changeable(edit tx, turn, id)
  if load.gross_kg is not none { fail already_weighed() }
  load
}

// A tare ends the weighing, and puts the load in its season's pay period that's under way.
fn finishing(operator: Operator, load: Load, tare_kg: TruckKg) -> Changes {
  """
    weighed_at = now(), weighed_by = {operator.caller.id.account}, tare_kg = {tare_kg},
    period = (select s.period from {access.seasons()} s where s.id = {load.season_id})
    """
}

// ## In one step

data Weight is Json { gross_kg: GrossKg, tare_kg: TruckKg }

fn weigh_load(operator: Operator, edit tx: Tx, id: Int, weight: Weight) -> Load {
  // What's saved is the result of this request's only draw, at the odds of the load's own group.
  claim draw.calls.size <= 1
  claim before save_weight(load: weighed, sample: saved) {
    any find_odds(_, group_id) returned one_in {
      group_id == weighed.group_id and draw(one_in) returned saved
    }
  }

  // The caller is shown the load as it was saved, and never a draw that wasn't.
  claim if succeeds { last save_weight returned saved and saved == result }

  tares.check_net_weight(weight.gross_kg, weight.tare_kg)
  turn = access.take_turn(edit tx, operator.caller.id)
  load = find_unweighed(edit tx, turn, id)
  sample = draw(find_odds(edit tx, load.group_id))
  save_weight(edit tx, turn, operator, load, weight, sample)
}

fn save_weight(
  edit tx: Tx,
  turn: Turn,
  operator: Operator,
  load: Load,
  weight: Weight,
  sample: Sample,
) -> Load {
  row.required(tx.execute_one<Load>("""
    update {turn.loads()}
    set gross_kg = {weight.gross_kg}, sample = {sample}, {finishing(operator, load, weight.tare_kg)}
    where id = {load.id} returning *
    """))
}

// ## In two steps: the truck comes in full, and leaves empty

data Arrival is Json { gross_kg: GrossKg, truck: PlainLabel }

fn weigh_in(operator: Operator, edit tx: Tx, id: Int, arrival: Arrival) -> Load {
  // What's saved is the result of this request's only draw, at the odds of the load's own group.
  claim draw.calls.size <= 1
  claim before save_gross(load: weighed, sample: saved) {
    any find_odds(_, group_id) returned one_in {
      group_id == weighed.group_id and draw(one_in) returned saved
    }
  }

  // The caller is shown the load as it was saved, and never a draw that wasn't.
  claim if succeeds { last save_gross returned saved and saved == result }

  turn = access.take_turn(edit tx, operator.caller.id)
  load = find_unweighed(edit tx, turn, id)
  other = tx.one<Int>("""
    select id from {turn.loads()}
    where in_yard and hauler_id = {load.hauler_id} and lower(truck) = lower({arrival.truck})
    """)
  if other is some(load_id) {
    fail error.conflict("That truck is in the yard with load {load_id}.", code: "truck_in_yard")
  }

  usual_tare_kg = tares.find_usual(edit tx, turn, load.hauler_id, arrival.truck)
  sample = draw(find_odds(edit tx, load.group_id))
  save_gross(edit tx, turn, operator, load, arrival, usual_tare_kg, sample)
}

fn save_gross(
  edit tx: Tx,
  turn: Turn,
  operator: Operator,
  load: Load,
  arrival: Arrival,
  usual_tare_kg: TruckKg?,
  sample: Sample,
) -> Load {
  row.required(tx.execute_one<Load>("""
    update {turn.loads()}
    set weighed_in_at = now(), weighed_in_by = {operator.caller.id.account}, in_yard = true,
      truck = {arrival.truck}, gross_kg = {arrival.gross_kg}, usual_tare_kg = {usual_tare_kg},
      sample = {sample}
    where id = {load.id} returning *
    """))
}

data Departure is Json {
  tare_kg: TruckKg? = none,
  use_usual: Bool = false,  // For a truck that left without crossing the scale.
  confirm: Bool = false,
  reason: Reason? = none,
}

// Returns the reason that a manager gave as they confirmed the tare, or none if nobody confirmed
// it.
fn Departure.confirmation(self, sender: Operator) -> Reason? {
  if @confirm and not access.has_role(sender.caller, :manager) { fail error.forbidden() }
  if @confirm != (@reason is not none) {
    fail error.bad_request("Send `confirm` and `reason` together, or neither.")
  }

  @reason
}

fn Departure.choice(self) -> tares.Choice {
  match (@tare_kg, @use_usual) {
    (some(tare_kg), false) => :scale(tare_kg)
    (none, true) => :usual
    else => fail error.bad_request("Send either `tare_kg` or `use_usual`.")
  }
}

// Finds a load that has its gross weight, and waits for its tare.
fn find_in_yard(edit tx: Tx, turn: Turn, id: Int) -> Load {
  load = loads.find_changeable(edit tx, turn, id)
  if load.gross_kg is none {
    fail error.conflict("That load hasn't been weighed in.", code: "not_weighed_in")
  }

  if load.tare_kg is not none { fail already_weighed() }
  load
}

fn weigh_out(operator: Operator, edit tx: Tx, id: Int, departure: Departure) -> Load {
  // A tare that's far from the usual one is only saved with a manager's reason in the load's log.
  claim before save_tare(load: weighed, tare_kg: saved) {
    if weighed.usual_tare_kg is some(usual) and not (usual - 500 <= saved <= usual + 500) {
      access.has_role(operator.caller, :manager)
        and corrections.log(load: weighed, action: :confirm_tare) returned _
    }
  }

  // So is any tare but the one that was sent, unless the truck was found to have three scale tares.
  claim before save_tare(load: weighed, tare_kg: saved) {
    departure.tare_kg == saved
      or tares.check_enough_tares(load: weighed) returned _
      or (access.has_role(operator.caller, :manager)
        and corrections.log(load: weighed, action: :confirm_tare) returned _)
  }

  confirmation = departure.confirmation(operator)
  choice = departure.choice()
  turn = access.take_turn(edit tx, operator.caller.id)
  load = find_in_yard(edit tx, turn, id)
  tare_kg = tares.accept(edit tx, turn, load, choice, is_confirmed: confirmation is not none)
  if confirmation is some(reason) {
    corrections.log(edit tx, turn, operator.caller, load, :confirm_tare, reason)
  }

  save_tare(edit tx, turn, operator, load, tare_kg, choice.source())
}

fn save_tare(
  edit tx: Tx,
  turn: Turn,
  operator: Operator,
  load: Load,
  tare_kg: TruckKg,
  source: TareSource,
) -> Load {
  row.required(tx.execute_one<Load>("""
    update {turn.loads()}
    set in_yard = false, tare_source = {source}, weigh_out_number = nextval('weigh_out_numbers'),
      {finishing(operator, load, tare_kg)}
    where id = {load.id} returning *
    """))
}
