// Truck loads, as a scale operator records them and everyone reads them.
import error
import json { Json }
import sql { Row }
import server/db { Page, Tx }
import server/http { Created, SignedIn }
import server/owned
import server/row
import server/row_ids { Id }
import server/verbs { Verbs }
import ./access { Loads, Login, Operator, Turn }
import ./conversion { CubicMetres }
import ./holders
import ./label { Label, PlainLabel }
import ./piles { Pile }
import ./query
import ./seasons

pub fn add_routes(edit router: http.Router<Login>) {
  router.read("GET /loads", list_loads)
  router.read("GET /loads/:id", show_load)

  // A ticket with no ASCII in it may have to be compared with many others.
  router.with(http.Options { cpu: 10s }, group => { group.change("POST /loads", record_load) })
}

pub type Sample = not_selected | awaiting | measured | waived
pub Sample is Json
pub Sample is Row

pub type TareSource = scale | usual
pub TareSource is Json
pub TareSource is Row

// Any weight of a truck or its load, including those that older builds saved.
pub type TruckKg = Int where 1 <= it <= 500_000

pub data Load {
  id: Id<Loads>,
  ticket: Text,
  season_id: Int,
  group_id: Int,
  hauler_id: Int,
  pile_id: Int,
  recorded_at: Moment,
  recorded_by: Int,

  // These are only for a load that's weighed in two steps.
  truck: Text?,
  weighed_in_at: Moment?,
  weighed_in_by: Int?,
  usual_tare_kg: TruckKg?,  // As it stood at the weigh-in.
  tare_source: TareSource?,
  in_yard: Bool,  // It has been weighed in, and not yet weighed out or voided.

  // These two are saved together.
  gross_kg: Int?,
  sample: Sample?,

  // These are none until the load has its tare too.
  weighed_at: Moment?,
  weighed_by: Int?,
  tare_kg: Int?,
  net_kg: TruckKg?,
  period: Int?,  // The pay period that it got its tare in, whose statement pays for it.

  measured_m3: CubicMetres?,
  measured_by: Int?,
  voided_at: Moment?,
}

pub Load is Json
pub Load is Row

// Some columns that an update of a load sets.
pub type Changes = sql.Assign<Loads, sql.Everyone>

// Fails if the load has been voided, or its season is final.
pub fn find_changeable(edit tx: Tx, turn: Turn, id: Int) -> Load {
  load = error.found(tx.find<Load>(turn.loads(), id))
  _ = seasons.find_changeable(edit tx, turn, load.season_id)
  if load.voided_at is not none {
    fail error.conflict("That load has been voided.", code: "load_voided")
  }

  load
}

// A driver who knew that their load was a sample could leave heavy, and raise its group's ratio.
fn Load.view(take self, user: SignedIn<Login>) -> Load {
  claim if access.has_role(user, :hauler) and (old self).tare_kg is none {
    result == Load { ..old self, sample: none }
  } else {
    result == old self
  }

  if access.has_role(user, :hauler) and @tare_kg is none {
    Load { ..self, sample: none }
  } else {
    self
  }
}

data Filter is http.Query {
  season_id: Int? = none,
  group_id: Int? = none,
  hauler_id: Int? = none,
  pile_id: Int? = none,
  period: Int? = none,
  ticket: Label? = none,
  truck: Label? = none,
  in_yard: Bool? = none,
  sample: Sample? = none,
}

fn list_loads(
  user: SignedIn<Login>,
  filter: Filter,
  paging: owned.Wanted<100>,
  _query: query.Paged<Filter>,
) -> Page<Load> {
  var rows = access.loads_seen_by(user)
  if filter.season_id is some(id) { rows = rows.where("season_id = {id}") }
  if filter.group_id is some(id) { rows = rows.where("group_id = {id}") }
  if filter.hauler_id is some(id) { rows = rows.where("hauler_id = {id}") }
  if filter.pile_id is some(id) { rows = rows.where("pile_id = {id}") }
  if filter.period is some(period) { rows = rows.where("period = {period}") }
  if filter.ticket is some(ticket) { rows = rows.where("lower(ticket) = lower({ticket})") }
  if filter.truck is some(truck) { rows = rows.where("lower(truck) = lower({truck})") }
  if filter.in_yard is some(in_yard) {
    rows = rows.where(if in_yard { "in_yard" } else { "not in_yard" })
  }

  if filter.sample is some(sample) {
    rows = rows.where("sample = {sample}")

    // A match would give away what `view` hides.
    if access.has_role(user, :hauler) { rows = rows.where("tare_kg is not null") }
  }

  page = db.page<Load>(rows, "id", paging.page())
  Page { items: page.items.map(load => load.view(user)), next: page.next }
}

fn show_load(user: SignedIn<Login>, id: Int, _query: query.Empty) -> Load {
  error.found(db.find<Load>(access.loads_seen_by(user), id)).view(user)
}

data NewLoad is Json {
  ticket: PlainLabel,
  species: Label,
  cutting_area: Label,
  hauler_id: Int,
  pile_id: Int,
  season_id: Int? = none,  // Only a manager may name one.
}

// Returns the id of the season that takes a new load: the one that's named, or else the open one.
fn choose_season(edit tx: Tx, turn: Turn, named: Int?) -> Int {
  if named is some(id) {
    season = seasons.find_changeable(edit tx, turn, id) catch error.Error { status: 404, .. } {
      fail error.new(422, "There's no such season.", code: "unknown_season")
    }

    return season.id.value
  }

  tx.one<Int>("select id from {access.seasons()} where status = 'open'")
    else fail error.conflict("No season is open.", code: "no_open_season")
}

fn record_load(operator: Operator, edit tx: Tx, new: NewLoad) -> Created<Load> {
  if new.season_id is not none and not access.has_role(operator.caller, :manager) {
    fail error.forbidden()
  }

  turn = access.take_turn(edit tx, operator.caller.id)
  season_id = choose_season(edit tx, turn, new.season_id)
  group_id = tx.one<Int>("""
    select id from {access.groups()}
    where season_id = {season_id}
      and lower(species) = lower({new.species}) and lower(cutting_area) = lower({new.cutting_area})
    """)
    else fail error.new(422, "The season has no such group.", code: "unknown_group")

  hauler_id = tx.one<Int>("select id from {access.haulers()} where id = {new.hauler_id}")
    else fail error.new(422, "There's no such hauler.", code: "unknown_hauler")

  pile = tx.find<Pile>(access.piles(), new.pile_id)
    else fail error.new(422, "There's no such pile.", code: "unknown_pile")

  if holders.find_load(edit tx, turn, new.ticket) is some(load_id) {
    fail error.conflict("Load {load_id} has that ticket.", code: "ticket_taken")
  }

  Created(row.required(tx.execute_one<Load>("""
    insert into {turn.loads()} (ticket, season_id, group_id, hauler_id, pile_id, recorded_by)
    values (
      {new.ticket}, {season_id}, {group_id}, {hauler_id}, {pile.id}, {operator.caller.id.account})
    returning *
    """)))
}
