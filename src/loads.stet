// Truck loads, as a scale operator records them.
import error
import json { Json }
import sql { Row }
import server/db { Page, Tx }
import server/http { Created, SignedIn }
import server/owned
import server/row_ids { Id }
import server/verbs { Verbs }
import ./access { Loads, Operator }
import ./label { Label }
import ./piles { Pile }

pub fn add_routes(edit router: http.Router<Text>) {
  router.read("GET /loads", list_loads)
  router.read("GET /loads/:id", show_load)
  router.change("POST /loads", record_load)
}

pub data Load {
  id: Id<Loads>,
  ticket: Text,
  season_id: Int,
  group_id: Int,
  hauler_id: Int,
  pile_id: Int,
  recorded_at: Moment,
  recorded_by: Int,
}

pub Load is Json
pub Load is Row

data Filter is http.Query {
  season_id: Int? = none,
  group_id: Int? = none,
  hauler_id: Int? = none,
  pile_id: Int? = none,
  ticket: Label? = none,
}

fn list_loads(user: SignedIn<Text>, filter: Filter, paging: owned.Wanted<100>) -> Page<Load> {
  var rows = access.loads_seen_by(user)
  if filter.season_id is some(id) { rows = rows.where("season_id = {id}") }
  if filter.group_id is some(id) { rows = rows.where("group_id = {id}") }
  if filter.hauler_id is some(id) { rows = rows.where("hauler_id = {id}") }
  if filter.pile_id is some(id) { rows = rows.where("pile_id = {id}") }
  if filter.ticket is some(ticket) { rows = rows.where("lower(ticket) = lower({ticket})") }
  db.page<Load>(rows, "id", paging.page())
}

fn show_load(user: SignedIn<Text>, id: Int) -> Load {
  error.found(db.find<Load>(access.loads_seen_by(user), id))
}

data NewLoad is Json {
  ticket: Label,
  species: Label,
  cutting_area: Label,
  hauler_id: Int,
  pile_id: Int,
}

fn record_load(operator: Operator, edit tx: Tx, new: NewLoad) -> Created<Load> {
  turn = access.take_turn(edit tx)
  season_id = tx.one<Int>("select id from {access.seasons()} where status = 'open'")
    else fail error.conflict("No season is open.", code: "no_open_season")

  group_id = tx.one<Int>("""
    select id from {access.groups()}
    where season_id = {season_id}
      and lower(species) = lower({new.species}) and lower(cutting_area) = lower({new.cutting_area})
    """)
    else fail error.new(422, "The open season has no such group.", code: "unknown_group")

  hauler_id = tx.one<Int>("select id from {access.haulers()} where id = {new.hauler_id}")
    else fail error.new(422, "There's no such hauler.", code: "unknown_hauler")

  pile = tx.find<Pile>(access.piles(), new.pile_id)
    else fail error.new(422, "There's no such pile.", code: "unknown_pile")

  Created(
    tx.execute_one<Load>("""
      insert into {turn.loads()} (ticket, season_id, group_id, hauler_id, pile_id, recorded_by)
      values (
        {new.ticket}, {season_id}, {group_id}, {hauler_id}, {pile.id},
        {access.account_id(operator.caller)})
      on conflict do nothing returning *
      """)
      else fail error.conflict("This season has a load with that ticket.", code: "ticket_taken")
  )
}
