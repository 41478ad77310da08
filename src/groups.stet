// A group is one species from one cutting area in one season. It has its own ratio and pay rate.
import error
import json { Json }
import sql { Row }
import server/db { Page, Tx }
import server/http { Created, SignedIn }
import server/owned
import server/row_ids { Id }
import server/verbs { Verbs }
import ./access { Groups, Manager }
import ./conversion { MinSamples, Ratio }
import ./label { Label }
import ./pay { Rate }
import ./seasons

pub fn add_routes(edit router: http.Router<Text>) {
  router.read("GET /groups", list_groups)
  router.read("GET /groups/:id", show_group)
  router.change("POST /groups", declare_group)
}

pub type OneIn = Int where 1 <= it <= 1_000_000
type Fallback = Ratio where it > 0

pub data Group {
  id: Id<Groups>,
  season_id: Int,
  species: Text,
  cutting_area: Text,
  fallback_m3_per_tonne: Ratio,
  min_samples: MinSamples,
  dollars_per_m3: Rate,
  sample_one_in: OneIn,
}

pub Group is Json
pub Group is Row

data Filter is http.Query { season_id: Int? = none }

fn list_groups(_: SignedIn<Text>, filter: Filter, paging: owned.Wanted<100>) -> Page<Group> {
  var rows = access.groups()
  if filter.season_id is some(season_id) { rows = rows.where("season_id = {season_id}") }
  db.page<Group>(rows, "id", paging.page())
}

fn show_group(_: SignedIn<Text>, id: Int) -> Group {
  error.found(db.find<Group>(access.groups(), id))
}

data NewGroup is Json {
  season_id: Int,
  species: Label,
  cutting_area: Label,
  fallback_m3_per_tonne: Fallback,
  min_samples: MinSamples,
  dollars_per_m3: Rate,
  sample_one_in: OneIn,
}

fn declare_group(_: Manager, edit tx: Tx, new: NewGroup) -> Created<Group> {
  turn = access.take_turn(edit tx)
  season = seasons.find_changeable(edit tx, turn, new.season_id)
  Created(
    tx.execute_one<Group>("""
      insert into {turn.groups()} (
        season_id, species, cutting_area,
        fallback_m3_per_tonne, min_samples, dollars_per_m3, sample_one_in)
      values (
        {season.id}, {new.species}, {new.cutting_area},
        {new.fallback_m3_per_tonne}, {new.min_samples}, {new.dollars_per_m3}, {new.sample_one_in})
      on conflict do nothing returning *
      """)
      else fail error.conflict("The season already has that group.", code: "group_exists")
  )
}
