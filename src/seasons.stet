// Seasons. New loads go to the one that's open. A closed one still takes samples, until it's final.
import error
import json { Json }
import sql { Row }
import server/db { Page, Tx }
import server/http { Created, SignedIn }
import server/owned
import server/row_ids { Id }
import server/verbs { Verbs }
import ./access { Login, Manager, Seasons, Turn }
import ./label { PlainLabel }
import ./query

pub fn add_routes(edit router: http.Router<Login>) {
  router.read("GET /seasons", list_seasons)
  router.change("POST /seasons", add_season)
  router.change("POST /seasons/:id/open", open_season)
  router.change("POST /seasons/:id/close", close_season)
}

pub type Status = closed | open | final
pub Status is Json
pub Status is Row

// `period` numbers the pay period that's under way. Each pay run begins the next.
pub data Season { id: Id<Seasons>, name: Text, status: Status, period: Int }
pub Season is Json
pub Season is Row

// Every change to a season, or to what decides its pay, finds the season by this function.
pub fn find_changeable(edit tx: Tx, _: Turn, id: Int) -> Season {
  season = error.found(tx.find<Season>(access.seasons(), id))
  if season.status == :final {
    fail error.conflict("That season is final.", code: "season_final")
  }

  season
}

fn list_seasons(
  _: SignedIn<Login>,
  paging: owned.Wanted<100>,
  _query: query.Paged,
) -> Page<Season> {
  db.page<Season>(access.seasons(), "id", paging.page())
}

data NewSeason is Json { name: PlainLabel }

fn add_season(manager: Manager, edit tx: Tx, new: NewSeason) -> Created<Season> {
  turn = access.take_turn(edit tx, manager.id)
  Created(
    tx.execute_one<Season>("""
      insert into {turn.seasons()} (name) values ({new.name}) on conflict do nothing returning *
      """)
      else fail error.conflict("A season has that name.", code: "name_taken")
  )
}

// This closes the season that was open, so the scale is never left without one.
fn open_season(manager: Manager, edit tx: Tx, id: Int) -> Season {
  turn = access.take_turn(edit tx, manager.id)
  season = find_changeable(edit tx, turn, id)
  tx.execute("update {turn.seasons()} set status = 'closed' where status = 'open'")
  set_status(edit tx, turn, season, :open)
}

fn close_season(manager: Manager, edit tx: Tx, id: Int) -> Season {
  turn = access.take_turn(edit tx, manager.id)
  season = find_changeable(edit tx, turn, id)
  set_status(edit tx, turn, season, :closed)
}

pub fn set_status(edit tx: Tx, turn: Turn, take season: Season, status: Status) -> Season {
  tx.must_change("update {turn.seasons()} set status = {status} where id = {season.id}")
  Season { ..season, status }
}
