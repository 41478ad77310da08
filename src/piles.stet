// The yard's log piles.
import error
import json { Json }
import sql { Row }
import server/db { Page, Tx }
import server/http { Created }
import server/owned
import server/row_ids { Id }
import server/verbs { Verbs }
import ./access { Employee, Login, Operator, Piles }
import ./label { PlainLabel }
import ./query

pub fn add_routes(edit router: http.Router<Login>) {
  router.read("GET /piles", list_piles)
  router.change("POST /piles", add_pile)
}

pub data Pile { id: Id<Piles>, name: Text }
pub Pile is Json
pub Pile is Row

fn list_piles(_: Employee, paging: owned.Wanted<100>, _query: query.Paged) -> Page<Pile> {
  db.page<Pile>(access.piles(), "id", paging.page())
}

data NewPile is Json { name: PlainLabel }

fn add_pile(operator: Operator, edit tx: Tx, new: NewPile) -> Created<Pile> {
  turn = access.take_turn(edit tx, operator.caller.id)
  Created(
    tx.execute_one<Pile>("""
      insert into {turn.piles()} (name) values ({new.name}) on conflict do nothing returning *
      """)
      else fail error.conflict("A pile has that name.", code: "name_taken")
  )
}
