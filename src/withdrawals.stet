// Wood that leaves a pile, as for the mill. It changes the stock, and never anyone's pay.
import error
import json { Json }
import sql { Row }
import server/db { Page, Tx }
import server/http { Created }
import server/owned
import server/row
import server/verbs { Verbs }
import ./access { Employee, Login, Manager, Operator }
import ./conversion { TotalKg }
import ./query
import ./stock

pub fn add_routes(edit router: http.Router<Login>) {
  router.read("GET /withdrawals", list_withdrawals)
  router.change("POST /withdrawals", withdraw)
  router.change("POST /withdrawals/:id/void", void_withdrawal)
}

data Withdrawal is Json, Row {
  id: Int,
  pile_id: Int,
  group_id: Int,
  kg: Int,
  recorded_at: Moment,
  recorded_by: Int,
  voided_at: Moment?,
}

data Filter is http.Query { pile_id: Int? = none }

fn list_withdrawals(
  _: Employee,
  filter: Filter,
  paging: owned.Wanted<100>,
  _query: query.Paged<Filter>,
) -> Page<Withdrawal> {
  var rows = access.withdrawals()
  if filter.pile_id is some(id) { rows = rows.where("pile_id = {id}") }
  db.page<Withdrawal>(rows, "id", paging.page())
}

type WithdrawnKg = TotalKg where it > 0
data NewWithdrawal is Json { pile_id: Int, group_id: Int, kg: WithdrawnKg }

// The group may be of any season, since wood can lie in the yard after its season is final.
fn withdraw(operator: Operator, edit tx: Tx, new: NewWithdrawal) -> Created<Withdrawal> {
  turn = access.take_turn(edit tx, operator.caller.id)
  stock.check_holds(edit tx, turn, new.pile_id, new.group_id, new.kg)
  Created(row.required(tx.execute_one<Withdrawal>("""
    insert into {turn.withdrawals()} (pile_id, group_id, kg, recorded_by)
    values ({new.pile_id}, {new.group_id}, {new.kg}, {operator.caller.id.account})
    returning *
    """)))
}

fn void_withdrawal(manager: Manager, edit tx: Tx, id: Int) -> Withdrawal {
  turn = access.take_turn(edit tx, manager.id)
  error.found(tx.execute_one<Withdrawal>("""
    update {turn.withdrawals()} set voided_at = coalesce(voided_at, now())
    where id = {id} returning *
    """))
}
