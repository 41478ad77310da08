import keys
import tasks
import server/scenarios
import ./helpers { admin, new_group, new_pile, open_yard, refusal, test_keys, void_as, with_server }

with scenarios
with Keys, keys.KeyChecks = test_keys()

test "a withdrawal takes wood off a pile, and voiding it puts that back" {
  with_server(() => {
    yard = open_yard()
    _ = yard.deliver("T-1", yard.ann, 40_000)
    id = yard.withdraw(yard.spruce, 15_000).int_at("id")
    expect admin().get("/piles/{yard.pile}").json_at("m3") == "30.000"
    expect refusal(yard.withdraw(yard.spruce, 25_001)) == "409 not_in_pile"
    expect yard.withdraw(yard.spruce, 25_000).status() == 201
    expect admin().get("/stock").int_at("piles.size") == 0

    for _ in 0..2 {
      expect admin().post("/withdrawals/{id}/void", "").status() == 200
    }

    expect admin().get("/stock").int_at("kg") == 15_000
    expect admin().get("/withdrawals?pile_id={yard.pile}").int_at("items.size") == 2
  })
}

test "a pile gives out only its own wood, even to several at once" {
  with_server(() => {
    yard = open_yard()
    _ = yard.deliver("T-1", yard.ann, 40_000)
    expect refusal(yard.withdraw(new_group(yard.season, "pine"), 1)) == "409 not_in_pile"
    expect refusal(yard.withdraw(yard.spruce, 1, new_pile("South"))) == "409 not_in_pile"
    expect yard.withdraw(yard.spruce, -1).status() == 400
    statuses = tasks.map_index(4, _ => yard.withdraw(yard.spruce, 15_000).status())
    expect statuses.sorted() == [201, 201, 409, 409]
  })
}

test "wood can't be both withdrawn and voided" {
  set_time_limit(5m)
  with_server(() => {
    yard = open_yard()
    id = yard.deliver("T-1", yard.ann, 40_000)
    statuses = simulate(only: [], () => tasks.map_index(2, n => {
      if n == 0 {
        yard.withdraw(yard.spruce, 15_000).status()
      } else {
        void_as(admin(), id).status()
      }
    }))

    expect statuses == [201, 409] or statuses == [409, 200]
    expect admin().get("/stock").int_at("kg") == if statuses[0] == 201 { 25_000 } else { 0 }
  })
}
