import keys
import server/scenarios
import ./helpers { admin, new_group, new_pile, open_yard, test_keys, with_server }

with scenarios
with Keys, keys.KeyChecks = test_keys()

test "samples revise the volume of every pile that holds their group" {
  with_server(() => {
    yard = open_yard()
    (south, empty) = (new_pile("South"), new_pile("Empty"))
    _ = new_group(yard.season, "pine", one_in: 1)
    _ = yard.deliver("T-1", yard.ann, 30_000)
    first = yard.deliver("T-2", yard.ann, 40_000, "pine")
    second = yard.deliver("T-3", yard.ann, 20_000, "pine", south)
    _ = yard.record("not weighed", yard.ann)
    expect admin().get("/stock").json_at("m3") == "108.000"
    expect admin().get("/piles/{south}").json_at("provisional") == "true"

    _ = yard.measure(first, 62)
    _ = yard.measure(second, 28)
    stock = admin().get("/stock")
    expect stock.int_at("kg") == 90_000 and stock.json_at("m3") == "126.000"
    expect stock.int_at("piles.size") == 2 and stock.json_at("provisional") == "true"
    expect stock.json_at("piles.0.m3") == "96.000"
      and stock.json_at("piles.0.provisional") == "true"
    expect stock.json_at("piles.1.m3") == "30.000"
      and stock.json_at("piles.1.provisional") == "false"
    expect admin().get("/piles/{south}").body == stock.json_at("piles.1")
    expect admin().get("/piles/{empty}").json_at("m3") == "0.000"
    expect yard.ann.client.get("/stock").status() == 403
  })
}
