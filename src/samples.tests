import keys
import tasks
import server/scenarios
import ./helpers { admin, new_group, open_yard, test_keys, with_server }

with scenarios
with Keys, keys.KeyChecks = test_keys()

test "a group is provisional until it has enough samples, and then uses their totals" {
  with_server(() => {
    yard = open_yard()
    pine = new_group(yard.season, "pine", one_in: 1)
    small = yard.deliver("T-1", yard.ann, 10_000, "pine")
    large = yard.deliver("T-2", yard.ann, 40_000, "pine")
    _ = yard.deliver("T-3", yard.ann, 30_000, "pine")
    expect yard.measure(small, 15).text_at("sample") == "measured"
    expect admin().get("/groups/{pine}").json_at("ratio")
      == `{"m3_per_tonne":1.200000,"provisional":true}`

    _ = yard.measure(large, 40)
    shown = yard.ann.client.get("/groups/{pine}")
    expect shown.json_at("samples") == `{"count":2,"kg":50000,"m3":55.000}`
    expect shown.json_at("ratio") == `{"m3_per_tonne":1.100000,"provisional":false}`
    expect admin().get("/groups").json_at("items.0.ratio.provisional") == "true"  // the spruce
  })
}

test "only a selected load is measured, once, and by a scaler" {
  with_server(() => {
    yard = open_yard()
    _ = new_group(yard.season, "pine", one_in: 1)
    passed_over = yard.deliver("T-1", yard.ann, 40_000)
    unweighed = yard.record("T-2", yard.ann, "pine").int_at("id")
    expect yard.measure(passed_over, 50).text_at("code") == "not_awaiting"
    expect yard.measure(unweighed, 50).body == yard.measure(passed_over, 50).body

    id = yard.deliver("T-3", yard.ann, 40_000, "pine")
    for other in [yard.operator.client, yard.ann.client] {
      expect other.post("/loads/{id}/measurement", `{"m3":50}`).status() == 403
    }

    expect yard.measure(id, 0).status() == 400
    expect yard.measure(id, 400.001).text_at("code") == "impossible_volume"
    expect tasks.map_index(2, _ => yard.measure(id, 400).status()).sorted() == [200, 409]
  })
}
