import keys
import tasks
import server/scenarios
import ./helpers {
  admin, measure_as, new_group, open_sampled_yard, open_yard, refusal, remeasure_as, test_keys,
  with_server,
}

with scenarios
with Keys, keys.KeyChecks = test_keys()

test "a group is provisional until it has enough samples, and then uses their totals" {
  with_server(() => {
    yard = open_yard()
    pine = new_group(yard.season, "pine", one_in: 1)
    small = yard.deliver("T-1", yard.ann, 10_000, "pine")
    large = yard.deliver("T-2", yard.ann, 40_000, "pine")
    _ = yard.deliver("T-3", yard.ann, 30_000, "pine")
    expect yard.measure(small, 15).text_at("sample") == "measured"
    expect admin().get("/groups/{pine}").json_at("ratio")
      == `{"m3_per_tonne":1.200000,"provisional":true}`

    _ = yard.measure(large, 40)
    shown = yard.ann.client.get("/groups/{pine}")
    expect shown.json_at("samples") == `{"count":2,"kg":50000,"m3":55.000}`
    expect shown.json_at("ratio") == `{"m3_per_tonne":1.100000,"provisional":false}`
    expect admin().get("/groups").json_at("items.0.ratio.provisional") == "true"  // the spruce
  })
}

test "only a selected load is measured, once, and by a scaler" {
  with_server(() => {
    yard = open_yard()
    _ = new_group(yard.season, "pine", one_in: 1)
    passed_over = yard.deliver("T-1", yard.ann, 40_000)
    unweighed = yard.record("T-2", yard.ann, "pine").int_at("id")
    expect refusal(yard.measure(passed_over, 50)) == "409 not_awaiting"
    expect yard.measure(unweighed, 50).body == yard.measure(passed_over, 50).body

    id = yard.deliver("T-3", yard.ann, 40_000, "pine")
    for other in [yard.operator.client, yard.ann.client] {
      expect other.post("/loads/{id}/measurement", `{"m3":50}`).status() == 403
    }

    expect yard.measure(id, 0).status() == 400
    expect refusal(yard.measure(id, 400.001)) == "422 impossible_volume"
    expect tasks.map_index(2, _ => yard.measure(id, 50).status()).sorted() == [200, 409]

    lightest = yard.deliver("T-4", yard.ann, 40_000, "pine")
    expect measure_as(admin(), lightest, 400, confirm: true).status() == 200
  })
}

test "a volume that's under half or over double the fallback's is refused" {
  with_server(() => {
    yard = open_sampled_yard()
    first = yard.deliver("T-1", yard.ann, 40_000)
    second = yard.deliver("T-2", yard.ann, 40_000)
    for reply in [
      yard.measure(first, 4.8),
      yard.measure(first, 23.999),
      yard.measure(first, 96.001),
    ] {
      expect refusal(reply) == "422 unlikely_volume"
    }

    expect admin().get("/loads/{first}").text_at("sample") == "awaiting"
    expect yard.measure(first, 24).status() == 200
    expect admin().get("/groups/{yard.spruce}").json_at("ratio.m3_per_tonne") == "0.600000"

    // That's four times the samples' ratio, but it's the fallback that counts.
    expect yard.measure(second, 96).status() == 200
    expect admin().get("/groups/{yard.spruce}").json_at("ratio.m3_per_tonne") == "1.500000"
  })
}

test "a manager can confirm an unlikely volume, but not an impossible one" {
  with_server(() => {
    yard = open_sampled_yard()
    id = yard.deliver("T-1", yard.ann, 40_000)
    expect measure_as(yard.scaler.client, id, 20, confirm: true).status() == 403
    expect refusal(measure_as(admin(), id, 20)) == "422 unlikely_volume"
    expect measure_as(admin(), id, 20, confirm: true).status() == 200
    expect yard.run_pay().json_at("statements.0.amounts.payment") == "400.00"

    expect refusal(remeasure_as(admin(), id, 100)) == "422 unlikely_volume"
    expect refusal(remeasure_as(admin(), id, 400.001, confirm: true)) == "422 impossible_volume"
    expect remeasure_as(yard.scaler.client, id, 100, confirm: true).status() == 403
    expect admin().get("/loads/{id}/corrections").int_at("items.size") == 0

    expect remeasure_as(admin(), id, 100, confirm: true).status() == 200
    run = yard.run_pay()
    expect run.json_at("statements.0.amounts.sample_adjustment") == "1600.00"
    expect run.json_at("statements.0.owed") == "2000.00"
  })
}
