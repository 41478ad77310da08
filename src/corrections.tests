import keys
import server/scenarios
import ./helpers {
  add_person, admin, measure_as, new_group, open_yard, refusal, test_keys, void, void_as, why,
  with_server,
}

with scenarios
with Keys, keys.KeyChecks = test_keys()

test "a voided load is neither stock nor a sample, and frees its ticket" {
  with_server(() => {
    yard = open_yard()
    pine = new_group(yard.season, "pine", one_in: 1)
    measured = yard.deliver("T-1", yard.ann, 40_000, "pine")
    awaiting = yard.deliver("T-2", yard.ann, 40_000, "pine")
    _ = yard.measure(measured, 50)
    for id in [measured, awaiting] { void(id) }
    expect admin().get("/groups/{pine}").int_at("samples.count") == 0
    expect admin().get("/stock").int_at("kg") == 0
    expect admin().get("/loads?sample=awaiting").int_at("items.size") == 0
    expect refusal(yard.measure(awaiting, 50)) == "409 load_voided"
    expect yard.record("T-1", yard.ann).status() == 201
  })
}

test "an operator can void a load only before it's weighed" {
  with_server(() => {
    yard = open_yard()
    unweighed = yard.record("T-1", yard.ann).int_at("id")
    weighed = yard.deliver("T-2", yard.ann, 40_000)
    expect void_as(yard.operator.client, weighed).status() == 403
    expect yard.operator.client.post("/loads/{unweighed}/void", `{"reason":" "}`).status() == 400
    expect void_as(yard.operator.client, unweighed).status() == 200
    expect refusal(yard.weigh(unweighed, 40_000)) == "409 load_voided"
  })
}

test "a reason has up to 1,000 characters, however many bytes they take" {
  with_server(() => {
    yard = open_yard()
    id = yard.deliver("T-1", yard.ann, 40_000)
    for (size, status) in [(1001, 400), (1000, 200)] {
      body = json.object().put("reason", "é".repeat(size)).finish()
      expect admin().post("/loads/{id}/void", body).status() == status
    }
  })
}

test "a load whose wood has left the pile can't be voided" {
  with_server(() => {
    yard = open_yard()
    id = yard.deliver("T-1", yard.ann, 40_000)
    _ = yard.withdraw(yard.spruce, 1)
    expect refusal(void_as(admin(), id)) == "409 not_in_pile"
  })
}

test "a manager mends or waives a sample, and its hauler can see why" {
  with_server(() => {
    yard = open_yard()
    pine = new_group(yard.season, "pine", one_in: 1)
    id = yard.deliver("T-1", yard.ann, 40_000, "pine")
    _ = measure_as(admin(), id, 5, confirm: true)
    mended = `{"m3":50,"reason":"a slip of the pen"}`
    expect yard.scaler.client.post("/loads/{id}/remeasure", mended).status() == 403
    expect refusal(admin().post("/loads/{id}/remeasure", mended.replace("50", "500")))
      == "422 impossible_volume"
    expect admin().post("/loads/{id}/remeasure", mended).status() == 200
    expect admin().get("/groups/{pine}").json_at("samples.m3") == "50.000"
    expect admin().post("/loads/{id}/waive", why).text_at("sample") == "waived"
    expect admin().get("/groups/{pine}").int_at("samples.count") == 0
    expect admin().get("/stock").int_at("kg") == 40_000

    log = yard.ann.client.get("/loads/{id}/corrections")
    expect log.text_at("items.0.reason") == "a slip of the pen" and log.int_at("items.size") == 2
    expect log.json_at("items.0.m3_before") == "5.000" and log.text_at("items.1.action") == "waive"
    expect add_person("bo", "hauler").client.get("/loads/{id}/corrections").status() == 404

    passed_over = yard.deliver("T-2", yard.ann, 40_000)
    expect refusal(admin().post("/loads/{passed_over}/waive", why)) == "409 not_a_sample"
    expect refusal(admin().post("/loads/{passed_over}/remeasure", mended)) == "409 not_measured"
  })
}
