import keys
import server/scenarios
import ./helpers { add_person, admin, new_group, open_yard, test_keys, with_server }

with scenarios
with Keys, keys.KeyChecks = test_keys()

test "a hauler sees a sample's adjustment before the next statement" {
  with_server(() => {
    yard = open_yard()
    bo = add_person("bo", "hauler")
    path = "/seasons/{yard.season}/earnings/{yard.ann.id}"
    expect yard.ann.client.get(path).json_at("owed") == "0.00"

    _ = new_group(yard.season, "pine", one_in: 1)
    first = yard.deliver("T-1", yard.ann, 40_000, "pine")
    _ = yard.run_pay()
    for ticket in ["T-2", "T-3"] {
      _ = yard.measure(yard.deliver(ticket, bo, 40_000, "pine"), 52)
    }

    seen = yard.ann.client.get(path)
    expect seen.json_at("owed") == "1040.00" and seen.json_at("stated") == "960.00"
    expect seen.json_at("pending.sample_adjustment") == "80.00" and seen.int_at("lines.size") == 1
    expect admin().get(path).body == seen.body
    expect bo.client.get(path).status() == 404 and yard.scaler.client.get(path).status() == 403
    expect admin().get("/seasons/{yard.season}/earnings/{yard.scaler.id}").status() == 404

    _ = yard.measure(first, 52)
    expect yard.finalize().status() == 201
    settled = yard.ann.client.get(path)
    expect settled.json_at("stated") == "1040.00" and settled.json_at("final") == "true"
  })
}
