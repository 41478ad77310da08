import keys
import server/scenarios
import ./helpers { add_person, refusal, test_keys, with_server }

with scenarios
with Keys, keys.KeyChecks = test_keys()

test "operators add piles, and haulers don't see them" {
  with_server(() => {
    operator = add_person("olga", "operator").client
    scaler = add_person("sam", "scaler").client
    expect operator.post("/piles", `{"name":"North"}`).status() == 201
    expect refusal(operator.post("/piles", `{"name":"north"}`)) == "409 name_taken"
    expect scaler.post("/piles", `{"name":"South"}`).status() == 403
    expect scaler.get("/piles").int_at("items.size") == 1
    expect add_person("ann", "hauler").client.get("/piles").status() == 403
  })
}
