import keys
import server/scenarios { anonymous }
import ./helpers { add_person, admin, test_keys, with_server }

with scenarios
with Keys, keys.KeyChecks = test_keys()

test "only a manager adds accounts and hands out tokens" {
  with_server(() => {
    expect anonymous().get("/accounts").status() == 401
    for role in ["hauler", "scaler", "operator"] {
      person = add_person(role, role)
      expect person.client.get("/accounts").status() == 403
      expect person.client.post("/accounts", `{"name":"x","role":"manager"}`).status() == 403
      expect person.client.post("/accounts/1/token", "").status() == 403
    }

    expect add_person("mia", "manager").client.get("/accounts").int_at("items.size") == 5
  })
}

test "a token ends when it's replaced or revoked" {
  with_server(() => {
    (mia, max) = (add_person("mia", "manager"), add_person("max", "manager"))
    expect admin().post("/accounts/{mia.id}/token", "").status() == 201
    expect mia.client.get("/accounts").status() == 401
    expect max.client.get("/accounts").status() == 200
    expect admin().delete("/accounts/{max.id}/token").status() == 204
    expect max.client.get("/accounts").status() == 401
  })
}
