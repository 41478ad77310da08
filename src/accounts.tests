import keys
import tasks
import server/scenarios { anonymous }
import ./helpers { add_person, admin, test_keys, with_server }

with scenarios
with Keys, keys.KeyChecks = test_keys()

test "only a manager adds accounts and hands out tokens" {
  with_server(() => {
    expect anonymous().get("/accounts").status() == 401
    for role in ["hauler", "scaler", "operator"] {
      person = add_person(role, role)
      expect person.client.get("/accounts").status() == 403
      expect person.client.post("/accounts", `{"name":"x","role":"manager"}`).status() == 403
      expect person.client.post("/accounts/1/token", "").status() == 403
    }

    expect add_person("mia", "manager").client.get("/accounts").int_at("items.size") == 5
  })
}

test "a token ends when it's replaced or revoked" {
  with_server(() => {
    (mia, max) = (add_person("mia", "manager"), add_person("max", "manager"))
    expect admin().post("/accounts/{mia.id}/token", "").status() == 201
    expect mia.client.get("/accounts").status() == 401
    expect max.client.get("/accounts").status() == 200
    expect admin().delete("/accounts/{max.id}/token").status() == 204
    expect max.client.get("/accounts").status() == 401
  })
}

test "a manager can't outlast their dismissal by asking for a new token" {
  set_time_limit(5m)
  with_server(() => {
    mia = add_person("mia", "manager")
    path = "/accounts/{mia.id}/token"
    replies = simulate(only: [], () => tasks.map_index(4, n => {
      if n == 3 { admin().delete(path) } else { mia.client.post(path, "") }
    }))

    // Either she was too late, or her new token has ended too.
    expect replies[3].status() == 204
    for renewed in replies[..3] {
      if renewed.status() == 401 { continue }
      again = anonymous().with_header("authorization", "Bearer {renewed.text_at("token")}")
      expect again.get("/accounts").status() == 401
    }
  })
}

test "the admin's token can't be replaced or revoked, and no reply says that it was" {
  with_server(() => {
    mia = add_person("mia", "manager").client
    for reply in [mia.post("/accounts/1/token", ""), mia.delete("/accounts/1/token")] {
      expect reply.status() == 409 and reply.text_at("code") == "admin_token"
    }
  })
}
