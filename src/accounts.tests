import keys
import tasks
import server/scenarios { anonymous }
import ./helpers { add_person, admin, post_account, refusal, test_keys, with_server, with_token }

with scenarios
with Keys, keys.KeyChecks = test_keys()

test "only a manager adds accounts and hands out tokens" {
  with_server(() => {
    expect anonymous().get("/accounts").status() == 401
    for role in ["hauler", "scaler", "operator"] {
      person = add_person(role, role)
      expect person.client.get("/accounts").status() == 403
      expect person.client.post("/accounts", `{"name":"x","role":"manager"}`).status() == 403
      expect person.client.post("/accounts/1/token", "").status() == 403
    }

    expect add_person("mia", "manager").client.get("/accounts").int_at("items.size") == 5
  })
}

test "a token ends when it's replaced or revoked" {
  with_server(() => {
    (mia, max) = (add_person("mia", "manager"), add_person("max", "manager"))
    expect admin().post("/accounts/{mia.id}/token", "").status() == 201
    expect mia.client.get("/accounts").status() == 401
    expect max.client.get("/accounts").status() == 200
    expect admin().delete("/accounts/{max.id}/token").status() == 204
    expect max.client.get("/accounts").status() == 401
  })
}

test "asking twice for a token under one key makes two, and only the second works" {
  with_server(() => {
    ann = add_person("ann", "hauler")
    keyed = admin().with_header("idempotency-key", "k")
    replies = List.filled_by(2, _ => keyed.post("/accounts/{ann.id}/token", ""))
    expect replies.map(reply => reply.status()) == [201, 201]
    tokens = replies.map(reply => reply.text_at("token"))
    expect tokens[0] != tokens[1]
    expect tokens.map(token => with_token("ann", token).get("/loads").status()) == [401, 200]
  })
}

test "revoking a manager's token leaves the accounts that they made" {
  with_server(() => {
    mia = add_person("mia", "manager")
    id = mia.client.post("/accounts", `{"name":"max","role":"manager"}`).int_at("id")
    max = with_token("max", mia.client.post("/accounts/{id}/token", "").text_at("token"))
    expect admin().delete("/accounts/{mia.id}/token").status() == 204
    expect mia.client.get("/accounts").status() == 401 and max.get("/accounts").status() == 200
  })
}

test "a manager can't outlast their dismissal by asking for a new token" {
  set_time_limit(5m)
  with_server(() => {
    mia = add_person("mia", "manager")
    path = "/accounts/{mia.id}/token"
    replies = simulate(only: [], () => tasks.map_index(4, n => {
      if n == 3 { admin().delete(path) } else { mia.client.post(path, "") }
    }))

    // Either she was too late, or her new token has ended too.
    expect replies[3].status() == 204
    for renewed in replies[..3] {
      if renewed.status() == 401 { continue }
      again = anonymous().with_header("authorization", "Bearer {renewed.text_at("token")}")
      expect again.get("/accounts").status() == 401
    }
  })
}

test "the admin's token can't be replaced or revoked, and no reply says that it was" {
  with_server(() => {
    mia = add_person("mia", "manager").client
    for reply in [mia.post("/accounts/1/token", ""), mia.delete("/accounts/1/token")] {
      expect refusal(reply) == "409 admin_token"
    }
  })
}

test "a hauler's name is theirs alone, and other roles may share one" {
  with_server(() => {
    expect post_account("Acme", "hauler").status() == 201
    for name in ["Acme", "ACME"] {
      expect refusal(post_account(name, "hauler")) == "409 name_taken"
    }

    for name in ["Ac\u{ad}me", "Acme  Ltd"] {
      refused = post_account(name, "hauler")
      expect refused.status() == 400 and refused.text_at("field") == "name"
    }

    expect post_account("Acme Ltd", "hauler").status() == 201
    for role in ["operator", "scaler", "manager"] {
      for name in ["Acme", "Acme", "Acme  Ltd", "Boreal"] {
        expect post_account(name, role).status() == 201
      }
    }

    statuses = tasks.map_index(8, _ => post_account("Boreal", "hauler").status())
    expect statuses.sorted() == [201, 409, 409, 409, 409, 409, 409, 409]
  })
}
