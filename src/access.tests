import keys
import server/access_test { Customer }
import server/request_search
import server/scenarios
import ./helpers {
  Yard, add_person, admin, new_group, new_pile, new_season, open_yard, test_keys, why, with_server,
}

with scenarios
with Keys, keys.KeyChecks = test_keys()

// All haulers share the open season and its group.
fn with_open_season(scene: fn()) {
  with_server(() => {
    season = new_season("Winter")
    _ = admin().post("/seasons/{season}/open", "")
    _ = new_group(season, "spruce", one_in: 1)
    _ = new_pile("North")
    scene()
  })
}

fn set_up_hauler(name: Str) -> Customer {
  (operator, scaler) = (add_person("olga", "operator"), add_person("sam", "scaler"))
  hauler = add_person(name, "hauler")
  yard = Yard { season: 1, spruce: 1, pile: 1, operator, scaler, ann: hauler }
  measured = yard.deliver("{name}-1", hauler, 40_000)
  _ = yard.run_pay()
  _ = yard.measure(measured, 48)
  _ = admin().post("/loads/{measured}/remeasure", "\{\"m3\":48,\"reason\":\"{name} asked\"}")
  _ = admin().post("/loads/{yard.deliver("{name}-2", hauler, 30_000)}/waive", why)
  _ = yard.run_pay()
  _ = yard.withdraw(yard.spruce, 1000)
  for path in ["/loads", "/statements"] {
    _ = hauler.client.get("{path}?after={hauler.client.get("{path}?limit=1").text_at("next")}")
  }

  _ = hauler.client.get("/seasons/1/earnings/{hauler.id}")
  Customer {
    people: [hauler.client],
    staff: [admin(), operator.client, scaler.client],
    staff_only: [
      "/accounts/*",
      "/haulers",
      "/piles/*",
      "/stock",
      "/withdrawals/*",
      "POST /seasons/*",
      "POST PATCH /groups/*",
      "POST /loads/*",
    ],
    refused: [
      (
        operator.client,
        "POST PATCH DELETE /* except /piles /withdrawals /loads /loads/:id/weight /loads/:id/void",
      ),
      (scaler.client, "POST PATCH DELETE /* except /loads/:id/measurement"),
      (operator.client, "/statements/*"),
      (scaler.client, "/statements/*"),
    ],
  }
}

// This finds each route by itself, including any that are added later.
test "each route keeps haulers apart, and staff to their roles" {
  set_time_limit(10m)
  access_test.run(with_open_season, set_up_hauler, [
    :shared("GET /seasons"),
    :shared("GET /groups/*"),
    :shared_input("GET /seasons/:season_id/earnings/:hauler_id", "season_id"),
  ])
}

test "no sequence of requests breaks a rule or gets a 500" (seed: request_search.Seed) {
  set_time_limit(10m)
  request_search.run(with_open_season, seed, set_up_hauler)
}

// The test of each route can't try these, since each works only once.
test "staff can't do one another's jobs" {
  with_server(() => {
    yard = open_yard()
    _ = new_group(yard.season, "pine", one_in: 1)
    id = yard.record("T-1", yard.ann, "pine").int_at("id")
    weight = `{"gross_kg":58000,"tare_kg":18000}`
    expect yard.scaler.client.post("/loads/{id}/weight", weight).status() == 403
    expect yard.operator.client.post("/loads/{id}/weight", weight).status() == 200
    for other in [yard.operator.client, yard.scaler.client] {
      expect other.post("/loads/{id}/waive", why).status() == 403
    }
  })
}
