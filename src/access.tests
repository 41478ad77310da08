import json
import keys
import server/access_test { Customer }
import server/request_search
import server/scenarios { Reply, anonymous }
import server/two_worlds
import ./helpers {
  Yard, add_person, admin, measure_as, new_group, new_pile, new_season, open_yard, test_keys, void,
  why, with_server,
}
import ./loads { Sample }

with scenarios
with Keys, keys.KeyChecks = test_keys()

// All haulers share the open season and its group.
fn with_open_season(scene: fn()) {
  with_server(() => {
    season = new_season("Winter")
    _ = admin().post("/seasons/{season}/open", "")
    _ = new_group(season, "spruce", one_in: 1)
    _ = new_pile("North")
    scene()
  })
}

fn set_up_hauler(name: Str) -> Customer {
  (operator, scaler) = (add_person("olga", "operator"), add_person("sam", "scaler"))
  hauler = add_person(name, "hauler")
  yard = Yard { season: 1, spruce: 1, pile: 1, operator, scaler, ann: hauler }
  measured = yard.deliver("{name}-1", hauler, 40_000)
  _ = yard.run_pay()
  _ = yard.measure(measured, 48)
  _ = admin().post("/loads/{measured}/remeasure", "\{\"m3\":48,\"reason\":\"{name} asked\"}")
  _ = admin().post("/loads/{yard.deliver("{name}-2", hauler, 30_000)}/waive", why)
  in_two_steps = yard.arrive("{name}-3", "{name}'s truck")
  _ = yard.weigh_out(in_two_steps, 18_000)
  _ = yard.measure(in_two_steps, 48)
  _ = yard.run_pay()
  _ = yard.withdraw(yard.spruce, 1000)
  for path in ["/loads", "/statements"] {
    _ = hauler.client.get("{path}?after={hauler.client.get("{path}?limit=1").text_at("next")}")
  }

  _ = hauler.client.get("/seasons/1/earnings/{hauler.id}")
  Customer {
    people: [hauler.client],
    staff: [admin(), operator.client, scaler.client],
    staff_only: [
      "/accounts/*",
      "/haulers",
      "/piles/*",
      "/stock",
      "/withdrawals/*",
      "POST /seasons/*",
      "POST PATCH /groups/*",
      "POST /loads/*",
    ],
    refused: [
      (
        operator.client,
        "POST PATCH DELETE /* except /piles /withdrawals /loads /loads/:id/weight /loads/:id/void"
          + " /loads/:id/weigh-in /loads/:id/weigh-out",
      ),
      (scaler.client, "POST PATCH DELETE /* except /loads/:id/measurement"),
      (operator.client, "/statements/*"),
      (scaler.client, "/statements/*"),
    ],
  }
}

// This finds each route by itself, including any that are added later.
test "each route keeps haulers apart, and staff to their roles" {
  set_time_limit(10m)
  access_test.run(with_open_season, set_up_hauler, [
    :shared("GET /seasons"),
    :shared("GET /groups/*"),
    :shared_input("GET /seasons/:season_id/earnings/:hauler_id", "season_id"),
  ])
}

test "no sequence of requests breaks a rule or gets a 500" (seed: request_search.Seed) {
  set_time_limit(10m)
  request_search.run(with_open_season, seed, set_up_hauler)
}

// The test of each route can't try these, since each works only once.
test "staff can't do one another's jobs" {
  with_server(() => {
    yard = open_yard()
    _ = new_group(yard.season, "pine", one_in: 1)
    id = yard.record("T-1", yard.ann, "pine").int_at("id")
    weight = `{"gross_kg":58000,"tare_kg":18000}`
    expect yard.scaler.client.post("/loads/{id}/weight", weight).status() == 403
    expect yard.operator.client.post("/loads/{id}/weight", weight).status() == 200
    for other in [yard.operator.client, yard.scaler.client] {
      expect other.post("/loads/{id}/waive", why).status() == 403
    }

    next = yard.record("T-2", yard.ann).int_at("id")
    for (path, body) in [
      ("/loads/{next}/weigh-in", `{"gross_kg":58000,"truck":"K7"}`),
      ("/loads/{next}/weigh-out", `{"tare_kg":18000}`),
    ] {
      expect yard.scaler.client.post(path, body).status() == 403
      expect yard.ann.client.post(path, body).status() == 403
      expect yard.operator.client.post(path, body).status() == 200
    }
  })
}

// These look at all that Bo is sent, including counts and refusals, which have no name in them.
test "a hauler can't tell what another has hauled or been paid" {
  set_time_limit(10m)
  two_worlds.run(with_server, worlds => {
    yard = open_yard()
    bo = add_person("bo", "hauler")
    _ = yard.deliver("B-1", bo, 20_000)
    haul = yard.record("A-1", yard.ann).int_at("id")
    _ = worlds.secretly_either(
      owner: yard.ann.client,
      outsiders: [bo.client, anonymous()],
      () => yard.weigh(haul, 40_000),
      () => yard.weigh(haul, 30_000),
    )

    expect yard.run_pay().int_at("statements.size") == 2
    for season in [yard.season, 99] {
      for hauler in [yard.ann, bo] {
        worlds.also_get([
          "/seasons/{season}/earnings/{hauler.id}",
          "/statements?season_id={season}&hauler_id={hauler.id}",
        ])
      }
    }
  })
}

test "a hauler can't tell whose load a sample was" {
  set_time_limit(10m)
  two_worlds.run(with_server, worlds => {
    yard = open_yard()
    (bo, cy) = (add_person("bo", "hauler"), add_person("cy", "hauler"))
    _ = new_group(yard.season, "pine", one_in: 1)
    _ = yard.deliver("B-1", bo, 20_000, "pine")
    recorded = worlds.secretly_either(
      owner: yard.ann.client,
      outsiders: [bo.client],
      () => yard.record("T-1", yard.ann, "pine"),
      () => yard.record("T-1", cy, "pine"),
    )

    id = recorded.int_at("id")
    expect yard.weigh(id, 40_000).status() == 200 and yard.measure(id, 50).status() == 200
    worlds.also_get([
      "/loads?ticket=T-1",
      "/loads?hauler_id={yard.ann.id}",
      "/seasons/{yard.season}/earnings/{yard.ann.id}",
    ])
  })
}

// A weighing is left out, since its selection is meant to depend on the odds.
test "until a load is weighed, only a manager can tell that its odds have changed" {
  set_time_limit(10m)
  two_worlds.run(
    with_server,
    worlds => {
      yard = open_yard()
      pine = new_group(yard.season, "pine", one_in: 1)
      expect yard.measure(yard.deliver("T-1", yard.ann, 40_000, "pine"), 50).status() == 200
      _ = yard.deliver("T-2", yard.ann, 40_000)
      expect yard.run_pay().status() == 201 and yard.withdraw(pine, 1000).status() == 201
      expect yard.record("T-3", yard.ann).status() == 201
      in_yard = yard.arrive("T-5")
      outsiders = [yard.ann.client, yard.operator.client, yard.scaler.client]
      _ = worlds.secretly(
        owner: admin(),
        outsiders: outsiders,
        () => admin().patch("/groups/{yard.spruce}", `{"sample_one_in":1}`),
      )

      expect yard.record("T-4", yard.ann).status() == 201

      // two_worlds can't make up these requests by itself.
      for outsider in outsiders {
        expect outsider.post("/seasons/{yard.season}/finalize", "").status() == 403
      }

      tare = `{"tare_kg":18000}`
      expect outsiders.map(outsider => outsider.post("/loads/{in_yard}/weigh-out", tare).status())
        == [403, 200, 403]
      worlds.also_get(["/seasons/{yard.season}/earnings/{yard.ann.id}", "/loads?sample=awaiting"])
    },
    except: ["POST /loads/:id/weight", "POST /loads/:id/weigh-in"],
  )
}

// Weighs in loads at these odds, which decide their selection, and then puts the odds back.
fn weigh_in_at_odds(yard: Yard, loads: [Int], one_in: Int) -> Reply {
  path = "/groups/{yard.spruce}"
  expect admin().patch(path, json.object().put("sample_one_in", one_in).finish()).status() == 200
  for id in loads {
    expect (yard.weigh_in(id, "K{id}").text_at("sample") == "awaiting") == (one_in == 1)
  }

  admin().patch(path, `{"sample_one_in":2}`)
}

test "a hauler can't tell the selection of a load that has no tare" {
  set_time_limit(10m)
  two_worlds.run(with_server, worlds => {
    yard = open_yard()
    _ = yard.deliver("T-1", yard.ann, 40_000)
    id = yard.record("T-2", yard.ann).int_at("id")
    voided = yard.record("T-3", yard.ann).int_at("id")
    _ = worlds.secretly_either(
      owner: yard.scaler.client,
      outsiders: [yard.ann.client],
      () => weigh_in_at_odds(yard, [id, voided], 1),
      () => weigh_in_at_odds(yard, [id, voided], 1_000_000),
    )

    void(voided)

    // two_worlds can't make up this request by itself.
    expect measure_as(yard.ann.client, id, 50).status() == 403

    expect yard.run_pay().status() == 201
    worlds.also_get(["/seasons/{yard.season}/earnings/{yard.ann.id}"])
    for sample in Sample.all {
      worlds.also_get(["/loads?sample={sample.name}", "/loads?sample={sample.name}&limit=1"])
    }
  })
}
