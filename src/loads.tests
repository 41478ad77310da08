import json
import keys
import tasks
import server/scenarios
import ./helpers {
  Person, Year, add_person, admin, is_refused, lacks, new_group, new_season, open_yard, open_year,
  refusal, test_keys, why, with_server,
}

with scenarios
with Keys, keys.KeyChecks = test_keys()

test "a load goes to the open season's group for its species and cutting area" {
  with_server(() => {
    yard = open_yard()
    expect yard.record("T-1", yard.ann, "SPRUCE").int_at("group_id") == yard.spruce
    expect yard.record("T-2", yard.ann, "larch").text_at("code") == "unknown_group"
    expect yard.record("T-2", yard.operator).text_at("code") == "unknown_hauler"
    expect yard.record("T-2", yard.ann, pile: 99).text_at("code") == "unknown_pile"

    _ = admin().post("/seasons/{yard.season}/close", "")
    expect yard.record("T-2", yard.ann).text_at("code") == "no_open_season"

    summer = new_season("Summer")
    group = new_group(summer, "spruce")
    _ = admin().post("/seasons/{summer}/open", "")
    expect admin().post("/loads/1/void", why).status() == 200
    expect yard.record("T-1", yard.ann).int_at("group_id") == group
    expect admin().get("/loads?ticket=t-1").int_at("items.size") == 2
    expect admin().get("/loads?season_id={summer}").int_at("items.size") == 1
  })
}

test "a ticket that's entered several times at once makes one load" {
  with_server(() => {
    yard = open_yard()
    statuses = tasks.map(["T-1", "t-1", "T-1"], ticket => yard.record(ticket, yard.ann).status())
    expect statuses.sorted() == [201, 409, 409]
  })
}

test "a hauler sees only their own loads" {
  with_server(() => {
    yard = open_yard()
    bo = add_person("bo", "hauler")
    id = yard.record("T-1", yard.ann).int_at("id")
    expect yard.ann.client.get("/loads/{id}").text_at("ticket") == "T-1"
    expect bo.client.get("/loads/{id}").status() == 404
    expect bo.client.get("/loads?hauler_id={yard.ann.id}").int_at("items.size") == 0
    expect bo.client.get("/haulers").status() == 403
    expect yard.operator.client.get("/haulers").int_at("items.size") == 2
  })
}

test "nothing shows a load's selection until it has been weighed" {
  with_server(() => {
    yard = open_yard()
    _ = new_group(yard.season, "pine", one_in: 1)
    recorded = yard.record("T-1", yard.ann, "pine")
    id = recorded.int_at("id")
    expect not recorded.contains("sample")
    for viewer in [admin(), yard.operator.client, yard.scaler.client, yard.ann.client] {
      expect not viewer.get("/loads/{id}").contains("sample")
      expect viewer.get("/loads?sample=awaiting").int_at("items.size") == 0
      expect viewer.get("/loads?sample=not_selected").int_at("items.size") == 0
    }

    refused = yard.weigh(id, 0)
    expect refused.text_at("code") == "no_net_weight" and not refused.contains("awaiting")
    expect is_refused("selected_when_weighed", "update load set sample = 'awaiting'")

    weighed = yard.weigh(id, 40_000)
    expect weighed.text_at("sample") == "awaiting" and weighed.int_at("net_kg") == 40_000
    expect yard.scaler.client.get("/loads?sample=awaiting").int_at("items.0.id") == id
  })
}

test "a load can't be weighed again for another draw" {
  with_server(() => {
    yard = open_yard()
    id = yard.record("T-1", yard.ann).int_at("id")
    statuses = tasks.map_index(3, i => yard.weigh(id, 40_000 + i).status())
    expect statuses.sorted() == [200, 409, 409]
    expect is_refused("weighing_is_final", "update load set gross_kg = gross_kg + 1")
    expect is_refused("weighing_is_final", "update load set sample = 'awaiting'")
  })
}

test "a retry gets the same selection, even if a reply is lost" {
  with_server(() => {
    yard = open_yard()
    _ = new_group(yard.season, "pine", one_in: 2)
    id = yard.record("T-1", yard.ann, "pine").int_at("id")
    scale = yard.operator.client.with_header("idempotency-key", "k")
    (path, body) = ("/loads/{id}/weight", `{"gross_kg":58000,"tare_kg":18000}`)
    first = simulate(only: [:lost_reply], () => scale.post(path, body))
    retry = scale.post(path, body)
    expect retry.status() == 200 and retry.body == admin().get("/loads/{id}").body
    if first.end is :status(200) { expect retry.body == first.body }
  })
}

test "about one load in N is selected, at no fixed interval" {
  set_time_limit(120s)
  with_server(() => {
    yard = open_yard()
    _ = new_group(yard.season, "pine", one_in: 3)
    for n in 0..150 { _ = yard.deliver("T-{n}", yard.ann, 40_000, "pine") }
    listed = admin().get("/loads?sample=awaiting")
    count = listed.int_at("items.size")
    expect 25 <= count <= 75  // That's over four standard deviations each way.

    ids = List.filled_by(count, i => listed.int_at("items.{i}.id"))
    gaps = List.filled_by(count - 1, i => ids[i + 1] - ids[i])
    expect gaps.has(1) and gaps.any(gap => gap > 5)
  })
}

// The numbers that have been drawn so far at odds of one in 3.
fn draws() -> List<Int> {
  Random.below.calls.filter(call => call.args.n == 3).filter_map(call => call.result)
}

test "a load is selected by a random number that's drawn as it's weighed" {
  with_server(() => {
    yard = open_yard()
    _ = new_group(yard.season, "pine", one_in: 3)
    for n in 0..20 {
      id = yard.record("T-{n}", yard.ann, "pine").int_at("id")
      expect yard.weigh(id, 0).status() == 400 and draws().size == n

      shown = yard.weigh(id, 40_000).text_at("sample")
      expect yard.weigh(id, 40_000).status() == 409 and draws().size == n + 1
      expect shown == if draws()[n] == 0 { "awaiting" } else { "not_selected" }
      expect admin().get("/loads/{id}").text_at("sample") == shown
    }

    expect draws().has(0) and draws().any(number => number > 0)
  })
}

test "a load that's weighed in two steps gets one draw, as it's weighed in" {
  with_server(() => {
    yard = open_yard()
    _ = new_group(yard.season, "pine", one_in: 3)
    for n in 0..20 {
      id = yard.record("T-{n}", yard.ann, "pine").int_at("id")
      shown = yard.weigh_in(id).text_at("sample")
      expect shown == if draws()[n] == 0 { "awaiting" } else { "not_selected" }
      expect yard.weigh_in(id).status() == 409 and yard.weigh(id, 40_000).status() == 409
      expect yard.weigh_out(id, 18_000).text_at("sample") == shown and draws().size == n + 1
    }

    expect draws().has(0) and draws().any(number => number > 0)
  })
}

test "a retried weigh-in gets the same selection, even if a reply is lost" {
  with_server(() => {
    yard = open_yard()
    _ = new_group(yard.season, "pine", one_in: 2)
    id = yard.record("T-1", yard.ann, "pine").int_at("id")
    scale = yard.operator.client.with_header("idempotency-key", "k")
    (path, body) = ("/loads/{id}/weigh-in", `{"gross_kg":58000,"truck":"K7"}`)
    first = simulate(only: [:lost_reply], () => scale.post(path, body))
    retry = scale.post(path, body)
    expect retry.status() == 200 and retry.body == admin().get("/loads/{id}").body
    if first.end is :status(200) { expect retry.body == first.body }
  })
}

test "a ticket isn't paid again for an invisible difference" {
  with_server(() => {
    yard = open_yard()
    _ = yard.deliver("É 1", yard.ann, 40_000)
    for ticket in ["É 1\u{200b}", "\u{feff}É 1", "É\u{a0}1", "E\u{301} 1"] {
      again = yard.record(ticket, yard.ann)
      if again.status() == 201 { _ = yard.weigh(again.int_at("id"), 40_000) }
    }

    expect yard.run_pay().json_at("statements.0.total") == "960.00"
  })
}

test "a ticket isn't accepted in the next season until its load is voided" {
  with_server(() => {
    Year { winter, summer, .. } = open_year()
    first = winter.deliver("T-1", winter.ann, 40_000)
    summer.open()
    expect refusal(summer.record("t-1", summer.ann)) == "409 ticket_taken"

    expect admin().post("/loads/{first}/void", why).status() == 200
    again = summer.deliver("t-1", summer.ann, 40_000)
    expect admin().get("/loads/{again}").int_at("season_id") == summer.season
    expect winter.run_pay().int_at("statements.size") == 0
    expect summer.run_pay().json_at("statements.0.amounts.payment") == "1200.00"
  })
}

test "a final season keeps its tickets, and takes no late load" {
  with_server(() => {
    Year { winter, summer, .. } = open_year()
    expect winter.measure(winter.deliver("T-1", winter.ann, 40_000), 50).status() == 200
    summer.open()
    expect winter.finalize().json_at("statements.0.owed") == "1000.00"
    expect refusal(summer.record("T-1", summer.ann)) == "409 ticket_taken"
    expect refusal(winter.record_late("T-2")) == "409 season_final"
  })
}

test "a manager enters a late load in a closed season, while trucks go to the open one" {
  with_server(() => {
    Year { winter, summer, .. } = open_year()
    first = winter.deliver("T-1", winter.ann, 40_000)
    expect winter.run_pay().json_at("statements.0.total") == "960.00"
    summer.open()
    expect admin().post("/loads/{first}/void", why).status() == 200

    for season_id in [winter.season, summer.season, 99] {
      expect winter.record("T-1", winter.ann, season_id: season_id).status() == 403
    }

    unknown = winter.record("T-1", winter.ann, season_id: 99, sender: admin())
    expect refusal(unknown) == "422 unknown_season"
    again = winter.record_late("T-1")
    expect again.int_at("group_id") == winter.spruce and not again.contains("sample")
    listed = admin().get("/seasons")
    expect listed.text_at("items.0.status") == "closed"
      and listed.text_at("items.1.status") == "open"
    expect summer.record("T-2", summer.ann).int_at("season_id") == summer.season

    id = again.int_at("id")
    expect winter.weigh(id, 40_000).status() == 200 and winter.measure(id, 50).status() == 200
    last = winter.finalize()
    expect last.json_at("statements.0.amounts")
      == `{"payment":1000.00,"sample_adjustment":0.00,"void_adjustment":-960.00}`
    expect last.json_at("statements.0.owed") == "1000.00"
    expect winter.sum_of("total", winter.ann) == 1000
  })
}

test "a late load that's entered in several seasons at once goes into one" {
  with_server(() => {
    Year { winter, summer, fall } = open_year()
    statuses = tasks.map([winter, summer, fall], yard => yard.record_late("T-1").status())
    expect statuses.sorted() == [201, 409, 409]
  })
}

test "a gross weight over 250,000 kg is refused from anyone, and gets no draw" {
  with_server(() => {
    yard = open_year().winter
    group = "/groups/{yard.spruce}"
    expect admin().patch(group, `{"sample_one_in":3}`).status() == 200
    id = yard.record("T-1", yard.ann).int_at("id")
    for sender in [yard.operator.client, admin()] {
      for kg in [480_000, 250_001] {
        weight = json.object().put("gross_kg", kg).put("tare_kg", 18_000).finish()
        arrival = json.object().put("gross_kg", kg).put("truck", "K7").finish()
        for (route, body) in [("weight", weight), ("weigh-in", arrival)] {
          refused = sender.post("/loads/{id}/{route}", body)
          expect refused.status() == 400 and refused.text_at("field") == "gross_kg"
        }
      }
    }

    expect lacks(admin().get("/loads/{id}"), ["gross_kg", "sample"]) and draws().is_empty()

    earnings = "/seasons/{yard.season}/earnings/{yard.ann.id}"
    expect yard.weigh(id, 30_000).int_at("gross_kg") == 48_000
    expect admin().get(earnings).json_at("owed") == "720.00"
    expect yard.weigh(yard.record("T-2", yard.ann).int_at("id"), 232_000).int_at("gross_kg")
      == 250_000
    expect admin().get(earnings).json_at("owed") == "6288.00"
    expect yard.weigh_in(yard.record("T-3", yard.ann).int_at("id"), gross_kg: 250_000).status()
      == 200
  })
}

test "a new load is refused for its group, its hauler, its pile and its ticket, in that order" {
  with_server(() => {
    yard = open_year().winter
    _ = yard.deliver("T-1", yard.ann, 40_000)
    nobody = Person { ..yard.ann, id: 99 }
    expect refusal(yard.record("T-1", nobody, "larch", pile: 99)) == "422 unknown_group"
    expect refusal(yard.record("T-1", nobody, pile: 99)) == "422 unknown_hauler"
    expect refusal(yard.record("T-1", yard.ann, pile: 99)) == "422 unknown_pile"
    expect refusal(yard.record("T-1", yard.ann)) == "409 ticket_taken"

    // A write ignores its query string, and a null season is like none.
    body = `{"ticket":"T-2","species":"spruce","cutting_area":"CP-7","season_id":null,`
      + "\"hauler_id\":{yard.ann.id},\"pile_id\":{yard.pile}}"
    expect yard.operator.client.post("/loads?x=1", body).status() == 201
  })
}
