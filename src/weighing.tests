import json
import keys
import tasks
import server/scenarios { Reply }
import ./helpers {
  add_person, admin, ids, is_refused, lacks, new_group, open_sampled_yard, open_yard, refusal,
  remeasure_as, test_keys, void, void_as, why, with_server,
}

with scenarios
with Keys, keys.KeyChecks = test_keys()

// ## The gross weight and the draw

test "nothing shows a load's selection until it has been weighed" {
  with_server(() => {
    yard = open_yard()
    _ = new_group(yard.season, "pine", one_in: 1)
    recorded = yard.record("T-1", yard.ann, "pine")
    id = recorded.int_at("id")
    expect not recorded.contains("sample")
    for viewer in [admin(), yard.operator.client, yard.scaler.client, yard.ann.client] {
      expect not viewer.get("/loads/{id}").contains("sample")
      expect viewer.get("/loads?sample=awaiting").int_at("items.size") == 0
      expect viewer.get("/loads?sample=not_selected").int_at("items.size") == 0
    }

    refused = yard.weigh(id, 0)
    expect refusal(refused) == "400 no_net_weight" and not refused.contains("awaiting")
    expect is_refused("selected_when_weighed", "update load set sample = 'awaiting'")

    weighed = yard.weigh(id, 40_000)
    expect weighed.text_at("sample") == "awaiting" and weighed.int_at("net_kg") == 40_000
    expect yard.scaler.client.get("/loads?sample=awaiting").int_at("items.0.id") == id
  })
}

test "a load can't be weighed again for another draw" {
  with_server(() => {
    yard = open_yard()
    id = yard.record("T-1", yard.ann).int_at("id")
    statuses = tasks.map_index(3, i => yard.weigh(id, 40_000 + i).status())
    expect statuses.sorted() == [200, 409, 409]
    expect is_refused("weighing_is_final", "update load set gross_kg = gross_kg + 1")
    expect is_refused("weighing_is_final", "update load set sample = 'awaiting'")
  })
}

test "a retry gets the same selection, even if a reply is lost" {
  with_server(() => {
    yard = open_yard()
    _ = new_group(yard.season, "pine", one_in: 2)
    id = yard.record("T-1", yard.ann, "pine").int_at("id")
    scale = yard.operator.client.with_header("idempotency-key", "k")
    (path, body) = ("/loads/{id}/weight", `{"gross_kg":58000,"tare_kg":18000}`)
    first = simulate(only: [:lost_reply], () => scale.post(path, body))
    retry = scale.post(path, body)
    expect retry.status() == 200 and retry.body == admin().get("/loads/{id}").body
    if first.end is :status(200) { expect retry.body == first.body }
  })
}

test "about one load in N is selected, at no fixed interval" {
  set_time_limit(120s)
  with_server(() => {
    yard = open_yard()
    _ = new_group(yard.season, "pine", one_in: 3)
    for n in 0..150 { _ = yard.deliver("T-{n}", yard.ann, 40_000, "pine") }
    listed = admin().get("/loads?sample=awaiting")
    count = listed.int_at("items.size")
    expect 25 <= count <= 75  // That's over four standard deviations each way.

    ids = List.filled_by(count, i => listed.int_at("items.{i}.id"))
    gaps = List.filled_by(count - 1, i => ids[i + 1] - ids[i])
    expect gaps.has(1) and gaps.any(gap => gap > 5)
  })
}

// The numbers that have been drawn so far at odds of one in 3.
fn draws() -> List<Int> {
  Random.below.calls.filter(call => call.args.n == 3).filter_map(call => call.result)
}

test "a load is selected by a random number that's drawn as it's weighed" {
  with_server(() => {
    yard = open_yard()
    _ = new_group(yard.season, "pine", one_in: 3)
    for n in 0..20 {
      id = yard.record("T-{n}", yard.ann, "pine").int_at("id")
      expect yard.weigh(id, 0).status() == 400 and draws().size == n

      shown = yard.weigh(id, 40_000).text_at("sample")
      expect refusal(yard.weigh(id, 40_000)) == "409 already_weighed" and draws().size == n + 1
      expect shown == if draws()[n] == 0 { "awaiting" } else { "not_selected" }
      expect admin().get("/loads/{id}").text_at("sample") == shown
    }

    expect draws().has(0) and draws().any(number => number > 0)
  })
}

test "a load that's weighed in two steps gets one draw, as it's weighed in" {
  with_server(() => {
    yard = open_yard()
    _ = new_group(yard.season, "pine", one_in: 3)
    for n in 0..20 {
      id = yard.record("T-{n}", yard.ann, "pine").int_at("id")
      shown = yard.weigh_in(id).text_at("sample")
      expect shown == if draws()[n] == 0 { "awaiting" } else { "not_selected" }
      expect refusal(yard.weigh_in(id)) == "409 already_weighed"
      expect refusal(yard.weigh(id, 40_000)) == "409 already_weighed"
      expect yard.weigh_out(id, 18_000).text_at("sample") == shown and draws().size == n + 1
    }

    expect draws().has(0) and draws().any(number => number > 0)
  })
}

test "a retried weigh-in gets the same selection, even if a reply is lost" {
  with_server(() => {
    yard = open_yard()
    _ = new_group(yard.season, "pine", one_in: 2)
    id = yard.record("T-1", yard.ann, "pine").int_at("id")
    scale = yard.operator.client.with_header("idempotency-key", "k")
    (path, body) = ("/loads/{id}/weigh-in", `{"gross_kg":58000,"truck":"K7"}`)
    first = simulate(only: [:lost_reply], () => scale.post(path, body))
    retry = scale.post(path, body)
    expect retry.status() == 200 and retry.body == admin().get("/loads/{id}").body
    if first.end is :status(200) { expect retry.body == first.body }
  })
}

test "a gross weight over 250,000 kg is refused from anyone, and gets no draw" {
  with_server(() => {
    yard = open_sampled_yard()
    group = "/groups/{yard.spruce}"
    expect admin().patch(group, `{"sample_one_in":3}`).status() == 200
    id = yard.record("T-1", yard.ann).int_at("id")
    for sender in [yard.operator.client, admin()] {
      for kg in [480_000, 250_001] {
        weight = json.object().put("gross_kg", kg).put("tare_kg", 18_000).finish()
        arrival = json.object().put("gross_kg", kg).put("truck", "K7").finish()
        for (route, body) in [("weight", weight), ("weigh-in", arrival)] {
          refused = sender.post("/loads/{id}/{route}", body)
          expect refused.status() == 400 and refused.text_at("field") == "gross_kg"
        }
      }
    }

    expect lacks(admin().get("/loads/{id}"), ["gross_kg", "sample"]) and draws().is_empty()

    earnings = "/seasons/{yard.season}/earnings/{yard.ann.id}"
    expect yard.weigh(id, 30_000).int_at("gross_kg") == 48_000
    expect admin().get(earnings).json_at("owed") == "720.00"
    expect yard.weigh(yard.record("T-2", yard.ann).int_at("id"), 232_000).int_at("gross_kg")
      == 250_000
    expect admin().get(earnings).json_at("owed") == "6288.00"
    expect yard.weigh_in(yard.record("T-3", yard.ann).int_at("id"), gross_kg: 250_000).status()
      == 200
  })
}

// ## Weighing in two steps

test "weighing in draws the selection, and leaves the load in the yard" {
  with_server(() => {
    yard = open_sampled_yard()
    recorded = yard.record("T-1", yard.ann)
    id = recorded.int_at("id")
    expect recorded.json_at("in_yard") == "false"

    shown = yard.weigh_in(id)
    expect shown.text_at("sample") == "awaiting" and shown.json_at("in_yard") == "true"
    expect shown.int_at("gross_kg") == 58_000 and shown.text_at("truck") == "K7"
    expect shown.int_at("weighed_in_by") == yard.operator.id and shown.contains("weighed_in_at")
    expect lacks(shown, [
      "net_kg", "period", "tare_kg", "weighed_at", "weighed_by", "usual_tare_kg",
    ])

    weighed = yard.deliver("T-2", yard.ann, 40_000)
    expect lacks(admin().get("/loads/{weighed}"), ["truck", "weighed_in_at", "tare_source"])
    expect refusal(yard.weigh_in(weighed)) == "409 already_weighed"
    for viewer in [yard.scaler.client, yard.ann.client] {
      expect ids(viewer.get("/loads?in_yard=true")) == [id]
      expect ids(viewer.get("/loads?in_yard=false")) == [weighed]
      expect ids(viewer.get("/loads?truck=k7")) == [id]
      expect ids(viewer.get("/loads?truck=K8")).is_empty()
    }
  })
}

test "weighing in or out has the limits of any weighing" {
  with_server(() => {
    yard = open_sampled_yard()
    id = yard.record("T-1", yard.ann).int_at("id")
    for kg in [-1, 0, 500_001] {
      expect yard.weigh_in(id, gross_kg: kg).status() == 400
      expect yard.weigh_out(id, kg).status() == 400
    }

    for truck in ["", " K7", "K7\u{200b}", "K  7"] {
      expect yard.weigh_in(id, truck).status() == 400
    }

    expect yard.weigh_in(99).status() == 404 and yard.weigh_out(99, 18_000).status() == 404
    void(id)
    expect refusal(yard.weigh_in(id)) == "409 load_voided"
    expect refusal(yard.weigh_out(id, 18_000)) == "409 load_voided"
    expect yard.finalize().status() == 201
    expect refusal(yard.weigh_in(id)) == "409 season_final"
    expect refusal(yard.weigh_out(id, 18_000)) == "409 season_final"
  })
}

test "of weighings that come at once, a load takes one, and a truck brings one load" {
  with_server(() => {
    yard = open_sampled_yard()
    for n in 1..=4 { expect yard.record("T-{n}", yard.ann).int_at("id") == n }
    one_load = tasks.map_index(3, n => {
      if n == 0 { yard.weigh(1, 40_000).status() } else { yard.weigh_in(1, "L{n}").status() }
    })

    one_truck = tasks.map([2, 3, 4], id => yard.weigh_in(id).status())
    expect one_load.sorted() == [200, 409, 409] and one_truck.sorted() == [200, 409, 409]
  })
}

test "staff see the selection of a load in the yard, and its hauler doesn't" {
  with_server(() => {
    yard = open_sampled_yard()
    id = yard.arrive("T-1")
    for staff in [yard.scaler.client, yard.operator.client, admin()] {
      expect ids(staff.get("/loads?sample=awaiting")) == [id]
      expect staff.get("/loads/{id}").text_at("sample") == "awaiting"
    }

    shown = yard.ann.client.get("/loads/{id}")
    expect shown.int_at("gross_kg") == 58_000 and lacks(shown, ["sample"])
    expect yard.ann.client.get("/loads").json_at("items.0") == shown.body
    for sample in Sample.all {
      expect ids(yard.ann.client.get("/loads?sample={sample.name}")).is_empty()
    }

    expect yard.weigh_out(id, 18_000).status() == 200
    expect yard.ann.client.get("/loads/{id}").text_at("sample") == "awaiting"
    expect ids(yard.ann.client.get("/loads?sample=awaiting")) == [id]

    voided = yard.arrive("T-2")
    void(voided)
    expect lacks(yard.ann.client.get("/loads/{voided}"), ["sample"])
    expect ids(yard.ann.client.get("/loads?sample=waived")).is_empty()
  })
}

test "a load in the yard isn't measured or waived, whether or not it was selected" {
  with_server(() => {
    yard = open_sampled_yard()
    selected = yard.arrive("T-1")
    expect admin().patch("/groups/{yard.spruce}", `{"sample_one_in":1000000}`).status() == 200
    for id in [selected, yard.arrive("T-2", "K8")] {
      expect refusal(yard.measure(id, 50)) == "409 in_yard"
      expect refusal(remeasure_as(admin(), id, 50)) == "409 in_yard"
      expect refusal(admin().post("/loads/{id}/waive", why)) == "409 in_yard"
    }
  })
}

test "a load in the yard holds its terms and its season until a manager voids it" {
  with_server(() => {
    yard = open_yard()
    id = yard.arrive("T-1")
    (group, rate) = ("/groups/{yard.spruce}", `{"dollars_per_m3":25}`)
    expect refusal(admin().patch(group, rate)) == "409 terms_fixed"
    expect refusal(yard.finalize()) == "409 load_unfinished"
    expect void_as(yard.operator.client, id).status() == 403

    voided = void_as(admin(), id)
    expect voided.json_at("in_yard") == "false" and voided.int_at("gross_kg") == 58_000
    expect admin().patch(group, rate).status() == 200
    expect yard.finalize().int_at("statements.size") == 0
  })
}

test "a load counts for stock and pay once it's weighed out" {
  with_server(() => {
    yard = open_sampled_yard()
    id = yard.arrive("T-1")
    expect admin().get("/stock").int_at("piles.size") == 0
    expect yard.run_pay().int_at("statements.size") == 0

    shown = yard.weigh_out(id, 18_000)
    expect shown.int_at("net_kg") == 40_000 and shown.int_at("period") == 2
    expect shown.text_at("tare_source") == "scale" and shown.json_at("in_yard") == "false"
    expect shown.int_at("weighed_by") == yard.operator.id and shown.contains("weighed_at")
    expect admin().get("/stock").json_at("m3") == "48.000"
    expect yard.run_pay().json_at("statements.0.total") == "960.00"
    expect yard.measure(id, 50).status() == 200
    expect yard.run_pay().json_at("statements.0.amounts.sample_adjustment") == "40.00"
  })
}

test "a load is weighed in once and then out once, on a truck that's free" {
  with_server(() => {
    yard = open_sampled_yard()
    first = yard.record("T-1", yard.ann).int_at("id")
    expect refusal(yard.weigh_out(first, 18_000)) == "409 not_weighed_in"
    expect yard.weigh_in(first).status() == 200
    expect refusal(yard.weigh_in(first)) == "409 already_weighed"
    expect refusal(yard.weigh(first, 40_000)) == "409 already_weighed"

    second = yard.record("T-2", yard.ann).int_at("id")
    expect refusal(yard.weigh_in(second, "k7")) == "409 truck_in_yard"
    expect lacks(admin().get("/loads/{second}"), ["sample"])
    expect yard.weigh_in(yard.record("T-3", add_person("bo", "hauler")).int_at("id")).status()
      == 200

    void(first)
    expect yard.weigh_in(second, "k7").status() == 200
    expect refusal(yard.weigh_out(second, 58_000)) == "400 no_net_weight"
    expect yard.weigh_out(second, 18_000).status() == 200
    expect refusal(yard.weigh_out(second, 18_000)) == "409 already_weighed"
  })
}

test "weigh-outs that race a pay run save one tare, which is paid once" {
  with_server(() => {
    yard = open_yard()
    id = yard.arrive("T-1")
    replies =
      tasks.map_index(3, n => if n == 1 { yard.run_pay() } else { yard.weigh_out(id, 18_000) })
    expect replies.map(reply => reply.status()).sorted() == [200, 201, 409]
    expect yard.finalize().status() == 201
    expect yard.sum_of("amounts.payment", yard.ann) == 960 and yard.sum_of("total", yard.ann) == 960
  })
}
