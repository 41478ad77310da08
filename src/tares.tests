import keys
import server/scenarios
import ./helpers {
  Yard, add_person, admin, lacks, open_sampled_yard, open_yard, open_year, refusal, test_keys, void,
  with_server,
}

with scenarios
with Keys, keys.KeyChecks = test_keys()

// Weighs a load in, and returns the usual tare that it's given.
fn Yard.fix_usual(self, load: Int, truck: Str = "K7") -> Int? {
  shown = @weigh_in(load, truck)
  if lacks(shown, ["usual_tare_kg"]) { none } else { shown.int_at("usual_tare_kg") }
}

test "the usual tare is the median of the last five that were weighed out" {
  with_server(() => {
    yard = open_sampled_yard()
    for n in reverse 1..=8 { expect yard.record("T-{n}", yard.ann).int_at("id") == 9 - n }
    visits: List<(Int?, Int)> = [
      (none, 18_000),
      (18_000, 18_400),
      (18_000, 17_900),
      (18_000, 18_300),
      (18_000, 18_450),
      (18_300, 18_500),
    ]
    for at, (usual, tare_kg) in visits {
      expect yard.fix_usual(8 - at) == usual and yard.weigh_out(8 - at, tare_kg).status() == 200
    }

    (t6, t7, t8) = (3, 2, 1)
    expect yard.fix_usual(t7) == 18_400
    void(t6)
    expect admin().get("/loads/{t7}").int_at("usual_tare_kg") == 18_400
    for tare_kg in [18_901, 17_899] {
      expect refusal(yard.weigh_out(t7, tare_kg)) == "422 unlikely_tare"
    }

    expect yard.weigh_out(t7, 18_900).status() == 200
    expect yard.fix_usual(t8) == 18_400
  })
}

test "a load is weighed out into its closed season, and its truck's tare carries into the next" {
  with_server(() => {
    year = open_year()
    (winter, summer) = (year.winter, year.summer)
    group = "/groups/{winter.spruce}"
    expect admin().patch(group, `{"sample_one_in":1000000}`).status() == 200
    id = winter.record("T-1", winter.ann).int_at("id")
    expect winter.weigh_in(id).text_at("sample") == "not_selected"
    expect admin().patch(group, `{"sample_one_in":1}`).status() == 200
    summer.open()
    expect refusal(winter.finalize()) == "409 load_unfinished"

    next = summer.record("T-2", summer.ann).int_at("id")
    expect refusal(summer.weigh_in(next)) == "409 truck_in_yard"
    expect summer.run_pay().status() == 201
    shown = winter.weigh_out(id, 18_000)
    expect shown.text_at("sample") == "not_selected" and shown.int_at("period") == 1
    expect winter.finalize().json_at("statements.0.total") == "960.00"
    expect summer.fix_usual(next, "k7") == 18_000
    expect summer.fix_usual(summer.record("T-3", summer.ann).int_at("id"), "K8") is none
  })
}

test "only a manager can confirm an unlikely tare, and the hauler reads why" {
  with_server(() => {
    yard = open_sampled_yard()
    expect yard.weigh_out(yard.arrive("T-1"), 18_000).status() == 200
    id = yard.arrive("T-2")
    (path, operator) = ("/loads/{id}/weigh-out", yard.operator.client)
    before = admin().get("/loads/{id}").body
    for sender in [operator, admin()] {
      expect refusal(sender.post(path, `{"tare_kg":19000}`)) == "422 unlikely_tare"
      expect refusal(sender.post(path, `{"tare_kg":19000,"confirm":false}`)) == "422 unlikely_tare"
      expect refusal(sender.post(path, `{"tare_kg":58000}`)) == "400 no_net_weight"
      expect sender.post(path, `{"tare_kg":18000,"reason":"ice"}`).status() == 400
      expect sender.post(path, `{"tare_kg":19000,"confirm":false,"reason":"ice"}`).status() == 400
    }

    confirmed = `{"tare_kg":19000,"confirm":true,"reason":"ice on the trailer"}`
    expect operator.post(path, confirmed).status() == 403
    expect operator.post(path, `{"tare_kg":18000,"confirm":true}`).status() == 403
    expect admin().post(path, `{"tare_kg":19000,"confirm":true}`).status() == 400
    expect admin().post(path, `{"tare_kg":19000,"confirm":true,"reason":" "}`).status() == 400
    expect refusal(admin().post(path, confirmed.replace("19000", "58000"))) == "400 no_net_weight"
    expect admin().get("/loads/{id}").body == before
    expect admin().get("/loads/{id}/corrections").int_at("items.size") == 0

    expect admin().post(path, confirmed).int_at("net_kg") == 39_000
    log = yard.ann.client.get("/loads/{id}/corrections")
    expect log.int_at("items.size") == 1 and log.text_at("items.0.action") == "confirm_tare"
    expect log.text_at("items.0.reason") == "ice on the trailer"
    expect yard.run_pay().json_at("statements.0.total") == "1896.00"
  })
}

test "every confirmed tare is logged, and enters later medians" {
  with_server(() => {
    yard = open_sampled_yard()
    id = yard.arrive("T-1")
    confirmed = `{"tare_kg":19000,"confirm":true,"reason":"a new trailer"}`
    expect admin().post("/loads/{id}/weigh-out", confirmed).text_at("tare_source") == "scale"
    expect admin().get("/loads/{id}/corrections").text_at("items.0.action") == "confirm_tare"

    next = yard.record("T-2", yard.ann).int_at("id")
    expect yard.fix_usual(next) == 19_000 and yard.weigh_out(next, 18_500).status() == 200
  })
}

test "a truck that left unweighed gets its usual tare, which enters no later median" {
  with_server(() => {
    yard = open_sampled_yard()
    operator = yard.operator.client
    first = yard.arrive("T-1")
    expect refusal(yard.use_usual(first)) == "409 no_usual_tare"
    expect yard.weigh_out(first, 18_400).status() == 200
    expect yard.weigh_out(yard.arrive("T-2"), 18_200).status() == 200
    expect yard.weigh_out(yard.arrive("T-3"), 18_000).status() == 200

    fourth = yard.arrive("T-4")
    for body in [`{}`, `{"use_usual":false}`, `{"use_usual":true,"tare_kg":18000}`] {
      expect operator.post("/loads/{fourth}/weigh-out", body).status() == 400
    }

    shown = yard.use_usual(fourth)
    expect shown.int_at("tare_kg") == 18_200 and shown.text_at("tare_source") == "usual"

    scaled = `{"tare_kg":18000,"use_usual":false,"confirm":false}`
    expect operator.post("/loads/{yard.arrive("T-5")}/weigh-out", scaled).status() == 200
    expect yard.fix_usual(yard.record("T-6", yard.ann).int_at("id")) == 18_000
    expect yard.fix_usual(yard.record("T-7", add_person("bo", "hauler")).int_at("id")) is none
  })
}

test "a usual tare has to leave a net weight, and is logged if it's confirmed" {
  with_server(() => {
    yard = open_yard()
    for n in 1..=3 {
      expect yard.weigh_out(yard.arrive("T-{n}"), 18_000).status() == 200
    }

    light = yard.record("T-4", yard.ann).int_at("id")
    expect yard.weigh_in(light, gross_kg: 18_000).status() == 200
    expect refusal(yard.use_usual(light, admin())) == "400 no_net_weight"
    expect yard.weigh_out(light, 17_999).int_at("net_kg") == 1

    id = yard.arrive("T-5")
    confirmed = `{"use_usual":true,"confirm":true,"reason":"the scale was down"}`
    expect admin().post("/loads/{id}/weigh-out", confirmed).int_at("tare_kg") == 18_000
    expect admin().get("/loads/{id}/corrections").text_at("items.0.action") == "confirm_tare"
  })
}

test "a slip in a truck's first tare isn't paid again" {
  with_server(() => {
    yard = open_sampled_yard()
    confirmed = `{"tare_kg":18000,"confirm":true,"reason":"the first tare was a slip"}`
    expect yard.weigh_out(yard.arrive("T-1"), 1800).status() == 200
    expect admin().post("/loads/{yard.arrive("T-2")}/weigh-out", confirmed).status() == 200

    third = yard.record("T-3", yard.ann).int_at("id")
    expect yard.fix_usual(third) == 1800
    expect refusal(yard.use_usual(third)) == "409 few_tares"
    expect admin().get("/loads/{third}").json_at("in_yard") == "true"
    expect refusal(yard.weigh_out(third, 18_000)) == "422 unlikely_tare"
    expect admin().post("/loads/{third}/weigh-out", confirmed).status() == 200

    fourth = yard.record("T-4", yard.ann).int_at("id")
    expect yard.fix_usual(fourth) == 18_000
    expect yard.use_usual(fourth).int_at("net_kg") == 40_000
  })
}

test "a usual tare needs three scale tares that still count, or a manager's reason" {
  with_server(() => {
    yard = open_sampled_yard()
    first = yard.arrive("T-1", "K8")
    expect refusal(yard.use_usual(first)) == "409 no_usual_tare"
    expect yard.weigh_out(first, 18_000).status() == 200

    second = yard.arrive("T-2", "K8")
    for sender in [yard.operator.client, admin()] {
      expect refusal(yard.use_usual(second, sender)) == "409 few_tares"
    }

    confirmed = `{"use_usual":true,"confirm":true,"reason":"the scale was down"}`
    expect admin().post("/loads/{second}/weigh-out", confirmed).text_at("tare_source") == "usual"
    expect admin().get("/loads/{second}/corrections").text_at("items.0.action") == "confirm_tare"
    expect yard.weigh_out(yard.arrive("T-3", "K8"), 18_000).status() == 200

    fourth = yard.arrive("T-4", "K8")
    expect refusal(yard.use_usual(fourth)) == "409 few_tares"
    expect yard.weigh_out(fourth, 18_000).status() == 200

    fifth = yard.arrive("T-5", "K8")
    void(first)
    expect refusal(yard.use_usual(fifth)) == "409 few_tares"
  })
}

test "a weigh-out is refused for its sender, its fields, its load and its tare, in that order" {
  with_server(() => {
    yard = open_sampled_yard()
    expect yard.weigh_out(yard.arrive("T-1"), 18_000).status() == 200
    id = yard.record("T-2", yard.ann).int_at("id")
    expect yard.weigh_in(id, gross_kg: 18_000).status() == 200

    (path, operator) = ("/loads/{id}/weigh-out", yard.operator.client)
    expect refusal(yard.use_usual(id)) == "409 few_tares"
    confirmed = `{"use_usual":true,"confirm":true,"reason":"the scale was down"}`
    expect refusal(admin().post(path, confirmed)) == "400 no_net_weight"
    expect admin().get("/loads/{id}/corrections").int_at("items.size") == 0

    void(id)
    expect operator.post(path, `{"confirm":true}`).status() == 403
    for body in [`{"tare_kg":17000,"confirm":true}`, `{}`] {
      expect admin().post(path, body).status() == 400
    }

    expect refusal(yard.weigh_out(id, 17_000)) == "409 load_voided"
  })
}
