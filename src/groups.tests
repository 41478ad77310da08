import keys
import server/scenarios
import ./helpers {
  admin, group_body, new_group, new_season, open_sampled_yard, open_yard, refusal, test_keys, void,
  with_server,
}

with scenarios
with Keys, keys.KeyChecks = test_keys()

test "a season has one group for each species and cutting area" {
  with_server(() => {
    (winter, summer) = (new_season("Winter"), new_season("Summer"))
    id = new_group(winter, "spruce")
    _ = new_group(summer, "spruce")
    expect refusal(admin().post("/groups", group_body(winter, "Spruce"))) == "409 group_exists"
    expect admin().post("/groups", group_body(99, "pine")).status() == 404
    expect admin().get("/groups?season_id={winter}").int_at("items.size") == 1
    expect admin().get("/groups/{id}").json_at("dollars_per_m3") == "20.00"
  })
}

test "terms that make no sense are refused" {
  with_server(() => {
    body = group_body(new_season("Winter"), "spruce")
    for (good, bad) in [
      (`tonne":1.2`, `tonne":0`),
      (`tonne":1.2`, `tonne":850`),
      (`samples":2`, `samples":0`),
      (`m3":20`, `m3":-1`),
      (`m3":20`, `m3":20.005`),
      (`in":1000000`, `in":0`),
    ] {
      expect admin().post("/groups", body.replace(good, bad)).status() == 400
    }
  })
}

test "each term is accepted at its limit, and named when it's past that" {
  with_server(() => {
    season = new_season("Winter")
    for (field, usual, most, too_much) in [
      ("dollars_per_m3", "20", "10000", "10000.01"),
      ("fallback_m3_per_tonne", "1.2", "10", "10.000001"),
      ("min_samples", "2", "1000000", "1000001"),
      ("sample_one_in", "1", "1000000", "1000001"),
    ] {
      (body, key) = (group_body(season, "for {field}", one_in: 1), "\"{field}\":")
      refused = admin().post("/groups", body.replace(key + usual, key + too_much))
      expect refused.status() == 400 and refused.text_at("field") == field
      expect admin().post("/groups", body.replace(key + usual, key + most)).status() == 201
    }
  })
}

test "the terms of pay are fixed while the group has loads" {
  with_server(() => {
    yard = open_yard()
    path = "/groups/{yard.spruce}"
    expect admin().patch(path, `{"dollars_per_m3":25}`).json_at("dollars_per_m3") == "25.00"
    first = yard.deliver("T-1", yard.ann, 40_000)
    for change in [`{"dollars_per_m3":20}`, `{"min_samples":1}`, `{"fallback_m3_per_tonne":1}`] {
      expect refusal(admin().patch(path, change)) == "409 terms_fixed"
    }

    expect admin().patch(path, `{"sample_one_in":1}`).int_at("sample_one_in") == 1
    expect yard.run_pay().json_at("statements.0.total") == "1200.00"

    void(first)
    expect admin().patch(path, `{"dollars_per_m3":20}`).status() == 200
    again = yard.deliver("T-1", yard.ann, 40_000)
    expect yard.measure(again, 50).status() == 200
    expect yard.finalize().json_at("statements.0.amounts")
      == `{"payment":960.00,"sample_adjustment":0.00,"void_adjustment":-1200.00}`
    expect refusal(admin().patch(path, `{"sample_one_in":2}`)) == "409 season_final"
  })
}

test "only a manager sees a group's odds" {
  with_server(() => {
    yard = open_sampled_yard()
    path = "/groups/{yard.spruce}"
    others = [yard.ann.client, yard.operator.client, yard.scaler.client]
    before = others.map(other => (other.get(path), other.get("/groups")))
    for (shown, listed) in before {
      expect not shown.contains("sample_one_in") and not listed.contains("sample_one_in")
      expect shown.json_at("fallback_m3_per_tonne") == "1.200000"
      expect shown.int_at("min_samples") == 1 and shown.json_at("dollars_per_m3") == "20.00"
      expect shown.int_at("samples.count") == 0
        and shown.json_at("ratio.m3_per_tonne") == "1.200000"
      expect listed.json_at("items.0") == shown.body
    }

    expect admin().get(path).int_at("sample_one_in") == 1
    expect admin().patch(path, `{"sample_one_in":20}`).int_at("sample_one_in") == 20
    expect admin().get(path).int_at("sample_one_in") == 20
    expect admin().get("/groups").int_at("items.0.sample_one_in") == 20
    for at, other in others {
      expect other.get(path).body == before[at].0.body
      expect other.get("/groups").body == before[at].1.body
    }

    expect admin().post("/groups", group_body(yard.season, "fir", 7)).int_at("sample_one_in") == 7
  })
}
