import keys
import server/scenarios
import ./helpers {
  admin, group_body, new_group, new_season, open_yard, test_keys, why, with_server,
}

with scenarios
with Keys, keys.KeyChecks = test_keys()

test "a season has one group for each species and cutting area" {
  with_server(() => {
    (winter, summer) = (new_season("Winter"), new_season("Summer"))
    id = new_group(winter, "spruce")
    _ = new_group(summer, "spruce")
    expect admin().post("/groups", group_body(winter, "Spruce")).text_at("code") == "group_exists"
    expect admin().post("/groups", group_body(99, "pine")).status() == 404
    expect admin().get("/groups?season_id={winter}").int_at("items.size") == 1
    expect admin().get("/groups/{id}").json_at("dollars_per_m3") == "20.00"
  })
}

test "terms that make no sense are refused" {
  with_server(() => {
    body = group_body(new_season("Winter"), "spruce")
    for (good, bad) in [
      (`tonne":1.2`, `tonne":0`),
      (`tonne":1.2`, `tonne":850`),
      (`samples":2`, `samples":0`),
      (`m3":20`, `m3":-1`),
      (`m3":20`, `m3":20.005`),
      (`in":1000000`, `in":0`),
    ] {
      expect admin().post("/groups", body.replace(good, bad)).status() == 400
    }
  })
}

test "the terms of pay are fixed while the group has loads" {
  with_server(() => {
    yard = open_yard()
    path = "/groups/{yard.spruce}"
    expect admin().patch(path, `{"dollars_per_m3":25}`).json_at("dollars_per_m3") == "25.00"
    first = yard.deliver("T-1", yard.ann, 40_000)
    for change in [`{"dollars_per_m3":20}`, `{"min_samples":1}`, `{"fallback_m3_per_tonne":1}`] {
      expect admin().patch(path, change).text_at("code") == "terms_fixed"
    }

    expect admin().patch(path, `{"sample_one_in":1}`).int_at("sample_one_in") == 1
    expect yard.run_pay().json_at("statements.0.total") == "1200.00"

    _ = admin().post("/loads/{first}/void", why)
    expect admin().patch(path, `{"dollars_per_m3":20}`).status() == 200
    again = yard.deliver("T-1", yard.ann, 40_000)
    expect yard.measure(again, 50).status() == 200
    expect yard.finalize().json_at("statements.0.amounts")
      == `{"payment":960.00,"sample_adjustment":0.00,"void_adjustment":-1200.00}`
    expect admin().patch(path, `{"sample_one_in":2}`).text_at("code") == "season_final"
  })
}
