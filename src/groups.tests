import keys
import server/scenarios
import ./helpers { admin, group_body, new_group, new_season, test_keys, with_server }

with scenarios
with Keys, keys.KeyChecks = test_keys()

test "a season has one group for each species and cutting area" {
  with_server(() => {
    (winter, summer) = (new_season("Winter"), new_season("Summer"))
    id = new_group(winter, "spruce")
    _ = new_group(summer, "spruce")
    expect admin().post("/groups", group_body(winter, "Spruce")).text_at("code") == "group_exists"
    expect admin().post("/groups", group_body(99, "pine")).status() == 404
    expect admin().get("/groups?season_id={winter}").int_at("items.size") == 1
    expect admin().get("/groups/{id}").json_at("dollars_per_m3") == "20.00"
  })
}

test "terms that make no sense are refused" {
  with_server(() => {
    body = group_body(new_season("Winter"), "spruce")
    for (good, bad) in [
      (`tonne":1.2`, `tonne":0`),
      (`tonne":1.2`, `tonne":850`),
      (`samples":2`, `samples":0`),
      (`m3":20`, `m3":-1`),
      (`m3":20`, `m3":20.005`),
      (`in":1000000`, `in":0`),
    ] {
      expect admin().post("/groups", body.replace(good, bad)).status() == 400
    }
  })
}
