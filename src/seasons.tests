import keys
import tasks
import server/scenarios
import ./helpers { admin, new_season, refusal, test_keys, with_server }

with scenarios
with Keys, keys.KeyChecks = test_keys()

fn statuses() -> List<Text> {
  listed = admin().get("/seasons")
  List.filled_by(listed.int_at("items.size"), i => listed.text_at("items.{i}.status"))
}

test "opening a season closes the last one" {
  with_server(() => {
    (winter, summer) = (new_season("Winter"), new_season("Summer"))
    expect statuses() == ["closed", "closed"]
    expect admin().post("/seasons/{winter}/open", "").text_at("status") == "open"
    expect admin().post("/seasons/{summer}/open", "").status() == 200
    expect admin().post("/seasons/99/open", "").status() == 404
    expect statuses() == ["closed", "open"]
    expect admin().post("/seasons/{summer}/close", "").status() == 200
    expect statuses() == ["closed", "closed"]
    expect refusal(admin().post("/seasons", `{"name":"WINTER"}`)) == "409 name_taken"
  })
}

test "when several seasons are opened at once, one is left open" {
  with_server(() => {
    ids = ["a", "b", "c"].map(name => new_season(name))
    expect tasks.map(ids, id => admin().post("/seasons/{id}/open", "").status()) == [200, 200, 200]
    expect statuses().count(status => status == "open") == 1
  })
}
