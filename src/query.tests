import keys
import server/scenarios { Reply, anonymous }
import ./helpers { admin, open_year, test_keys, with_server }

with scenarios
with Keys, keys.KeyChecks = test_keys()

fn is_refused_for(reply: Reply, parameter: Str) -> Bool {
  reply.status() == 400 and reply.text_at("error").starts_with("{parameter}: ")
}

test "a filter that's unknown or empty is refused, and paging works as before" {
  with_server(() => {
    yard = open_year().winter
    for ticket in ["T-1", "T-2"] { _ = yard.deliver(ticket, yard.ann, 40_000) }
    for (path, parameter) in [
      ("/statements?period=1", "period"),
      ("/stock?season_id=1", "season_id"),
      ("/withdrawals?group_id=1", "group_id"),
      ("/loads?hauler=2", "hauler"),
      ("/loads/1?x=1", "x"),
      ("/loads?ticket=", "ticket"),
      ("/loads?season_id=", "season_id"),
    ] {
      expect is_refused_for(admin().get(path), parameter)
    }

    found = admin().get("/loads?ticket=t-1")
    expect found.int_at("items.size") == 1 and found.text_at("items.0.ticket") == "T-1"

    first = admin().get("/loads?limit=1")
    expect first.int_at("items.size") == 1 and first.text_at("items.0.ticket") == "T-1"
    rest = admin().get("/loads?after={first.text_at("next")}")
    expect rest.int_at("items.size") == 1 and rest.text_at("items.0.ticket") == "T-2"
    expect admin().get("/loads?after=").int_at("items.size") == 2

    expect anonymous().get("/healthz?x=1").status() == 200
    expect anonymous().get("/stock?season_id=1").status() == 401
    expect yard.ann.client.get("/stock?season_id=1").status() == 403
  })
}
