import keys
import tasks
import server/scenarios
import ./helpers { add_person, admin, new_group, new_season, open_yard, test_keys, with_server }

with scenarios
with Keys, keys.KeyChecks = test_keys()

test "a load goes to the open season's group for its species and cutting area" {
  with_server(() => {
    yard = open_yard()
    expect yard.record("T-1", yard.ann, "SPRUCE").int_at("group_id") == yard.spruce
    expect yard.record("T-2", yard.ann, "larch").text_at("code") == "unknown_group"
    expect yard.record("T-2", yard.operator).text_at("code") == "unknown_hauler"
    expect yard.record("T-2", yard.ann, pile: 99).text_at("code") == "unknown_pile"

    _ = admin().post("/seasons/{yard.season}/close", "")
    expect yard.record("T-2", yard.ann).text_at("code") == "no_open_season"

    summer = new_season("Summer")
    group = new_group(summer, "spruce")
    _ = admin().post("/seasons/{summer}/open", "")
    expect yard.record("T-1", yard.ann).int_at("group_id") == group
    expect admin().get("/loads?ticket=t-1").int_at("items.size") == 2
    expect admin().get("/loads?season_id={summer}").int_at("items.size") == 1
  })
}

test "a ticket that's entered several times at once makes one load" {
  with_server(() => {
    yard = open_yard()
    statuses = tasks.map(["T-1", "t-1", "T-1"], ticket => yard.record(ticket, yard.ann).status())
    expect statuses.sorted() == [201, 409, 409]
  })
}

test "a hauler sees only their own loads" {
  with_server(() => {
    yard = open_yard()
    bo = add_person("bo", "hauler")
    id = yard.record("T-1", yard.ann).int_at("id")
    expect yard.ann.client.get("/loads/{id}").text_at("ticket") == "T-1"
    expect bo.client.get("/loads/{id}").status() == 404
    expect bo.client.get("/loads?hauler_id={yard.ann.id}").int_at("items.size") == 0
    expect bo.client.get("/haulers").status() == 403
    expect yard.operator.client.get("/haulers").int_at("items.size") == 2
  })
}
