import keys
import tasks
import server/scenarios
import ./helpers {
  Person, Year, add_person, admin, new_group, new_season, open_sampled_yard, open_yard, open_year,
  refusal, test_keys, void, with_server,
}

with scenarios
with Keys, keys.KeyChecks = test_keys()

test "a load goes to the open season's group for its species and cutting area" {
  with_server(() => {
    yard = open_yard()
    expect yard.record("T-1", yard.ann, "SPRUCE").int_at("group_id") == yard.spruce
    expect refusal(yard.record("T-2", yard.ann, "larch")) == "422 unknown_group"
    expect refusal(yard.record("T-2", yard.operator)) == "422 unknown_hauler"
    expect refusal(yard.record("T-2", yard.ann, pile: 99)) == "422 unknown_pile"

    _ = admin().post("/seasons/{yard.season}/close", "")
    expect refusal(yard.record("T-2", yard.ann)) == "409 no_open_season"

    summer = new_season("Summer")
    group = new_group(summer, "spruce")
    _ = admin().post("/seasons/{summer}/open", "")
    void(1)
    expect yard.record("T-1", yard.ann).int_at("group_id") == group
    expect admin().get("/loads?ticket=t-1").int_at("items.size") == 2
    expect admin().get("/loads?season_id={summer}").int_at("items.size") == 1
  })
}

test "a ticket that's entered several times at once makes one load" {
  with_server(() => {
    yard = open_yard()
    statuses = tasks.map(["T-1", "t-1", "T-1"], ticket => yard.record(ticket, yard.ann).status())
    expect statuses.sorted() == [201, 409, 409]
  })
}

test "a hauler sees only their own loads" {
  with_server(() => {
    yard = open_yard()
    bo = add_person("bo", "hauler")
    id = yard.record("T-1", yard.ann).int_at("id")
    expect yard.ann.client.get("/loads/{id}").text_at("ticket") == "T-1"
    expect bo.client.get("/loads/{id}").status() == 404
    expect bo.client.get("/loads?hauler_id={yard.ann.id}").int_at("items.size") == 0
    expect bo.client.get("/haulers").status() == 403
    expect yard.operator.client.get("/haulers").int_at("items.size") == 2
  })
}

test "a ticket isn't accepted in the next season until its load is voided" {
  with_server(() => {
    Year { winter, summer, .. } = open_year()
    first = winter.deliver("T-1", winter.ann, 40_000)
    summer.open()
    expect refusal(summer.record("t-1", summer.ann)) == "409 ticket_taken"

    void(first)
    again = summer.deliver("t-1", summer.ann, 40_000)
    expect admin().get("/loads/{again}").int_at("season_id") == summer.season
    expect winter.run_pay().int_at("statements.size") == 0
    expect summer.run_pay().json_at("statements.0.amounts.payment") == "1200.00"
  })
}

test "a final season keeps its tickets, and takes no late load" {
  with_server(() => {
    Year { winter, summer, .. } = open_year()
    expect winter.measure(winter.deliver("T-1", winter.ann, 40_000), 50).status() == 200
    summer.open()
    expect winter.finalize().json_at("statements.0.owed") == "1000.00"
    expect refusal(summer.record("T-1", summer.ann)) == "409 ticket_taken"
    expect refusal(winter.record_late("T-2")) == "409 season_final"
  })
}

test "a manager enters a late load in a closed season, while trucks go to the open one" {
  with_server(() => {
    Year { winter, summer, .. } = open_year()
    first = winter.deliver("T-1", winter.ann, 40_000)
    expect winter.run_pay().json_at("statements.0.total") == "960.00"
    summer.open()
    void(first)

    for season_id in [winter.season, summer.season, 99] {
      expect winter.record("T-1", winter.ann, season_id: season_id).status() == 403
    }

    unknown = winter.record("T-1", winter.ann, season_id: 99, sender: admin())
    expect refusal(unknown) == "422 unknown_season"
    again = winter.record_late("T-1")
    expect again.int_at("group_id") == winter.spruce and not again.contains("sample")
    listed = admin().get("/seasons")
    expect listed.text_at("items.0.status") == "closed"
      and listed.text_at("items.1.status") == "open"
    expect summer.record("T-2", summer.ann).int_at("season_id") == summer.season

    id = again.int_at("id")
    expect winter.weigh(id, 40_000).status() == 200 and winter.measure(id, 50).status() == 200
    last = winter.finalize()
    expect last.json_at("statements.0.amounts")
      == `{"payment":1000.00,"sample_adjustment":0.00,"void_adjustment":-960.00}`
    expect last.json_at("statements.0.owed") == "1000.00"
    expect winter.sum_of("total", winter.ann) == 1000
  })
}

test "a late load that's entered in several seasons at once goes into one" {
  with_server(() => {
    Year { winter, summer, fall } = open_year()
    statuses = tasks.map([winter, summer, fall], yard => yard.record_late("T-1").status())
    expect statuses.sorted() == [201, 409, 409]
  })
}

test "a new load is refused for its group, its hauler, its pile and its ticket, in that order" {
  with_server(() => {
    yard = open_sampled_yard()
    _ = yard.deliver("T-1", yard.ann, 40_000)
    nobody = Person { ..yard.ann, id: 99 }
    expect refusal(yard.record("T-1", nobody, "larch", pile: 99)) == "422 unknown_group"
    expect refusal(yard.record("T-1", nobody, pile: 99)) == "422 unknown_hauler"
    expect refusal(yard.record("T-1", yard.ann, pile: 99)) == "422 unknown_pile"
    expect refusal(yard.record("T-1", yard.ann)) == "409 ticket_taken"

    // A write ignores its query string, and a null season is like none.
    body = `{"ticket":"T-2","species":"spruce","cutting_area":"CP-7","season_id":null,`
      + "\"hauler_id\":{yard.ann.id},\"pile_id\":{yard.pile}}"
    expect yard.operator.client.post("/loads?x=1", body).status() == 201
  })
}
