// Today's server, started on rows that an older build wrote.
import keys
import sql
import server/db
import server/scenarios { anonymous }
import server/test_db
import ./database
import ./helpers {
  Person, Yard, Year, add_person, admin, is_refused, lacks, open_year, post_account, refusal,
  test_keys, tickets_on, void, with_token,
}
import ./main

with scenarios
with Keys, keys.KeyChecks = test_keys()

// Runs the server on a database that has an older build's migrations, and these rows.
fn upgrade(build: [db.Step], rows: [Sql], scene: fn()) {
  test_db.run(main.main, build, inserts: rows, scene)
}

// Hauler 2, a pile, and an open season. Every load of its spruce is selected, one sample is enough,
// and until then a tonne is 1.2 m³ at $20 each.
const old_yard: Sql = """
  insert into account (name, role) values ('Acme', 'hauler');
  insert into pile (name) values ('North');
  insert into season (name, status) values ('Winter', 'open');
  insert into wood_group values (default, 1, 'spruce', 'CP-7', 1.2, 1, 20, 1)
  """

// The build had that yard, and then wrote these rows. Its hauler, who stands in for Ann, has no
// token.
fn upgrade_yard(build: [db.Step], rows: [Sql], scene: fn(Yard)) {
  var all_rows: List<Sql> = [old_yard]
  all_rows.extend(rows)
  upgrade(build, all_rows, () => scene(Yard {
    season: 1,
    spruce: 1,
    pile: 1,
    operator: add_person("olga", "operator"),
    scaler: add_person("sam", "scaler"),
    ann: Person { id: 2, client: anonymous() },
  }))
}

// Records a load in the open season.
fn old_load(ticket: Text, hauler_id: Int = 2) -> Sql {
  """
    insert into load (ticket, season_id, group_id, hauler_id, pile_id, recorded_at, recorded_by)
    select {ticket}, season_id, id, {hauler_id}, 1, '2027-01-04 08:00Z', 1
    from wood_group where season_id = (select id from season where status = 'open')
    """
}

fn old_weighing(load: Int, gross_kg: Int = 58_000) -> Sql {
  """
    update load set weighed_at = '2027-01-04 08:05Z', weighed_by = 1, gross_kg = {gross_kg},
      tare_kg = 18000, sample = 'awaiting', period = (select period from season where id = season_id)
    where id = {load}
    """
}

// Pays hauler 2 for 40 t, as each earlier pay run did.
const old_pay_run: Sql = """
  do $$ begin
    insert into statement (
      season_id, hauler_id, period, issued_at, payment, sample_adjustment, void_adjustment, owed)
    select 1, 2, period, '2027-01-04 09:00Z', 960, 0, 0, 960 * period from season;
    insert into statement_line
    select period, 1, 'spruce', 'CP-7', 40000 * period, 40000, 1.2, true, 48 * period, 20,
      960 * period, 960, 0, 0
    from season;
    update season set period = period + 1;
  end $$
  """

test "no stored token opens the admin's account, even one from an older build" {
  old_tokens: Sql = """
    insert into account (name, role) values ('mia', 'manager');
    update account set token_hash = sha256(('the-old-token-of-' || name)::bytea)
    """
  upgrade(database.before_admin_token_rule, [old_tokens], () => {
    for (name, status) in [("admin", 401), ("mia", 200)] {
      expect with_token(name, "the-old-token-of-{name}").get("/accounts").status() == status
    }

    expect is_refused(
      "admin_has_no_stored_token",
      "update account set token_hash = 'x' where id = 1",
    )
  })
}

// An older build left T-1 weighed in Winter, and recorded again in Summer, which is open. The scene
// is given those two seasons.
fn with_old_twins(scene: fn(Yard, Yard)) {
  old_summer: Sql = """
    update season set status = 'closed';
    insert into season (name, status) values ('Summer', 'open');
    insert into wood_group values (default, 2, 'spruce', 'CP-7', 1.2, 1, 25, 1)
    """
  rows = [old_load("T-1"), old_weighing(1), old_summer, old_load("T-1")]
  upgrade_yard(database.before_ticket_rule, rows, winter => scene(winter, Yard {
    ..winter,
    season: 2,
    spruce: 2,
  }))
}

test "an older build's twins hold their ticket until both are void" {
  with_old_twins((_, summer) => {
    expect admin().get("/loads?ticket=T-1").int_at("items.size") == 2
    expect summer.weigh(2, 40_000).status() == 200
    bo = add_person("bo", "hauler")
    for id in [2, 1] {
      expect refusal(summer.record("T-1", bo)) == "409 ticket_taken"
      void(id)
    }

    expect summer.record("T-1", bo).status() == 201
  })
}

test "an older build's twins are still measured and paid" {
  with_old_twins((winter, summer) => {
    expect summer.weigh(2, 40_000).status() == 200
    expect winter.measure(1, 50).status() == 200 and summer.measure(2, 50).status() == 200
    expect winter.finalize().json_at("statements.0.owed") == "1000.00"
    expect summer.finalize().json_at("statements.0.owed") == "1250.00"
  })
}

test "no write makes an empty season final, and one from an older build stays so" {
  old_rows: Sql = "insert into season (name, status) values ('Spring', 'final')"
  upgrade(database.before_ticket_rule, [old_rows], () => {
    Year { winter, summer, fall } = open_year()
    expect winter.record("T-1", winter.ann).status() == 201
    summer.open()
    expect summer.run_pay().status() == 201
    for id in [summer.season, fall.season] {
      expect is_refused(
        "final_season_has_a_load",
        "update season set status = 'final' where id = {id}",
      )
    }

    expect refusal(admin().post("/seasons/1/finalize", "")) == "409 season_final"
  })
}

test "a database from before trucks were weighed in reads as it did, and goes on paying" {
  rows = [old_load("T-1"), old_load("T-2"), old_weighing(1), old_pay_run]
  upgrade_yard(database.before_weigh_ins, rows, yard => {
    expect admin().get("/loads/1").body
      == `{"id":1,"ticket":"T-1","season_id":1,"group_id":1,"hauler_id":2,"pile_id":1,`
        + `"recorded_at":"2027-01-04T08:00:00.000Z","recorded_by":1,"in_yard":false,`
        + `"gross_kg":58000,"sample":"awaiting","weighed_at":"2027-01-04T08:05:00.000Z",`
        + `"weighed_by":1,"tare_kg":18000,"net_kg":40000,"period":1}`

    expect refusal(yard.weigh_out(1, 18_000)) == "409 already_weighed"
    expect lacks(yard.weigh_in(2), ["usual_tare_kg"]) and yard.weigh_out(2, 18_000).status() == 200
    _ = yard.deliver("T-3", yard.ann, 40_000)
    run = yard.run_pay()
    expect run.json_at("statements.0.total") == "1920.00"
    expect run.json_at("statements.0.owed") == "2880.00"
  })
}

test "statements from before they listed loads list them too, and otherwise read as they did" {
  rows = [
    old_load("T-1"),
    old_weighing(1),
    old_pay_run,
    old_load("T-2"),
    old_weighing(2),
    old_pay_run,
  ]
  upgrade_yard(database.before_gross_limit, rows, _ => {
    second = admin().get("/statements/2")
    expect second.body
      == `{"id":2,"season_id":1,"hauler_id":2,"period":2,"status":"provisional",`
        + `"issued_at":"2027-01-04T09:00:00.000Z",`
        + `"amounts":{"payment":960.00,"sample_adjustment":0.00,"void_adjustment":0.00},`
        + `"total":960.00,"owed":1920.00,`
        + `"lines":[{"group_id":1,"species":"spruce","cutting_area":"CP-7","kg":80000,"new_kg":40000,`
        + `"m3_per_tonne":1.200000,"provisional":true,"m3":96.000,"dollars_per_m3":20.00,`
        + `"owed":1920.00,`
        + `"amounts":{"payment":960.00,"sample_adjustment":0.00,"void_adjustment":0.00}}],`
        + `"loads":[{"id":2,"ticket":"T-2","group_id":1,"weighed_at":"2027-01-04T08:05:00.000Z",`
        + `"net_kg":40000,"m3":48.000}]}`
    expect tickets_on(admin().get("/statements/1")) == ["T-1 48.000"]

    void(2)
    expect admin().get("/statements/2").body == second.body
  })
}

test "weights, tickets and haulers that would now be refused stay valid in an older database" {
  second_acme: Sql = "insert into account (name, role) values ('Acme', 'hauler')"
  weigh_in: Sql = """
    update load set weighed_in_at = now(), weighed_in_by = 1, truck = 'K7\u{2800}', gross_kg = 480000,
      sample = 'awaiting', in_yard = true
    where id = 3
    """
  rows = [
    second_acme,
    old_load("T-1"),
    old_weighing(1, gross_kg: 480_000),
    old_load("Z-1\u{2800}", hauler_id: 3),
    old_weighing(2),
    old_load("T-2"),
    weigh_in,
  ]
  upgrade_yard(database.before_gross_limit, rows, yard => {
    (first, second) = (yard.ann, Person { id: 3, client: anonymous() })
    expect yard.weigh_out(3, 18_000).int_at("net_kg") == 462_000
    run = yard.run_pay()
    expect run.json_at("statements.0.total") == "22176.00"
    expect run.json_at("statements.1.total") == "960.00"
    expect tickets_on(admin().get("/statements/1")) == ["T-1 554.400", "T-2 554.400"]

    expect admin().get("/loads?ticket=Z-1%E2%A0%80").int_at("items.0.id") == 2
    expect refusal(yard.record("Z-1", second)) == "409 ticket_taken"
    for id in [1, 2] { void(id) }
    expect yard.record("T-3", first).status() == 201 and yard.record("Z-1", second).status() == 201

    // Neither Acme has a token, and either can still be given one.
    expect refusal(post_account("Acme", "hauler")) == "409 name_taken"
    expect admin().post("/accounts/3/token", "").status() == 201
  })
}
