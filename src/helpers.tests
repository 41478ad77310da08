// Steps that the scenes share. A scene runs the real server beside an empty database.
import error
import json { Json }
import keys { FakeKeys }
import sql
import server/db { Schema }
import server/scenarios { Reply, TestClient, as_user }
import server/test_db
import ./conversion { CubicMetres }
import ./database
import ./main
import ./pay { Dollars }

const admin_token: Str = "the admin's token for tests"

// The test database accepts any client, so its password is empty.
pub fn test_keys() -> FakeKeys {
  FakeKeys.with_keys([("DATABASE_URL", "".bytes), ("ADMIN_TOKEN", admin_token.bytes)])
}

pub fn with_server(scene: fn()) { test_db.run(main.main, database.Migrations.steps, scene) }

pub fn with_token(name: Str, token: Str) -> TestClient {
  as_user(name).with_header("authorization", "Bearer {token}")
}

pub fn admin() -> TestClient { with_token("admin", admin_token) }

pub data Person { id: Int, client: TestClient }

pub fn post_account(name: Str, role: Str) -> Reply {
  admin().post("/accounts", json.object().put("name", name).put("role", role).finish())
}

// Adds an account, and gives it a token.
pub fn add_person(name: Str, role: Str) -> Person {
  id = post_account(name, role).int_at("id")
  Person { id, client: with_token(name, admin().post("/accounts/{id}/token", "").text_at("token")) }
}

pub fn new_season(name: Str) -> Int {
  admin().post("/seasons", json.object().put("name", name).finish()).int_at("id")
}

// Until it has 2 samples, a tonne is 1.2 m³ at $20 each. By default, next to none are selected.
pub fn group_body(season_id: Int, species: Str, one_in: Int = 1_000_000) -> Text {
  `{"season_id":SEASON,"species":"SPECIES","cutting_area":"CP-7","fallback_m3_per_tonne":1.2,`
      .replace("SEASON", "{season_id}")
      .replace("SPECIES", species)
    + `"min_samples":2,"dollars_per_m3":20,"sample_one_in":ONE_IN}`.replace("ONE_IN", "{one_in}")
}

pub fn new_group(season_id: Int, species: Str, one_in: Int = 1_000_000) -> Int {
  admin().post("/groups", group_body(season_id, species, one_in)).int_at("id")
}

pub fn new_pile(name: Str) -> Int {
  admin().post("/piles", json.object().put("name", name).finish()).int_at("id")
}

// An open season with a group of spruce, a pile, and a person in each role.
pub data Yard { season: Int, spruce: Int, pile: Int, operator: Person, scaler: Person, ann: Person }

pub fn open_yard() -> Yard {
  season = new_season("Winter")
  expect admin().post("/seasons/{season}/open", "").status() == 200
  Yard {
    season,
    spruce: new_group(season, "spruce"),
    pile: new_pile("North"),
    operator: add_person("olga", "operator"),
    scaler: add_person("sam", "scaler"),
    ann: add_person("ann", "hauler"),
  }
}

// The same, but every load of spruce is selected, and one sample is enough.
pub fn open_sampled_yard() -> Yard {
  yard = open_yard()
  yard.sample_every_load(dollars_per_m3: 20)
  yard
}

fn Yard.sample_every_load(self, dollars_per_m3: Int) {
  terms = json.object()
    .put("min_samples", 1)
    .put("sample_one_in", 1)
    .put("dollars_per_m3", dollars_per_m3)
  expect admin().patch("/groups/{@spruce}", terms.finish()).status() == 200
}

// That yard in three seasons. Winter is open and pays $20 a cubic metre, and the others pay $25.
pub data Year { winter: Yard, summer: Yard, fall: Yard }

pub fn open_year() -> Year {
  winter = open_sampled_yard()
  Year { winter, summer: winter.in_new_season("Summer"), fall: winter.in_new_season("Fall") }
}

fn Yard.in_new_season(self, name: Str) -> Yard {
  season = new_season(name)
  yard = Yard { ..self, season, spruce: new_group(season, "spruce") }
  yard.sample_every_load(dollars_per_m3: 25)
  yard
}

pub fn Yard.open(self) {
  expect admin().post("/seasons/{@season}/open", "").status() == 200
}

data NewLoad is Json {
  ticket: Text,
  species: Text,
  cutting_area: Text = "CP-7",
  hauler_id: Int,
  pile_id: Int,
  season_id: Int?,
}

pub fn Yard.record(
  self,
  ticket: Str,
  hauler: Person,
  species: Str = "spruce",
  pile: Int? = none,
  season_id: Int? = none,
  sender: TestClient? = none,
) -> Reply {
  body = NewLoad { ticket, species, hauler_id: hauler.id, pile_id: pile else @pile, season_id }
  (sender else @operator.client).post("/loads", json.encode(body))
}

// A manager records a load of Ann's, and names this season.
pub fn Yard.record_late(self, ticket: Str) -> Reply {
  @record(ticket, @ann, season_id: @season, sender: admin())
}

pub fn Yard.weigh(self, load: Int, net_kg: Int) -> Reply {
  body = json.object().put("gross_kg", net_kg + 18_000).put("tare_kg", 18_000).finish()
  @operator.client.post("/loads/{load}/weight", body)
}

// Records and weighs a load, and returns its id.
pub fn Yard.deliver(
  self,
  ticket: Str,
  hauler: Person,
  net_kg: Int,
  species: Str = "spruce",
  pile: Int? = none,
) -> Int {
  id = @record(ticket, hauler, species, pile).int_at("id")
  expect @weigh(id, net_kg).status() == 200
  id
}

pub fn Yard.weigh_in(self, load: Int, truck: Str = "K7", gross_kg: Int = 58_000) -> Reply {
  body = json.object().put("gross_kg", gross_kg).put("truck", truck).finish()
  @operator.client.post("/loads/{load}/weigh-in", body)
}

// Records a load of Ann's, weighs it in at 58,000 kg, and returns its id.
pub fn Yard.arrive(self, ticket: Str, truck: Str = "K7") -> Int {
  id = @record(ticket, @ann).int_at("id")
  expect @weigh_in(id, truck).status() == 200
  id
}

pub fn Yard.weigh_out(self, load: Int, tare_kg: Int) -> Reply {
  @operator.client.post("/loads/{load}/weigh-out", json.object().put("tare_kg", tare_kg).finish())
}

// Weighs a load out on its usual tare.
pub fn Yard.use_usual(self, load: Int, sender: TestClient? = none) -> Reply {
  (sender else @operator.client).post("/loads/{load}/weigh-out", `{"use_usual":true}`)
}

pub fn Yard.measure(self, load: Int, m3: CubicMetres) -> Reply {
  measure_as(@scaler.client, load, m3)
}

data Volume is Json { m3: CubicMetres, confirm: Bool?, reason: Text? = none }

pub fn measure_as(client: TestClient, load: Int, m3: CubicMetres, confirm: Bool? = none) -> Reply {
  client.post("/loads/{load}/measurement", json.encode(Volume { m3, confirm }))
}

pub fn remeasure_as(
  client: TestClient,
  load: Int,
  m3: CubicMetres,
  confirm: Bool? = none,
) -> Reply {
  client.post("/loads/{load}/remeasure", json.encode(Volume { m3, confirm, reason: "checked" }))
}

pub const why: Str = `{"reason":"entered by mistake"}`

pub fn void_as(client: TestClient, load: Int) -> Reply { client.post("/loads/{load}/void", why) }

// A manager voids the load.
pub fn void(load: Int) { expect void_as(admin(), load).status() == 200 }

pub fn Yard.withdraw(self, group: Int, kg: Int, pile: Int? = none) -> Reply {
  body = json.object().put("pile_id", pile else @pile).put("group_id", group).put("kg", kg)
  @operator.client.post("/withdrawals", body.finish())
}

pub fn Yard.run_pay(self) -> Reply { admin().post("/seasons/{@season}/pay-runs", "") }

pub fn Yard.finalize(self) -> Reply {
  _ = admin().post("/seasons/{@season}/close", "")
  admin().post("/seasons/{@season}/finalize", "")
}

// Returns a reply's status and code, as in "409 season_final".
pub fn refusal(reply: Reply) -> Text {
  expect reply.status() >= 400
  "{reply.status()} {reply.text_at("code")}"
}

// Whether a load has none of these fields.
pub fn lacks(load: Reply, fields: [Str]) -> Bool {
  expect load.status() == 200
  not fields.any(field => load.body.contains("\"{field}\":"))
}

// The ids of a list's items.
pub fn ids(list: Reply) -> List<Int> {
  List.filled_by(list.int_at("items.size"), i => list.int_at("items.{i}.id"))
}

pub fn dollars_at(reply: Reply, path: Str) -> Dollars {
  Dollars.read(reply.json_at(path)) else panic("that isn't an amount")
}

// Adds up one field of all of a hauler's statements.
pub fn Yard.sum_of(self, field: Str, hauler: Person) -> Dollars {
  listed = hauler.client.get("/statements?season_id={@season}")
  List.filled_by(listed.int_at("items.size"), i => dollars_at(listed, "items.{i}.{field}")).sum()
}

// Returns a statement's loads, each as in "T-1 48.000", with its ticket and its volume.
pub fn tickets_on(statement: Reply) -> List<Text> {
  List.filled_by(
    statement.int_at("loads.size"),
    i => "{statement.text_at("loads.{i}.ticket")} {statement.json_at("loads.{i}.m3")}",
  )
}

// ## Writing to the database by hand

// Sends these writes in one transaction, past the server. Returns the failure, if it's refused.
pub fn try_by_hand(writes: [sql.Statement]) -> error.Error? {
  with db.Pool = db.new_pool(), db.Db = test_db.of_scene() {
    db.transaction(tx => {
      for write in writes { tx.execute(write) }
    }) catch e {
      return e
    }
  }

  none
}

pub fn write_by_hand(write: sql.Statement) {
  expect try_by_hand([write])?.operator_message() is none
}

// Whether the database refuses a write by this rule, as it should whichever route were to send it.
pub fn is_refused(rule: Str, write: sql.Statement) -> Bool {
  try_by_hand([write]) is some(e) and e.operator_message().contains(rule)
}

// A new row for a load of Ann's spruce. It's weighed if it has a gross weight, with a tare of
// 18,000 kg, and that was in two steps on K7 if it has a tare source too.
pub data HandLoad {
  ticket: Text = "by hand",
  gross_kg: Int? = none,
  period: Int = 1,
  tare_source: Text? = none,
  usual_tare_kg: Int? = none,
}

pub fn Yard.inserting(self, load: HandLoad) -> sql.Statement {
  """
    insert into load (
      ticket, season_id, group_id, hauler_id, pile_id, recorded_by, gross_kg, tare_source,
      usual_tare_kg, weighed_at, weighed_by, tare_kg, sample, period,
      truck, weighed_in_at, weighed_in_by, weigh_out_number)
    select {load.ticket}, {@season}, {@spruce}, {@ann.id}, {@pile}, 1, given.*, weighing.*, visit.*
    from (select {load.gross_kg}::bigint as gross_kg, {load.tare_source}::text as tare_source,
        {load.usual_tare_kg}::bigint) given
      left join (select now(), 1, 18000, 'awaiting', {load.period}) weighing on gross_kg is not null
      left join (select 'K7', now(), 1, 99) visit on tare_source is not null
    """
}
