// Two overlapping seasons of random requests, played on the server and on the plain model. The
// model says which requests are refused and why, and what every pile and statement should then
// show.
import json
import keys
import random
import server/scenarios { Reply }
import ./conversion { CubicMetres, Millionths }
import ./helpers {
  Person, Yard, add_person, admin, dollars_at, lacks, measure_as, new_pile, new_season, open_yard,
  refusal, remeasure_as, test_keys, void_as, why, with_server,
}
import ./model { Entry, Listed, Load, Model, ScaleTare, Stage, Taken, Visit, rounded, terms }
import ./pay { Dollars }

with scenarios
with Keys, keys.KeyChecks = test_keys()

data Game {
  yards: List<Yard>,  // One for each season.
  haulers: List<Person>,
  piles: List<Int>,
  groups: List<Int>,
  rng: random.Rng,
  model: Model = Model {},
  issued: Map<Int, Text> = Map(),  // Each statement as it was first shown, by its id.
  listed: Set<Int> = Set(),        // The ids of the loads on those.
}

fn declare_group(season_id: Int, group: Int) -> Int {
  body = json.object()
    .put("season_id", season_id)
    .put("species", terms[group].species)
    .put("cutting_area", "CP-7")
    .put("fallback_m3_per_tonne", Millionths.units(terms[group].fallback_millionths))
    .put("min_samples", terms[group].min_samples)
    .put("dollars_per_m3", Dollars.units(terms[group].cents_per_m3))
    .put("sample_one_in", 2)
  admin().post("/groups", body.finish()).int_at("id")
}

fn Game.new(seed: u64) -> Game {
  winter = open_yard()
  yards: List<Yard> = [winter, Yard { ..winter, season: new_season("Summer") }]
  Game {
    yards,
    haulers: [winter.ann, add_person("bo", "hauler")],
    piles: [winter.pile, new_pile("South")],
    groups: List.filled_by(
      terms.size,
      group => declare_group(yards[terms[group].season].season, group),
    ),
    rng: random.new(seed),
    model: Model { open_season: 0 },
  }
}

// Expects the reply to be the first of these refusals that applies, or else a success.
fn is_accepted(reply: Reply, refusals: [(Bool, Str)]) -> Bool {
  if refusals.first_where(((applies, _)) => applies) is some((_, expected)) {
    expect refusal(reply) == expected
    return false
  }

  expect reply.status() is 200 | 201
  true
}

// ## Loads and piles

fn Game.can_change(self, load: Load, reply: Reply, refusals: [(Bool, Str)]) -> Bool {
  var all: List<(Bool, Str)> = [
    (@model.is_final[load.season()], "409 season_final"),
    (load.is_void, "409 load_voided"),
  ]
  all.extend(refusals)
  is_accepted(reply, all)
}

// Some loads come with an earlier one's ticket, and for some a manager names the season. Most are
// weighed at once, in one step or two, and the rest wait.
fn Game.deliver(edit self) {
  (hauler, species, pile) = (@rng.below(2), @rng.below(2), @rng.below(2))
  ticket = if @rng.below(4) == 0 { @rng.below(@model.loads.size + 1) } else { @model.loads.size }
  typed = if @rng.below(2) == 0 { "T-{ticket}" } else { "t-{ticket}" }
  named = if @rng.below(4) == 0 { some(@rng.below(2)) } else { none }
  reply = @yards[0].record(
    typed,
    @haulers[hauler],
    terms[species].species,
    @piles[pile],
    season_id: named.map(at => @yards[at].season),
    sender: named.map(_ => admin()),
  )
  season: Int? = if named is some(at) { some(at) } else { @model.open_season }
  is_saved = is_accepted(reply, [
    (season is none, "409 no_open_season"),
    (season is some(at) and @model.is_final[at], "409 season_final"),
    (@model.is_taken(ticket), "409 ticket_taken"),
  ])
  if not is_saved { return }

  group = 2 * (season else panic("it was accepted")) + species
  kg = 20_000 + @rng.below(30_000)
  @model.loads.push(Load { id: reply.int_at("id"), ticket, hauler, group, pile, kg })
  at = @model.loads.size - 1
  match @rng.below(8) {
    0..=1 => {}
    2..=3 => @weigh(at)
    else => {
      @weigh_in(at)
      if @rng.below(4) > 0 { @weigh_out(at) }
    }
  }
}

fn drawn(reply: Reply) -> Stage {
  if reply.text_at("sample") == "awaiting" { :awaiting } else { :not_selected }
}

fn Game.weigh(edit self, at: Int) {
  load = @model.loads[at]
  reply = @yards[0].weigh(load.id, load.kg)
  if @can_change(load, reply, [(load.stage != :recorded, "409 already_weighed")]) {
    expect reply.int_at("period") == @model.periods[load.season()]
    @model.loads[at].stage = drawn(reply)
  }
}

// Each hauler has two trucks, and mostly sends the first.
fn Game.weigh_in(edit self, at: Int) {
  load = @model.loads[at]
  (truck, gross_kg) = (@rng.below(4) / 3, load.kg + 18_000)
  typed = if @rng.below(2) == 0 { "K{truck}" } else { "k{truck}" }
  reply = @yards[0].weigh_in(load.id, typed, gross_kg)
  is_saved = @can_change(load, reply, [
    (load.stage != :recorded, "409 already_weighed"),
    (@model.has_in_yard(load.hauler, truck), "409 truck_in_yard"),
  ])
  if not is_saved { return }

  usual_tare_kg = @model.usual_tare(load.hauler, truck)
  if usual_tare_kg is some(kg) {
    expect reply.int_at("usual_tare_kg") == kg
  } else {
    expect lacks(reply, ["usual_tare_kg"])
  }

  visit = Visit { truck, gross_kg, usual_tare_kg }
  @model.loads[at] = Load { ..load, stage: drawn(reply), visit }
}

// Half of the tares are ordinary. The rest are at a limit, just past one, or the gross weight.
fn Game.draw_tare(edit self, load: Load) -> Int {
  usual = load.visit?.usual_tare_kg else 18_000
  odd = [usual - 501, usual - 500, usual + 500, usual + 501, load.kg + 18_000]
  if @rng.below(2) == 0 { usual - 400 + @rng.below(800) } else { odd[@rng.below(odd.size)] }
}

fn Game.weigh_out(edit self, at: Int) {
  load = @model.loads[at]
  (uses_usual, is_confirmed) = (@rng.below(6) == 0, @rng.below(4) == 0)
  (scaled, usual) = (@draw_tare(load), load.visit?.usual_tare_kg)
  var body = json.object().put("use_usual", uses_usual).put("confirm", is_confirmed)
  if not uses_usual { body = body.put("tare_kg", scaled) }
  if is_confirmed { body = body.put("reason", "mud") }
  reply = admin().post("/loads/{load.id}/weigh-out", body.finish())

  tare_kg = if uses_usual { usual else 0 } else { scaled }
  net_kg = (load.visit?.gross_kg else 0) - tare_kg
  has_few_tares = load.visit is some(visit) and @model.tares_of(load.hauler, visit.truck).size < 3
  is_saved = @can_change(load, reply, [
    (load.stage == :recorded, "409 not_weighed_in"),
    (not load.is_in_yard(), "409 already_weighed"),
    (uses_usual and usual is none, "409 no_usual_tare"),
    (uses_usual and not is_confirmed and has_few_tares, "409 few_tares"),
    (net_kg <= 0, "400 no_net_weight"),
    (not is_confirmed and usual is some(kg) and (tare_kg - kg).abs() > 500, "422 unlikely_tare"),
  ])
  if not is_saved { return }

  expect reply.int_at("period") == @model.periods[load.season()] and drawn(reply) == load.stage
  expect admin().get("/loads/{load.id}/corrections").int_at("items.size")
    == if is_confirmed { 1 } else { 0 }
  visit = load.visit.map(visit => Visit { ..visit, is_out: true })
  @model.loads[at] = Load { ..load, kg: net_kg, visit }
  if not uses_usual { @model.scale_tares.push(ScaleTare { at, kg: tare_kg }) }
}

// Half of the volumes are ordinary. The rest are at a limit, just past one, or have a slipped
// decimal.
fn Game.draw_litres(edit self, load: Load) -> Int {
  usual = load.kg * (800 + @rng.below(700)) / 1000
  (least, most) = load.likely_litres()
  odd = [usual / 10, least - 1, least, most, most + 1, usual * 10, load.kg * 10, load.kg * 10 + 1]
  if @rng.below(2) == 0 { usual } else { odd[@rng.below(odd.size)] }
}

fn Game.measure(edit self, at: Int, is_again: Bool) {
  load = @model.loads[at]
  litres = @draw_litres(load)
  m3 = CubicMetres.units(litres)
  confirm = if @rng.below(2) == 0 { some(@rng.below(2) == 0) } else { none }
  is_scaler = not is_again and @rng.below(2) == 0
  client = if is_scaler { @yards[0].scaler.client } else { admin() }
  (reply, wrong_stage) = if is_again {
    (
      remeasure_as(client, load.id, m3, confirm),
      (load.stage is not :measured | :waived, "409 not_measured"),
    )
  } else {
    (measure_as(client, load.id, m3, confirm), (load.stage != :awaiting, "409 not_awaiting"))
  }

  if is_scaler and confirm == true {
    expect reply.status() == 403
    return
  }

  (least, most) = load.likely_litres()
  is_saved = @can_change(load, reply, [
    (load.is_in_yard(), "409 in_yard"),
    wrong_stage,
    (litres > load.kg * 10, "422 impossible_volume"),
    (confirm != true and (litres < least or litres > most), "422 unlikely_volume"),
  ])
  if is_saved { @model.loads[at] = Load { ..load, stage: :measured, litres } }
}

fn Game.waive(edit self, at: Int) {
  load = @model.loads[at]
  reply = admin().post("/loads/{load.id}/waive", why)
  if @can_change(load, reply, [
    (load.is_in_yard(), "409 in_yard"),
    (load.stage is not :awaiting | :measured, "409 not_a_sample"),
  ]) {
    @model.loads[at].stage = :waived
  }
}

fn Game.void_load(edit self, at: Int) {
  load = @model.loads[at]
  has_left = load.counts() and @model.kg_on(load.pile, load.group) < load.kg
  if @can_change(load, void_as(admin(), load.id), [(has_left, "409 not_in_pile")]) {
    @model.loads[at].is_void = true
  }
}

// Asks for some of what's on the pile, all of it, or a kilogram too much.
fn Game.withdraw(edit self, pile: Int, group: Int) {
  held = @model.kg_on(pile, group)
  kg = max([held / 5, held / 2, held, held + 1][@rng.below(4)], 1)
  reply = @yards[0].withdraw(@groups[group], kg, @piles[pile])
  if is_accepted(reply, [(kg > held, "409 not_in_pile")]) {
    @model.taken.push(Taken { id: reply.int_at("id"), pile, group, kg })
  }
}

fn Game.void_withdrawal(edit self) {
  if @model.taken.is_empty() { return }
  edit taken = @model.taken[@rng.below(@model.taken.size)]
  expect admin().post("/withdrawals/{taken.id}/void", "").status() == 200
  taken.is_void = true
}

fn Game.check_pile(self, pile: Int) {
  held = [0, 1, 2, 3].filter(group => @model.kg_on(pile, group) > 0)
  litres =
    held.sum(group => rounded(@model.kg_on(pile, group) * @model.millionths(group), 1_000_000))
  shown = admin().get("/piles/{@piles[pile]}")
  expect shown.int_at("kg") == held.sum(group => @model.kg_on(pile, group))
  expect shown.json_at("m3") == "{CubicMetres.units(litres)}"
  expect shown.json_at("provisional") == "{held.any(group => @model.is_provisional(group))}"
}

// ## Seasons and pay

fn Game.open(edit self, season: Int) {
  reply = admin().post("/seasons/{@yards[season].season}/open", "")
  if is_accepted(reply, [(@model.is_final[season], "409 season_final")]) {
    @model.open_season = season
  }
}

fn Game.check_statuses(self) {
  listed = admin().get("/seasons")
  for season in 0..2 {
    status = listed.text_at("items.{season}.status")
    expect (status == "open") == (@model.open_season == season)
    expect (status == "final") == @model.is_final[season]
  }
}

fn cents_at(reply: Reply, path: Str) -> Int { dollars_at(reply, path).units }

// Checks a statement, whose amounts are under "amounts", or earnings, which have them as "pending".
fn Game.check_lines(self, shown: Reply, amounts: Str, entries: [Entry]) {
  lines = List.filled_by(shown.int_at("lines.size"), i => Entry {
    group: @groups.find(shown.int_at("lines.{i}.group_id")) else panic("that isn't a group"),
    kg: shown.int_at("lines.{i}.kg"),
    new_kg: shown.int_at("lines.{i}.new_kg"),
    millionths: (Millionths.read(shown.json_at("lines.{i}.m3_per_tonne"))
      else panic("that isn't a ratio")).units,
    is_provisional: shown.json_at("lines.{i}.provisional") == "true",
    owed: cents_at(shown, "lines.{i}.owed"),
    payment: cents_at(shown, "lines.{i}.amounts.payment"),
    sample_adjustment: cents_at(shown, "lines.{i}.amounts.sample_adjustment"),
    void_adjustment: cents_at(shown, "lines.{i}.amounts.void_adjustment"),
  })

  expect lines == entries
  expect cents_at(shown, "owed") == entries.sum(entry => entry.owed)
  expect cents_at(shown, "{amounts}.payment") == entries.sum(entry => entry.payment)
  expect cents_at(shown, "{amounts}.sample_adjustment")
    == entries.sum(entry => entry.sample_adjustment)
  expect cents_at(shown, "{amounts}.void_adjustment") == entries.sum(entry => entry.void_adjustment)
}

fn Game.check_loads(edit self, shown: Reply, person: Person, expected: [Listed]) {
  found = List.filled_by(shown.int_at("loads.size"), i => Listed {
    id: shown.int_at("loads.{i}.id"),
    group: @groups.find(shown.int_at("loads.{i}.group_id")) else panic("that isn't a group"),
    kg: shown.int_at("loads.{i}.net_kg"),
    litres: (CubicMetres.read(shown.json_at("loads.{i}.m3"))
      else panic("that isn't a volume")).units,
  })

  expect found == expected

  // Whatever the model says, no load is someone else's, or was on an earlier statement.
  for load in found {
    expect admin().get("/loads/{load.id}").int_at("hauler_id") == person.id
    expect not @listed.has(load.id)
    @listed.add(load.id)
  }
}

fn Game.check_earnings(self, hauler: Int, season: Int) -> Reply {
  person = @haulers[hauler]
  shown = person.client.get("/seasons/{@yards[season].season}/earnings/{person.id}")
  @check_lines(shown, "pending", @model.next_entries(hauler, season))
  shown
}

fn Game.run_pay(edit self, season: Int) {
  reply = @yards[season].run_pay()
  if is_accepted(reply, [(@model.is_final[season], "409 season_final")]) {
    @check_pay_run(reply, season, is_final: false)
  }
}

fn Game.finalize(edit self, season: Int) {
  reply = @yards[season].finalize()  // This closes it first.
  if @model.open_season == season { @model.open_season = none }
  is_unfinished = @model.loads.any(load => load.season() == season and load.is_unfinished())
  if is_accepted(reply, [
    (@model.is_final[season], "409 season_final"),
    (is_unfinished, "409 load_unfinished"),
  ]) {
    @check_pay_run(reply, season, is_final: true)
  }
}

fn Game.check_pay_run(edit self, run: Reply, season: Int, is_final: Bool) {
  expect run.int_at("period") == @model.periods[season]
  due = List.filled_by(2, hauler => @model.next_listed(hauler, season))
  statements = @model.run_pay(season, is_final)
  expect run.int_at("statements.size") == statements.size
  for at, hauler in statements.keys() {
    id = run.int_at("statements.{at}.id")
    shown = @haulers[hauler].client.get("/statements/{id}")
    @check_lines(shown, "amounts", statements.get(hauler) else panic("it's a key"))
    @check_loads(shown, @haulers[hauler], due[hauler])
    expect shown.text_at("status") == if is_final { "final" } else { "provisional" }
    @issued[id] = shown.body
  }

  // With or without a new statement, each hauler has now had just what they're owed.
  for hauler, person in @haulers {
    owed = @model.next_entries(hauler, season).sum(entry => entry.owed)
    amounts = ["payment", "sample_adjustment", "void_adjustment"]
    expect amounts.sum(name => @yards[season].sum_of("amounts.{name}", person)).units == owed
    expect cents_at(@check_earnings(hauler, season), "stated") == owed
  }
}

// Deals with each load that holds the season up, and then finalizes it.
fn Game.settle(edit self, season: Int) {
  if @model.loads.any(load => load.season() == season and load.is_unfinished()) {
    @finalize(season)
  }

  for at in 0..@model.loads.size {
    while @model.loads[at].season() == season and @model.loads[at].is_unfinished() {
      match (@model.loads[at].stage, @rng.below(3)) {
        (_, 0) => @void_load(at)
        (:recorded, _) => @weigh(at)
        (_, _) if @model.loads[at].is_in_yard() => @weigh_out(at)
        (_, 1) => @waive(at)
        else => @measure(at, is_again: false)
      }
    }
  }

  @finalize(season)
  expect @model.is_final[season]
}

// ## The game

// Usually picks a load at this stage, so that most requests are accepted.
fn Game.pick(edit self, stage: Stage) -> Int { @pick_where(load => load.stage == stage) }

fn Game.pick_where(edit self, suits: fn(Load) -> Bool) -> Int {
  all = List.filled_by(@model.loads.size, at => at)
  suited = all.filter(at => suits(@model.loads[at]) and not @model.loads[at].is_void)
  if suited.is_empty() or @rng.below(4) == 0 {
    @rng.below(all.size)
  } else {
    suited[@rng.below(suited.size)]
  }
}

fn Game.step(edit self) {
  if @model.loads.is_empty() { return @deliver() }
  (at, season) = (@rng.below(@model.loads.size), @rng.below(2))
  match @rng.below(28) {
    0..=7 => @deliver()
    8..=9 => @weigh(@pick(:recorded))
    10..=12 => @measure(@pick(:awaiting), is_again: false)
    13 => @measure(@pick(if @rng.below(2) == 0 { :measured } else { :waived }), is_again: true)
    14 => @waive(@pick(if @rng.below(2) == 0 { :measured } else { :awaiting }))
    15..=16 => @void_load(at)
    17 => @withdraw(@model.loads[at].pile, @model.loads[at].group)
    18 => @void_withdrawal()
    19..=20 => @open(season)
    21 => @weigh_in(@pick(:recorded))
    22..=24 => @weigh_out(@pick_where(load => load.is_in_yard()))
    else => @run_pay(season)
  }
}

fn Game.play(edit self, steps: Int) {
  for _ in 0..steps {
    @step()
    @check_statuses()
    for pile in 0..2 { @check_pile(pile) }
    _ = @check_earnings(@rng.below(2), @rng.below(2))
  }
}

test "stock, pay and refusals agree with a plain model, through two seasons" {
  set_time_limit(10m)
  seed = each(1, 2, 3, 4, 5, 6)
  with_server(() => {
    var game = Game(u64(seed))
    game.play(170)
    first = game.rng.below(2)
    game.settle(first)
    game.play(50)
    game.settle(1 - first)
    for id, body in game.issued { expect admin().get("/statements/{id}").body == body }
    expect game.model.loads.all(load => not load.counts() or game.listed.has(load.id))
  })
}
