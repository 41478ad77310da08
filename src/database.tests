// Writes that no route sends today. The database has to refuse them if one ever does.
import keys
import sql
import server/scenarios
import ./conversion { Millionths }
import ./helpers {
  HandLoad, Yard, Year, add_person, admin, is_refused, new_group, new_pile, open_yard, open_year,
  test_keys, try_by_hand, void, why, with_server, write_by_hand,
}
import ./pay { Amounts, Dollars }

with scenarios
with Keys, keys.KeyChecks = test_keys()

// Ann was paid $960 for 40 t in the first period, and has hauled 10 t more in the second.
fn yard_with_pay_due() -> Yard {
  yard = open_yard()
  _ = yard.deliver("T-1", yard.ann, 40_000)
  expect yard.run_pay().status() == 201
  _ = yard.deliver("T-2", yard.ann, 10_000)
  yard
}

fn paying(
  payment: Dollars,
  sample_adjustment: Dollars = 0,
  void_adjustment: Dollars = 0,
) -> Amounts {
  Amounts { payment, sample_adjustment, void_adjustment }
}

// That yard's next pay run, written by hand. With these defaults it's right.
data HandRun {
  period: Int = 2,
  status: Str = "provisional",
  amounts: Amounts = paying(240),
  owed: Dollars = 1200,
  has_line: Bool = true,
  kg: Int = 50_000,
  ratio: Millionths = 1.2,
  rate: Dollars = 20,
  line_amounts: Amounts? = none,  // If they aren't the statement's.
  next_period: Int = 3,
  season_status: Str = "closed",
}

// Returns "saved", or else the database's complaint.
fn HandRun.send(self, yard: Yard) -> Text {
  (total, line) = (@amounts, @line_amounts else @amounts)
  writes: List<sql.Statement> = [
    """
      insert into statement (
        season_id, hauler_id, period, status, payment, sample_adjustment, void_adjustment, owed)
      values (
        {yard.season}, {yard.ann.id}, {@period}, {@status},
        {total.payment}, {total.sample_adjustment}, {total.void_adjustment}, {@owed})
      """,
    """
      insert into statement_line
      select (select max(id) from statement), {yard.spruce}, 'spruce', 'CP-7', {@kg}, 10000, {@ratio},
        true, 60, {@rate}, {@owed}, {line.payment}, {line.sample_adjustment}, {line.void_adjustment}
      where {@has_line}
      """,
    "update season set period = {@next_period}, status = {@season_status}",
  ]
  failure = try_by_hand(writes) else return "saved"
  expect failure.status == 500  // It's the server's bug, and the request search looks for those.
  failure.operator_message()
}

test "a statement has to agree with its lines, and come from a pay run" {
  with_server(() => {
    yard = yard_with_pay_due()
    for (rule, run) in [
      ("statement_is_sum_of_lines", HandRun { has_line: false }),
      ("statement_is_sum_of_lines", HandRun { line_amounts: paying(239.99) }),
      ("statement_is_sum_of_lines", HandRun { line_amounts: paying(200, sample_adjustment: 40) }),
      ("statement_is_sum_of_lines", HandRun { line_amounts: paying(240, sample_adjustment: 1) }),
      ("statement_is_sum_of_lines", HandRun { line_amounts: paying(240, void_adjustment: -1) }),
      ("statements_add_up_to_owed", HandRun { amounts: paying(1200) }),  // It pays for T-1 again.
      ("line_is_priced", HandRun { amounts: paying(240.01), owed: 1200.01 }),
      ("line_has_right_signs", HandRun { amounts: paying(200, void_adjustment: 40) }),
      ("line_has_right_signs", HandRun { amounts: paying(-10, sample_adjustment: 250) }),
      ("statement_ends_its_period", HandRun { next_period: 2 }),
      ("statement_ends_its_period", HandRun { status: "final" }),
      ("written_during_period", HandRun { period: 3, next_period: 4 }),
    ] {
      expect run.send(yard).contains(rule)
    }

    expect HandRun {}.send(yard) == "saved"
  })
}

test "the database refuses to change a statement, or to take one that doesn't add up" {
  with_server(() => {
    yard = open_yard()
    _ = yard.deliver("T-1", yard.ann, 40_000)
    _ = yard.run_pay()
    expect is_refused("statement_never_changes", "update statement set issued_at = now()")
    expect is_refused("line_never_changes", "update statement_line set species = 'fir'")
    expect is_refused("_stays", "with gone as (delete from statement_line) delete from statement")
    expect is_refused("load_is_paid_once", "update load set period = 2")

    // This would pay for the same load again.
    expect is_refused(
      "statements_add_up_to_owed",
      """
        with again as (
          insert into statement (
            season_id, hauler_id, period, payment, sample_adjustment, void_adjustment, owed)
          select season_id, hauler_id, 2, payment, 0, 0, owed from statement returning id)
        insert into statement_line
        select again.id, group_id, species, cutting_area, kg, new_kg, m3_per_tonne, provisional, m3,
          dollars_per_m3, owed, payment, 0, 0
        from again, statement_line
        """,
    )
  })
}

test "nothing can be added to a pay run that's over" {
  with_server(() => {
    yard = yard_with_pay_due()
    _ = new_group(yard.season, "pine")
    before = admin().get("/statements/1").body

    // This line has no money on it, so the statement would still add up.
    expect is_refused(
      "written_during_period",
      "insert into statement_line values (1, 2, 'pine', 'CP-7', 0, 0, 1.2, true, 0, 20, 0, 0, 0, 0)",
    )
    expect is_refused("period_never_goes_back", "update season set period = 1")
    expect admin().get("/statements/1").body == before

    expect yard.finalize().status() == 201
    expect HandRun { period: 3, amounts: paying(0), next_period: 4 }.send(yard)
      .contains("written_during_period")
  })
}

test "a load can't be deleted, moved or brought back, nor its log rewritten" {
  with_server(() => {
    yard = open_yard()
    (pine, south, bo) =
      (new_group(yard.season, "pine"), new_pile("South"), add_person("bo", "hauler"))
    _ = yard.deliver("T-1", yard.ann, 40_000)
    expect is_refused("load_stays", "delete from load")
    expect is_refused("load_stays_as_recorded", "update load set pile_id = {south}")
    expect is_refused("load_stays_as_recorded", "update load set ticket = 'T-9'")

    id = yard.record("T-2", yard.ann).int_at("id")
    expect is_refused("load_stays_as_recorded", "update load set group_id = {pine} where id = {id}")
    expect is_refused(
      "load_stays_as_recorded",
      "update load set hauler_id = {bo.id} where id = {id}",
    )
    void(id)
    expect is_refused("void_load_never_changes", "update load set voided_at = null where id = {id}")
    expect is_refused("correction_never_changes", "update correction set reason = 'none'")
    expect is_refused("correction_stays", "delete from correction")
  })
}

fn refuses_ticket(yard: Yard, ticket: Str) -> Bool {
  is_refused("new_load_has_free_ticket", yard.inserting(HandLoad { ticket }))
}

test "no new load gets the ticket of another season's, unless that one is void" {
  with_server(() => {
    Year { winter, summer, .. } = open_year()
    id = winter.record("T-1", winter.ann).int_at("id")
    voided = winter.record("T-2", winter.ann).int_at("id")
    expect refuses_ticket(summer, "t-1") and refuses_ticket(summer, "T-2")

    expect winter.weigh(id, 40_000).status() == 200 and winter.measure(id, 50).status() == 200
    void(voided)
    expect winter.finalize().status() == 201
    expect refuses_ticket(summer, "T-1") and not refuses_ticket(summer, "T-2")
    expect admin().get("/loads?season_id={summer.season}").text_at("items.0.ticket") == "T-2"
  })
}

test "a load can only be weighed into the pay period that's under way" {
  with_server(() => {
    yard = yard_with_pay_due()
    id = yard.record("T-3", yard.ann).int_at("id")
    for period in [1, 3] {
      weighed = HandLoad { gross_kg: 58_000, period }
      expect is_refused("load_joins_unsettled_period", yard.inserting(weighed))
      expect is_refused(
        "weighed_in_current_period",
        """
          update load set weighed_at = now(), weighed_by = 1, gross_kg = 2, tare_kg = 1,
            sample = 'not_selected', period = {period}
          where id = {id}
          """,
      )
    }

    expect yard.weigh(id, 1).int_at("period") == 2
  })
}

test "the terms of a group that has loads can't be changed" {
  with_server(() => {
    _ = yard_with_pay_due()
    expect is_refused("terms_are_fixed_by_loads", "update wood_group set dollars_per_m3 = 1")
    expect is_refused("terms_are_fixed_by_loads", "update wood_group set min_samples = 1")
    expect is_refused("terms_are_fixed_by_loads", "update wood_group set fallback_m3_per_tonne = 1")
  })
}

test "nothing that decides a final season's pay can be written" {
  with_server(() => {
    yard = open_yard()
    _ = new_group(yard.season, "pine", one_in: 1)
    expect yard.measure(yard.deliver("T-1", yard.ann, 40_000, "pine"), 50).status() == 200
    expect yard.finalize().status() == 201

    expect is_refused("final_load_never_changes", "update load set voided_at = now()")
    expect is_refused("final_load_never_changes", "update load set measured_m3 = 60")
    expect is_refused(
      "final_load_never_changes",
      "update load set sample = 'waived', measured_m3 = null",
    )
    expect is_refused("load_stays", "delete from load")
    expect is_refused("load_joins_unsettled_period", yard.inserting(HandLoad {}))
    expect is_refused("final_group_never_changes", "update wood_group set sample_one_in = 2")
    expect is_refused(
      "final_season_takes_no_group",
      """
        insert into wood_group (season_id, species, cutting_area,
          fallback_m3_per_tonne, min_samples, dollars_per_m3, sample_one_in)
        values ({yard.season}, 'fir', 'CP-7', 1, 1, 1, 1)
        """,
    )
  })
}

test "a season can't be made final until each hauler has had what their loads are worth" {
  with_server(() => {
    yard = yard_with_pay_due()
    last = HandRun { status: "final", season_status: "final" }

    // Each of these agrees with itself and with the first statement, but not with the loads.
    for run in [
      HandRun { ..last, kg: 40_000, amounts: paying(0), owed: 960 },
      HandRun { ..last, kg: 50_001, amounts: paying(240.02), owed: 1200.02 },
      HandRun { ..last, ratio: 1.19999, amounts: paying(239.99), owed: 1199.99 },
      HandRun { ..last, rate: 21, amounts: paying(300), owed: 1260 },
    ] {
      expect run.send(yard).contains("final_pay_is_what_is_owed")
    }

    expect is_refused("final_pay_is_what_is_owed", "update season set status = 'final'")
    unweighed = yard.record("T-3", yard.ann).int_at("id")
    expect last.send(yard).contains("final_loads_are_finished")
    void(unweighed)
    expect last.send(yard) == "saved"
  })
}

test "a season can't be made final with a sample or a void that's unaccounted for" {
  with_server(() => {
    yard = open_yard()
    _ = new_group(yard.season, "pine", one_in: 1)
    ids = List.filled_by(2, n => yard.deliver("T-{n}", yard.ann, 40_000, "pine"))
    expect yard.run_pay().status() == 201
    expect is_refused("final_loads_are_finished", "update season set status = 'final'")

    // The ratio is 1.2500125, which has to be rounded up.
    expect yard.measure(ids[0], 50).status() == 200 and yard.measure(ids[1], 50.001).status() == 200
    expect is_refused("final_pay_is_what_is_owed", "update season set status = 'final'")

    bo = add_person("bo", "hauler")
    for ticket in ["T-2", "T-3"] {
      waived = yard.deliver(ticket, yard.ann, 220_000, "pine")
      expect admin().post("/loads/{waived}/waive", why).status() == 200
    }

    voided = yard.deliver("T-4", bo, 40_000)
    expect yard.run_pay().status() == 201
    void(voided)
    expect is_refused("final_pay_is_what_is_owed", "update season set status = 'final'")
    expect yard.finalize().json_at("statements.0.owed") == "13000.14"
  })
}

fn refuses_withdrawal(pile: Int, group: Int, kg: Int) -> Bool {
  is_refused(
    "pile_holds_withdrawal",
    "insert into withdrawal (pile_id, group_id, kg, recorded_by) values ({pile}, {group}, {kg}, 1)",
  )
}

test "no write leaves a pile with less than nothing" {
  with_server(() => {
    yard = open_yard()
    (pine, south) = (new_group(yard.season, "pine"), new_pile("South"))
    _ = yard.deliver("T-1", yard.ann, 40_000)
    void(yard.deliver("T-2", yard.ann, 40_000))
    undone = yard.withdraw(yard.spruce, 30_000).int_at("id")
    expect admin().post("/withdrawals/{undone}/void", "").status() == 200
    kept = yard.withdraw(yard.spruce, 15_000).int_at("id")

    expect refuses_withdrawal(yard.pile, yard.spruce, 25_001)
    expect refuses_withdrawal(yard.pile, pine, 1) and refuses_withdrawal(south, yard.spruce, 1)
    expect is_refused("pile_holds_voided_load", "update load set voided_at = now() where id = 1")
    expect is_refused(
      "withdrawal_is_only_voided",
      "update withdrawal set voided_at = null where id = {undone}",
    )
    expect is_refused(
      "withdrawal_is_only_voided",
      "update withdrawal set kg = 40001 where id = {kept}",
    )
    expect is_refused("withdrawal_stays", "delete from withdrawal")
    expect yard.withdraw(yard.spruce, 25_000).status() == 201
  })
}

test "no write adds a hauler with another hauler's name" {
  with_server(() => {
    _ = open_yard()
    for (name, role, is_taken) in [
      ("ANN", "hauler", true),
      ("ann", "scaler", false),
      ("olga", "hauler", false),
    ] {
      expect is_taken == is_refused(
        "new_hauler_has_free_name",
        "insert into account (name, role) values ({name}, {role})",
      )
    }

    expect admin().get("/haulers").int_at("items.size") == 2
  })
}

fn weighing_in(id: Int, truck: Str, sample: Str) -> sql.Statement {
  """
    update load set weighed_in_at = now(), weighed_in_by = 1, truck = {truck}, gross_kg = 58000,
      sample = {sample}, in_yard = true
    where id = {id}
    """
}

// Load 1 is in the yard on K7, and wasn't selected. Load 2 is there on K8, and was. Load 3 is only
// recorded.
fn yard_with_trucks() -> Yard {
  yard = open_yard()
  for n in 1..=3 { expect yard.record("T-{n}", yard.ann).int_at("id") == n }
  write_by_hand(weighing_in(1, "K7", "not_selected"))
  write_by_hand(weighing_in(2, "K8", "awaiting"))

  yard
}

fn refuses_change(rule: Str, id: Int, changes: sql.Fragment<Yard>) -> Bool {
  is_refused(rule, "update load set {changes} where id = {id}")
}

test "a weigh-in is saved whole, and for a truck that isn't in the yard" {
  with_server(() => {
    _ = yard_with_trucks()
    expect refuses_change(
      "selected_when_weighed",
      3,
      "gross_kg = 58000, sample = 'awaiting', in_yard = true",
    )
    expect refuses_change(
      "selected_when_weighed",
      3,
      "weighed_in_at = now(), weighed_in_by = 1, truck = 'K9'",
    )
    expect refuses_change("selected_when_weighed", 1, "sample = null")
    expect refuses_change("weighed_in_on_a_truck", 1, "truck = null")
    expect refuses_change("has_gross_weight", 1, "gross_kg = 0")
    expect refuses_change("in_yard_until_out_or_void", 1, "in_yard = false")
    expect refuses_change("in_yard_until_out_or_void", 1, "voided_at = now()")
    expect refuses_change("in_yard_until_out_or_void", 3, "in_yard = true")
    expect is_refused("truck_has_one_load_in_yard", weighing_in(3, "k7", "awaiting"))
  })
}

test "no write gives a load a gross weight over 250,000 kg" {
  with_server(() => {
    yard = yard_with_trucks()
    for (kg, is_too_heavy) in [(250_001, true), (250_000, false)] {
      expect is_too_heavy == refuses_change("gross_weight_is_possible", 3, """
        weighed_in_at = now(), weighed_in_by = 1, truck = 'K9', gross_kg = {kg},
        sample = 'awaiting', in_yard = true
        """)
      expect is_too_heavy
        == is_refused("new_gross_weight_is_possible", yard.inserting(HandLoad { gross_kg: kg }))
    }

    for at in [2, 3] {
      expect admin().get("/loads").int_at("items.{at}.gross_kg") == 250_000
    }
  })
}

test "a load in the yard keeps its weigh-in, and can't be measured, waived or paid" {
  with_server(() => {
    _ = yard_with_trucks()
    expect refuses_change("weigh_in_is_final", 1, "gross_kg = 58001")
    expect refuses_change("weigh_in_is_final", 1, "truck = 'K9'")
    expect refuses_change("weigh_in_is_final", 1, "weighed_in_by = 2")
    expect refuses_change("weigh_in_is_final", 1, "sample = 'awaiting'")
    expect refuses_change("weigh_in_is_final", 2, "sample = 'not_selected'")
    expect refuses_change("weigh_in_is_final", 2, """
      weighed_in_at = null, weighed_in_by = null, truck = null, gross_kg = null, sample = null,
      in_yard = false
      """)
    expect refuses_change("sample_waits_for_tare", 2, "sample = 'measured', measured_m3 = 50")
    expect refuses_change("sample_waits_for_tare", 2, "sample = 'waived'")
    expect refuses_change("paid_when_weighed", 1, "period = 1")
  })
}

test "no write changes the terms of a load in the yard, or makes its season final" {
  with_server(() => {
    _ = yard_with_trucks()
    expect is_refused("terms_are_fixed_by_yard", "update wood_group set dollars_per_m3 = 1")
    expect is_refused("terms_are_fixed_by_yard", "update wood_group set min_samples = 1")
    expect is_refused("terms_are_fixed_by_yard", "update wood_group set fallback_m3_per_tonne = 1")

    write_by_hand("update load set voided_at = now(), in_yard = false where id > 1")

    expect is_refused("final_season_has_empty_yard", "update season set status = 'final'")
  })
}

test "a weigh-out is saved whole, in the period that's under way, and stays as it is" {
  with_server(() => {
    yard = yard_with_trucks()
    expect refuses_change(
      "weighed_out_with_a_source",
      1,
      "weighed_at = now(), weighed_by = 1, tare_kg = 18000, period = 1, in_yard = false",
    )
    expect refuses_change("weighed_in_current_period", 1, """
      weighed_at = now(), weighed_by = 1, tare_kg = 18000, period = 2, in_yard = false,
      tare_source = 'scale', weigh_out_number = 1
      """)

    expect yard.weigh_out(1, 18_000).status() == 200 and yard.weigh(3, 40_000).status() == 200
    expect refuses_change("weighing_is_final", 1, "tare_kg = 18001")
    expect refuses_change("weigh_out_is_final", 1, "weigh_out_number = 99")
    expect refuses_change("usual_source_has_usual_tare", 1, "tare_source = 'usual'")
    expect refuses_change("weighed_out_with_a_source", 3, "tare_source = 'scale'")
  })
}

test "a usual tare is only fixed at a weigh-in" {
  with_server(() => {
    yard = yard_with_trucks()
    expect refuses_change("usual_tare_is_a_trucks", 3, "usual_tare_kg = 18000")
    expect refuses_change("usual_tare_is_final", 1, "usual_tare_kg = 18000")
    expect yard.weigh_out(1, 18_000).status() == 200 and yard.weigh_in(3).status() == 200
    expect refuses_change("usual_tare_is_final", 3, "usual_tare_kg = 19000")
    expect refuses_change("usual_tare_is_final", 3, "usual_tare_kg = null")
    expect yard.weigh_out(3, 18_000).status() == 200
    expect refuses_change("weigh_out_is_final", 3, "tare_source = 'usual'")
  })
}

fn refuses_tare(id: Int, tare_kg: Int) -> Bool {
  refuses_change("odd_tare_is_confirmed", id, """
    weighed_at = now(), weighed_by = 1, tare_kg = {tare_kg}, period = 1, in_yard = false,
    tare_source = 'scale', weigh_out_number = 99
    """)
}

fn refuses_usual_tare(id: Int) -> Bool {
  refuses_change("usual_tare_has_three_tares", id, """
    weighed_at = now(), weighed_by = 1, tare_kg = usual_tare_kg, period = 2, in_yard = false,
    tare_source = 'usual', weigh_out_number = 99
    """)
}

fn log_by_hand(load: Int, action: Str, reason: Str, by: Int) {
  write_by_hand("""
    insert into correction (load_id, action, reason, made_by)
    values ({load}, {action}, {reason}, {by})
    """)
}

test "no write saves an unlikely tare without a manager's reason in that load's log" {
  with_server(() => {
    yard = open_yard()
    first = yard.arrive("T-1")
    expect yard.weigh_out(first, 18_000).status() == 200
    odd = HandLoad { gross_kg: 58_000, tare_source: "scale", usual_tare_kg: 17_499 }
    expect is_refused("new_odd_tare_is_confirmed", yard.inserting(odd))

    id = yard.arrive("T-2")
    log_by_hand(first, "confirm_tare", "ice", 1)
    log_by_hand(id, "confirm_tare", "ice", yard.operator.id)
    log_by_hand(id, "confirm_tare", " ", 1)
    log_by_hand(id, "waive", "ice", 1)
    expect refuses_tare(id, 18_501) and refuses_tare(id, 17_499)

    log_by_hand(id, "confirm_tare", "ice", 1)
    expect not refuses_tare(id, 18_501)
    expect admin().get("/loads/{id}").int_at("tare_kg") == 18_501
  })
}

test "no write takes a usual tare with under three scale tares, unless a manager gave a reason" {
  with_server(() => {
    yard = open_yard()
    scaled = List.filled_by(3, n => {
      id = yard.arrive("T-{n}")
      expect yard.weigh_out(id, 18_000).status() == 200
      id
    })

    // None of these is a scale tare of that truck's.
    earlier = yard.arrive("T-3")
    expect yard.use_usual(earlier).status() == 200
    expect yard.weigh_out(yard.arrive("T-4", "K8"), 18_000).status() == 200
    other = yard.record("T-5", add_person("bo", "hauler")).int_at("id")
    expect yard.weigh_in(other).status() == 200 and yard.weigh_out(other, 18_000).status() == 200

    id = yard.arrive("T-6")
    void(scaled[0])
    expect yard.run_pay().status() == 201
    log_by_hand(scaled[1], "confirm_tare", "ice", 1)
    log_by_hand(id, "confirm_tare", "ice", yard.operator.id)
    log_by_hand(id, "confirm_tare", " ", 1)
    log_by_hand(id, "waive", "ice", 1)
    expect refuses_usual_tare(id)
    usual = HandLoad { gross_kg: 58_000, period: 2, tare_source: "usual", usual_tare_kg: 18_000 }
    expect is_refused("usual_tare_needs_a_weigh_out", yard.inserting(usual))

    log_by_hand(id, "confirm_tare", "ice", 1)
    expect not refuses_usual_tare(id)
    expect admin().get("/loads/{id}").text_at("tare_source") == "usual"

    // A load that had its three tares at the time stays valid.
    void(earlier)
  })
}
