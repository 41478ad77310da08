// Writes that no route sends today. The database has to refuse them if one ever does.
import keys
import server/db
import server/scenarios
import server/test_db
import ./conversion { Millionths }
import ./helpers { Yard, admin, is_refused, new_group, open_yard, test_keys, with_server }
import ./pay { Amounts, Dollars }

with scenarios
with Keys, keys.KeyChecks = test_keys()

// Ann was paid $960 for 40 t in the first period, and has hauled 10 t more in the second.
fn yard_with_pay_due() -> Yard {
  yard = open_yard()
  _ = yard.deliver("T-1", yard.ann, 40_000)
  expect yard.run_pay().status() == 201
  _ = yard.deliver("T-2", yard.ann, 10_000)
  yard
}

fn paying(
  payment: Dollars,
  sample_adjustment: Dollars = 0,
  void_adjustment: Dollars = 0,
) -> Amounts {
  Amounts { payment, sample_adjustment, void_adjustment }
}

// That yard's next pay run, written by hand. With these defaults it's right.
data HandRun {
  period: Int = 2,
  status: Str = "provisional",
  amounts: Amounts = paying(240),
  owed: Dollars = 1200,
  has_line: Bool = true,
  kg: Int = 50_000,
  ratio: Millionths = 1.2,
  rate: Dollars = 20,
  line_amounts: Amounts? = none,  // If they aren't the statement's.
  next_period: Int = 3,
  season_status: Str = "closed",
}

// Returns "saved", or else the database's complaint.
fn HandRun.send(self, yard: Yard) -> Text {
  (total, line) = (@amounts, @line_amounts else @amounts)
  with db.Pool = db.new_pool(), db.Db = test_db.of_scene() {
    db.transaction(tx => {
      tx.execute("""
        insert into statement (
          season_id, hauler_id, period, status, payment, sample_adjustment, void_adjustment, owed)
        values (
          {yard.season}, {yard.ann.id}, {@period}, {@status},
          {total.payment}, {total.sample_adjustment}, {total.void_adjustment}, {@owed})
        """)
      tx.execute("""
        insert into statement_line
        select (select max(id) from statement), {yard.spruce}, 'spruce', 'CP-7', {@kg}, 10000, {@ratio},
          true, 60, {@rate}, {@owed}, {line.payment}, {line.sample_adjustment}, {line.void_adjustment}
        where {@has_line}
        """)
      tx.execute("update season set period = {@next_period}, status = {@season_status}")
    }) catch e {
      return e.operator_message()
    }
  }

  "saved"
}

test "a statement has to agree with its lines, and come from a pay run" {
  with_server(() => {
    yard = yard_with_pay_due()
    for (rule, run) in [
      ("statement_is_sum_of_lines", HandRun { has_line: false }),
      ("statement_is_sum_of_lines", HandRun { line_amounts: paying(239.99) }),
      ("statement_is_sum_of_lines", HandRun { line_amounts: paying(200, sample_adjustment: 40) }),
      ("statement_is_sum_of_lines", HandRun { line_amounts: paying(240, sample_adjustment: 1) }),
      ("statement_is_sum_of_lines", HandRun { line_amounts: paying(240, void_adjustment: -1) }),
      ("statements_add_up_to_owed", HandRun { amounts: paying(1200) }),  // It pays for T-1 again.
      ("line_is_priced", HandRun { amounts: paying(240.01), owed: 1200.01 }),
      ("line_has_right_signs", HandRun { amounts: paying(200, void_adjustment: 40) }),
      ("line_has_right_signs", HandRun { amounts: paying(-10, sample_adjustment: 250) }),
      ("statement_ends_its_period", HandRun { next_period: 2 }),
      ("statement_ends_its_period", HandRun { status: "final" }),
      ("written_during_period", HandRun { period: 3, next_period: 4 }),
    ] {
      expect run.send(yard).contains(rule)
    }

    expect HandRun {}.send(yard) == "saved"
  })
}

test "nothing can be added to a pay run that's over" {
  with_server(() => {
    yard = yard_with_pay_due()
    _ = new_group(yard.season, "pine")
    before = admin().get("/statements/1").body

    // This line has no money on it, so the statement would still add up.
    expect is_refused(
      "written_during_period",
      "insert into statement_line values (1, 2, 'pine', 'CP-7', 0, 0, 1.2, true, 0, 20, 0, 0, 0, 0)",
    )
    expect is_refused("period_never_goes_back", "update season set period = 1")
    expect admin().get("/statements/1").body == before

    expect yard.finalize().status() == 201
    expect HandRun { period: 3, amounts: paying(0), next_period: 4 }.send(yard)
      .contains("written_during_period")
  })
}
