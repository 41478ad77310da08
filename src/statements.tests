import keys
import tasks
import server/scenarios { Reply }
import ./conversion { CubicMetres }
import ./helpers {
  Yard, Year, add_person, admin, dollars_at, group_body, is_refused, lacks, new_group, new_season,
  open_sampled_yard, open_yard, open_year, refusal, test_keys, tickets_on, void, void_as, why,
  with_server,
}

with scenarios
with Keys, keys.KeyChecks = test_keys()

test "later samples adjust what an earlier statement paid, and leave it as it was" {
  with_server(() => {
    yard = open_yard()
    _ = new_group(yard.season, "pine", one_in: 1)
    one = yard.deliver("T-1", yard.ann, 40_000, "pine")
    two = yard.deliver("T-2", yard.ann, 30_000, "pine")
    id = yard.run_pay().int_at("statements.0.id")
    first = yard.ann.client.get("/statements/{id}")
    expect first.json_at("total") == "1680.00" and first.json_at("lines.0.provisional") == "true"

    _ = yard.measure(one, 45)
    _ = yard.measure(two, 32)
    three = yard.deliver("T-3", yard.ann, 10_000, "pine")
    second = yard.ann.client.get("/statements/{yard.run_pay().int_at("statements.0.id")}")
    expect second.json_at("amounts")
      == `{"payment":220.00,"sample_adjustment":-140.00,"void_adjustment":0.00}`
    expect second.json_at("total") == "80.00" and second.json_at("owed") == "1760.00"
    expect second.json_at("lines.0.m3") == "88.000" and second.int_at("lines.0.new_kg") == 10_000
    expect second.json_at("lines.0.provisional") == "false"
    expect yard.ann.client.get("/loads?period=2").int_at("items.0.id") == three
    expect yard.ann.client.get("/statements/{id}").body == first.body
  })
}

test "a load that's voided after it was paid is taken back, once" {
  with_server(() => {
    yard = open_yard()
    id = yard.deliver("T-1", yard.ann, 40_000)
    _ = yard.run_pay()
    void(id)
    run = yard.run_pay()
    expect run.json_at("statements.0.amounts.void_adjustment") == "-960.00"
    expect run.json_at("statements.0.owed") == "0.00"
    expect yard.run_pay().int_at("statements.size") == 0
  })
}

test "each sample adjustment runs from the ratio on the statement before it" {
  with_server(() => {
    yard = open_yard()
    _ = new_group(yard.season, "pine", one_in: 1)
    ids = List.filled_by(4, n => yard.deliver("T-{n}", yard.ann, 10_000, "pine"))
    expect yard.measure(ids[0], 14).status() == 200
    expect yard.run_pay().json_at("statements.0.total") == "960.00"

    // The ratio goes from the fallback of 1.2 to 1.4, 1.3 and 1.5.
    for (id, m3, adjustment) in [
      (ids[1], 14, "160.00"),
      (ids[2], 11, "-80.00"),
      (ids[3], 21, "160.00"),
    ] {
      expect yard.measure(id, CubicMetres.units(m3 * 1000)).status() == 200
      run = yard.run_pay()
      expect run.json_at("statements.0.amounts.sample_adjustment") == adjustment
      expect run.json_at("statements.0.amounts.void_adjustment") == "0.00"
    }
  })
}

test "a load that's weighed late is paid in its own season's next pay run" {
  with_server(() => {
    yard = open_yard()
    (first, second) =
      (yard.record("T-1", yard.ann).int_at("id"), yard.record("T-2", yard.ann).int_at("id"))
    summer = Yard { ..yard, season: new_season("Summer") }
    expect admin().post("/seasons/{summer.season}/open", "").status() == 200

    // Winter's period is first ahead of summer's, and then behind it.
    expect yard.run_pay().status() == 201
    expect yard.weigh(first, 40_000).int_at("period") == 2
    expect yard.run_pay().json_at("statements.0.amounts.payment") == "960.00"
    for _ in 0..4 { expect summer.run_pay().int_at("statements.size") == 0 }
    expect yard.weigh(second, 10_000).int_at("period") == 3
    expect yard.run_pay().json_at("statements.0.amounts.payment") == "240.00"
    expect yard.finalize().json_at("statements.0.total") == "0.00"
  })
}

test "pay runs and weighings at the same time pay each load once" {
  with_server(() => {
    yard = open_yard()
    ids = List.filled_by(4, n => yard.record("T-{n}", yard.ann).int_at("id"))
    statuses = tasks.map_index(8, n => {
      if n % 2 == 0 { yard.weigh(ids[n / 2], 10_000).status() } else { yard.run_pay().status() }
    })

    expect statuses.all(status => status == 200 or status == 201)
    _ = yard.run_pay()
    expect yard.sum_of("amounts.payment", yard.ann) == 960 and yard.sum_of("total", yard.ann) == 960
  })
}

test "only its hauler and managers see a statement" {
  with_server(() => {
    yard = open_yard()
    bo = add_person("bo", "hauler").client
    _ = yard.deliver("T-1", yard.ann, 40_000)
    id = yard.run_pay().int_at("statements.0.id")
    expect bo.get("/statements/{id}").status() == 404
    expect bo.get("/statements?hauler_id={yard.ann.id}").int_at("items.size") == 0
    expect yard.operator.client.get("/statements/{id}").status() == 403
    expect admin().get("/statements/{id}").status() == 200
  })
}

test "the database refuses to change a statement, or to take one that doesn't add up" {
  with_server(() => {
    yard = open_yard()
    _ = yard.deliver("T-1", yard.ann, 40_000)
    _ = yard.run_pay()
    expect is_refused("statement_never_changes", "update statement set issued_at = now()")
    expect is_refused("line_never_changes", "update statement_line set species = 'fir'")
    expect is_refused("_stays", "with gone as (delete from statement_line) delete from statement")
    expect is_refused("load_is_paid_once", "update load set period = 2")

    // This would pay for the same load again.
    expect is_refused(
      "statements_add_up_to_owed",
      """
        with again as (
          insert into statement (
            season_id, hauler_id, period, payment, sample_adjustment, void_adjustment, owed)
          select season_id, hauler_id, 2, payment, 0, 0, owed from statement returning id)
        insert into statement_line
        select again.id, group_id, species, cutting_area, kg, new_kg, m3_per_tonne, provisional, m3,
          dollars_per_m3, owed, payment, 0, 0
        from again, statement_line
        """,
    )
  })
}

test "a season is final only once it's closed, and every load is weighed and measured" {
  with_server(() => {
    yard = open_yard()
    _ = new_group(yard.season, "pine", one_in: 1)
    id = yard.record("T-1", yard.ann, "pine").int_at("id")
    expect refusal(admin().post("/seasons/{yard.season}/finalize", "")) == "409 season_open"
    expect refusal(yard.finalize()) == "409 load_unfinished"
    expect yard.weigh(id, 40_000).status() == 200
    expect refusal(yard.finalize()) == "409 load_unfinished"
    _ = yard.run_pay()
    _ = yard.measure(id, 60)

    // One sample is too few, so the fallback stands.
    last = admin().get("/statements/{yard.finalize().int_at("statements.0.id")}")
    expect last.text_at("status") == "final" and last.json_at("lines.0.provisional") == "true"
    expect last.json_at("total") == "0.00" and last.json_at("owed") == "960.00"
  })
}

test "an empty season can't be finalized, but one whose only load is void can" {
  with_server(() => {
    year = open_year()
    fall = year.fall
    path = "/seasons/{fall.season}/finalize"
    expect year.winter.record("W-1", fall.ann).status() == 201
    expect refusal(admin().post(path, "")) == "409 season_empty"
    fall.open()
    expect refusal(admin().post(path, "")) == "409 season_open"

    id = fall.record("T-1", fall.ann).int_at("id")
    void(id)
    expect fall.finalize().int_at("statements.size") == 0
    expect refusal(admin().post(path, "")) == "409 season_final"
  })
}

test "voided loads, waived samples and other seasons' loads don't hold up a season" {
  with_server(() => {
    yard = open_yard()
    _ = new_group(yard.season, "pine", one_in: 1)
    unweighed = yard.record("T-1", yard.ann).int_at("id")
    unmeasured = yard.deliver("T-2", yard.ann, 30_000, "pine")
    lost = yard.deliver("T-3", yard.ann, 40_000, "pine")
    for id in [unweighed, unmeasured] { void(id) }
    expect admin().post("/loads/{lost}/waive", why).status() == 200

    summer = new_season("Summer")
    _ = new_group(summer, "spruce")
    expect admin().post("/seasons/{summer}/open", "").status() == 200
    expect yard.record("T-4", yard.ann).status() == 201
    expect yard.finalize().json_at("statements.0.owed") == "960.00"
  })
}

test "nothing changes a final season's pay, though its wood can still leave" {
  with_server(() => {
    yard = open_yard()
    pine = new_group(yard.season, "pine", one_in: 1)
    id = yard.deliver("T-1", yard.ann, 40_000, "pine")
    _ = yard.measure(id, 60)
    expect tasks.map_index(2, _ => yard.finalize().status()).sorted() == [201, 409]
    fir = group_body(yard.season, "fir")
    for (path, body) in [
      ("/loads/{id}/void", why),
      ("/loads/{id}/waive", why),
      ("/loads/{id}/remeasure", `{"m3":50,"reason":"late"}`),
      ("/groups", fir[..]),
      ("/seasons/{yard.season}/open", ""),
      ("/seasons/{yard.season}/close", ""),
      ("/seasons/{yard.season}/pay-runs", ""),
    ] {
      expect refusal(admin().post(path, body)) == "409 season_final"
    }

    expect is_refused("final_season_stays_final", "update season set status = 'open'")
    expect yard.withdraw(pine, 40_000).status() == 201
    expect yard.sum_of("total", yard.ann) == 960
  })
}

test "a correction that races the last pay run is either in it or refused" {
  set_time_limit(5m)
  (action, owed_after) = each(("void", "960.00"), ("waive", "1920.00"), ("remeasure", "2200.00"))
  with_server(() => {
    yard = open_yard()
    _ = new_group(yard.season, "pine", one_in: 1)
    ids = List.filled_by(2, n => yard.deliver("T-{n}", yard.ann, 40_000, "pine"))
    for id in ids { expect yard.measure(id, 50).status() == 200 }
    expect admin().post("/seasons/{yard.season}/close", "").status() == 200

    requests = [
      ("/seasons/{yard.season}/finalize", ""),
      (
        "/loads/{ids[0]}/{action}",
        if action == "remeasure" { `{"m3":60,"reason":"late"}` } else { why },
      ),
    ]
    replies =
      simulate(only: [], () => tasks.map(requests, ((path, body)) => admin().post(path, body)))
    is_in_time = replies[1].status() == 200
    expect is_in_time or refusal(replies[1]) == "409 season_final"

    owed = if is_in_time { owed_after } else { "2000.00" }
    expect replies[0].json_at("statements.0.owed") == owed
    expect admin().get("/seasons/{yard.season}/earnings/{yard.ann.id}").json_at("owed") == owed
  })
}

test "a late load that races the last pay run either holds it up or is refused" {
  set_time_limit(5m)
  with_server(() => {
    yard = open_yard()
    _ = yard.deliver("T-1", yard.ann, 40_000)
    expect admin().post("/seasons/{yard.season}/close", "").status() == 200
    replies = simulate(only: [], () => tasks.map_index(2, n => {
      if n == 0 {
        yard.record_late("T-2")
      } else {
        admin().post("/seasons/{yard.season}/finalize", "")
      }
    }))

    if replies[0].status() == 201 {
      expect refusal(replies[1]) == "409 load_unfinished"
    } else {
      expect refusal(replies[0]) == "409 season_final" and replies[1].status() == 201
    }
  })
}

test "a last pay run that meets a crash settles every hauler or none" {
  set_time_limit(5m)
  with_server(() => {
    yard = open_yard()
    for n, hauler in [yard.ann, add_person("bo", "hauler")] {
      _ = yard.deliver("T-{n}", hauler, 40_000)
    }

    expect admin().post("/seasons/{yard.season}/close", "").status() == 200
    reply = simulate(() => admin().post("/seasons/{yard.season}/finalize", ""))

    // A retry waits its turn behind the first try, so it finds that either finished or undone.
    expect scenarios.becomes_true(1m, () => admin().get("/seasons").end is :status(200))
    retry = admin().post("/seasons/{yard.season}/finalize", "")
    if retry.status() == 201 {
      expect reply.end is not :status(201)
    } else {
      expect refusal(retry) == "409 season_final"
    }

    listed = admin().get("/statements")
    expect listed.int_at("items.size") == 2
    for at in 0..2 {
      expect listed.text_at("items.{at}.status") == "final"
        and listed.json_at("items.{at}.total") == "960.00"
    }
  })
}

test "a pay run that meets a crash or a lost reply pays once" {
  set_time_limit(5m)
  with_server(() => {
    yard = open_yard()
    _ = yard.deliver("T-1", yard.ann, 40_000)
    _ = simulate(() => yard.run_pay())
    expect scenarios.becomes_true(1m, () => yard.finalize().end is :status(201))
    expect yard.sum_of("amounts.payment", yard.ann) == 960 and yard.sum_of("total", yard.ann) == 960
  })
}

test "under one key, a refused finalizing is run again, and a saved one gets its first reply" {
  with_server(() => {
    yard = open_sampled_yard()
    id = yard.deliver("T-1", yard.ann, 40_000)
    expect admin().post("/seasons/{yard.season}/close", "").status() == 200
    (path, keyed) = ("/seasons/{yard.season}/finalize", admin().with_header("idempotency-key", "k"))
    expect refusal(keyed.post(path, "")) == "409 load_unfinished"

    expect yard.measure(id, 50).status() == 200
    saved = keyed.post(path, "")
    expect saved.status() == 201 and saved.json_at("statements.0.owed") == "1000.00"
    retry = keyed.post(path, "")
    expect retry.status() == 201 and retry.body == saved.body
    expect refusal(admin().post(path, "")) == "409 season_final"
  })
}

// ## The loads behind a payment

// Beside the sampled yard's spruce, its pine is 1.1 m³ a tonne at $18.
fn yard_with_pine() -> Yard {
  yard = open_sampled_yard()
  pine = new_group(yard.season, "pine", one_in: 1)
  terms = `{"min_samples":1,"fallback_m3_per_tonne":1.1,"dollars_per_m3":18}`
  expect admin().patch("/groups/{pine}", terms).status() == 200
  yard
}

// Ann reads the first statement of a pay run.
fn Yard.read(self, run: Reply) -> Reply {
  @ann.client.get("/statements/{run.int_at("statements.0.id")}")
}

test "a statement lists its loads by number, each with its truck if it has one" {
  with_server(() => {
    yard = open_sampled_yard()
    one = yard.record("T-1", yard.ann).int_at("id")
    two = yard.arrive("T-2", "K7")
    scenarios.wait(1s)
    out_at = yard.weigh_out(two, 18_000).json_at("weighed_at")
    scenarios.wait(1s)
    weighed_at = yard.weigh(one, 37_500).json_at("weighed_at")
    shown = yard.read(yard.run_pay())
    expect shown.json_at("amounts.payment") == "1860.00" and shown.int_at("loads.size") == 2
    expect shown.json_at("loads.0")
      == "\{\"id\":{one},\"ticket\":\"T-1\",\"group_id\":{yard.spruce},\"weighed_at\":{weighed_at},"
        + `"net_kg":37500,"m3":45.000}`
    expect shown.json_at("loads.1")
      == "\{\"id\":{two},\"ticket\":\"T-2\",\"group_id\":{yard.spruce},\"weighed_at\":{out_at},"
        + `"net_kg":40000,"truck":"K7","m3":48.000}`
  })
}

test "a statement lists only its hauler's loads, and no other reply lists any" {
  with_server(() => {
    yard = yard_with_pine()
    bo = add_person("bo", "hauler")
    _ = yard.deliver("T-1", yard.ann, 40_000)
    _ = yard.deliver("T-2", yard.ann, 30_000, "pine")
    _ = yard.deliver("T-3", bo, 35_000)
    run = yard.run_pay()
    paths = [0, 1].map(at => "/statements/{run.int_at("statements.{at}.id")}")
    (anns, bos) = (yard.ann.client.get(paths[0]), bo.client.get(paths[1]))
    expect anns.json_at("amounts.payment") == "1554.00"
      and bos.json_at("amounts.payment") == "840.00"
    expect tickets_on(anns) == ["T-1 48.000", "T-2 33.000"] and tickets_on(bos) == ["T-3 42.000"]
    expect admin().get(paths[0]).body == anns.body and admin().get(paths[1]).body == bos.body
    expect bo.client.get(paths[0]).status() == 404
    expect yard.operator.client.get(paths[0]).status() == 403

    expect not run.body.contains(`"loads"`)
    for path in ["/statements", "/seasons/{yard.season}/earnings/{yard.ann.id}"] {
      expect lacks(yard.ann.client.get(path), ["loads"])
    }
  })
}

test "a sampled load is listed at its group's ratio, and not as it was measured" {
  with_server(() => {
    yard = open_sampled_yard()
    expect yard.measure(yard.deliver("T-1", yard.ann, 40_000), 52).status() == 200
    expect yard.measure(yard.deliver("T-2", yard.ann, 40_000), 48).status() == 200
    shown = yard.read(yard.run_pay())
    expect shown.json_at("amounts.payment") == "2000.00"
    expect tickets_on(shown) == ["T-1 50.000", "T-2 50.000"]
  })
}

test "a load isn't listed until it has its tare, nor if it was void by the pay run" {
  with_server(() => {
    yard = open_sampled_yard()
    _ = yard.deliver("T-1", yard.ann, 40_000)
    expect yard.record("T-2", yard.ann).status() == 201
    in_yard = yard.arrive("T-3")
    void(yard.deliver("T-4", yard.ann, 40_000))
    run = yard.run_pay()
    first = yard.read(run)
    expect first.json_at("amounts.payment") == "960.00" and tickets_on(first) == ["T-1 48.000"]

    expect yard.weigh_out(in_yard, 18_000).status() == 200
    second = yard.read(yard.run_pay())
    expect second.json_at("amounts.payment") == "960.00" and tickets_on(second) == ["T-3 48.000"]
    expect yard.read(run).body == first.body
  })
}

test "each listed volume is rounded by itself, with halves up" {
  with_server(() => {
    yard = yard_with_pine()
    for n in 1..=2 { _ = yard.deliver("T-{n}", yard.ann, 30_005, "pine") }
    shown = yard.read(yard.run_pay())
    expect shown.json_at("amounts.payment") == "1188.20" and shown.json_at("lines.0.m3") == "66.011"
    expect tickets_on(shown) == ["T-1 33.006", "T-2 33.006"]
  })
}

test "a final statement that pays for nothing new lists no loads" {
  with_server(() => {
    yard = open_sampled_yard()
    expect admin().post("/loads/{yard.deliver("T-1", yard.ann, 40_000)}/waive", why).status() == 200
    first = yard.read(yard.run_pay())
    expect first.json_at("amounts.payment") == "960.00" and tickets_on(first) == ["T-1 48.000"]

    run = yard.finalize()
    last = yard.read(run)
    expect last.json_at("total") == "0.00" and last.json_at("loads") == "[]"
    expect not run.body.contains(`"loads"`)
  })
}

test "a statement's loads come in one reply, with no paging" {
  set_time_limit(5m)
  with_server(() => {
    yard = open_sampled_yard()
    for n in 1..=250 { _ = yard.deliver("T-{n}", yard.ann, 40_000) }
    shown = yard.read(yard.run_pay())
    expect shown.json_at("amounts.payment") == "240000.00"
    expect tickets_on(shown) == List.filled_by(250, at => "T-{at + 1} 48.000")
  })
}

// The loads weigh the same, so weight alone can't tell a paid one from one that never was.
test "a load that's voided after its pay run stays on that statement, and is on no other" {
  with_server(() => {
    yard = open_sampled_yard()
    ids = List.filled_by(5, at => yard.deliver("T-{at + 1}", yard.ann, 40_000))
    void(ids[1])
    void(ids[3])
    run = yard.run_pay()
    first = yard.read(run)
    expect tickets_on(first) == ["T-1 48.000", "T-3 48.000", "T-5 48.000"]
    for at in [2, 0, 4] {
      void(ids[at])
      expect yard.read(run).body == first.body
    }

    again = yard.deliver("T-1", yard.ann, 30_000)
    second = yard.read(yard.run_pay())
    expect second.json_at("amounts.void_adjustment") == "-2880.00"
    expect tickets_on(second) == ["T-1 36.000"] and second.int_at("loads.0.id") == again
    expect yard.read(run).body == first.body
  })
}

test "later samples don't move a listed volume, and an adjustment lists no loads" {
  with_server(() => {
    yard = open_sampled_yard()
    id = yard.deliver("T-1", yard.ann, 40_000)
    run = yard.run_pay()
    expect yard.measure(id, 50).status() == 200
    adjusted = yard.read(yard.run_pay())
    expect adjusted.json_at("total") == "40.00" and adjusted.json_at("loads") == "[]"

    _ = yard.deliver("T-2", yard.ann, 40_000)
    expect tickets_on(yard.read(yard.run_pay())) == ["T-2 50.000"]
    expect tickets_on(yard.read(run)) == ["T-1 48.000"]
  })
}

test "a statement lists its own season's loads, even on the final one" {
  with_server(() => {
    Year { winter, summer, .. } = open_year()
    summer.open()
    _ = summer.deliver("S-1", summer.ann, 40_000)
    late = winter.record_late("W-1").int_at("id")
    expect winter.weigh(late, 40_000).status() == 200 and winter.measure(late, 50).status() == 200
    expect tickets_on(winter.read(winter.finalize())) == ["W-1 50.000"]
    expect tickets_on(summer.read(summer.run_pay())) == ["S-1 48.000"]
  })
}

test "a clock that's set back doesn't change which voided loads are listed" {
  with_server(() => {
    yard = open_sampled_yard()
    ids = List.filled_by(2, at => yard.deliver("T-{at + 1}", yard.ann, 40_000))
    void(ids[0])
    scenarios.move_clock(-1h)
    run = yard.run_pay()
    scenarios.move_clock(-1h)
    void(ids[1])
    voided_at = ids.map(id => admin().get("/loads/{id}").text_at("voided_at"))
    expect voided_at[1] < run.text_at("statements.0.issued_at") < voided_at[0]
    expect tickets_on(yard.read(run)) == ["T-2 48.000"]
  })
}

// Each load is worth a different power of two times $240, so a payment says which it was for.
test "when voids and a weighing race a pay run, each load is listed just where it was paid" {
  set_time_limit(5m)
  with_server(() => {
    yard = open_sampled_yard()
    ids = List.filled_by(3, at => yard.deliver("T-{at}", yard.ann, 10_000 << at))
    late = yard.record("T-3", yard.ann).int_at("id")
    statuses = simulate(only: [], () => tasks.map_index(4, n => match n {
      0 => yard.run_pay().status()
      3 => yard.weigh(late, 80_000).status()
      else => void_as(admin(), ids[n]).status()
    }))

    expect statuses == [201, 200, 200, 200] and yard.run_pay().status() == 201
    var listed = List<Text>()
    for id in 1..=admin().get("/statements").int_at("items.size") {
      shown = yard.ann.client.get("/statements/{id}")
      shares = dollars_at(shown, "amounts.payment").units / 24_000
      paid = [0, 1, 2, 3].filter(at => (shares >> at) % 2 == 1)
      expect tickets_on(shown) == paid.map(at => "T-{at} {12 << at}.000")
      listed.extend(tickets_on(shown))
    }

    expect Set.of(listed).size == listed.size
    expect listed.has("T-0 12.000") and listed.has("T-3 96.000")
  })
}
