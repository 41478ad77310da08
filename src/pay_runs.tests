import keys
import tasks
import server/scenarios
import ./conversion { CubicMetres }
import ./helpers {
  Yard, add_person, admin, group_body, is_refused, new_group, new_season, open_sampled_yard,
  open_yard, open_year, refusal, test_keys, void, why, with_server,
}

with scenarios
with Keys, keys.KeyChecks = test_keys()

test "later samples adjust what an earlier statement paid, and leave it as it was" {
  with_server(() => {
    yard = open_yard()
    _ = new_group(yard.season, "pine", one_in: 1)
    one = yard.deliver("T-1", yard.ann, 40_000, "pine")
    two = yard.deliver("T-2", yard.ann, 30_000, "pine")
    id = yard.run_pay().int_at("statements.0.id")
    first = yard.ann.client.get("/statements/{id}")
    expect first.json_at("total") == "1680.00" and first.json_at("lines.0.provisional") == "true"

    _ = yard.measure(one, 45)
    _ = yard.measure(two, 32)
    three = yard.deliver("T-3", yard.ann, 10_000, "pine")
    second = yard.ann.client.get("/statements/{yard.run_pay().int_at("statements.0.id")}")
    expect second.json_at("amounts")
      == `{"payment":220.00,"sample_adjustment":-140.00,"void_adjustment":0.00}`
    expect second.json_at("total") == "80.00" and second.json_at("owed") == "1760.00"
    expect second.json_at("lines.0.m3") == "88.000" and second.int_at("lines.0.new_kg") == 10_000
    expect second.json_at("lines.0.provisional") == "false"
    expect yard.ann.client.get("/loads?period=2").int_at("items.0.id") == three
    expect yard.ann.client.get("/statements/{id}").body == first.body
  })
}

test "a load that's voided after it was paid is taken back, once" {
  with_server(() => {
    yard = open_yard()
    id = yard.deliver("T-1", yard.ann, 40_000)
    _ = yard.run_pay()
    void(id)
    run = yard.run_pay()
    expect run.json_at("statements.0.amounts.void_adjustment") == "-960.00"
    expect run.json_at("statements.0.owed") == "0.00"
    expect yard.run_pay().int_at("statements.size") == 0
  })
}

test "each sample adjustment runs from the ratio on the statement before it" {
  with_server(() => {
    yard = open_yard()
    _ = new_group(yard.season, "pine", one_in: 1)
    ids = List.filled_by(4, n => yard.deliver("T-{n}", yard.ann, 10_000, "pine"))
    expect yard.measure(ids[0], 14).status() == 200
    expect yard.run_pay().json_at("statements.0.total") == "960.00"

    // The ratio goes from the fallback of 1.2 to 1.4, 1.3 and 1.5.
    for (id, m3, adjustment) in [
      (ids[1], 14, "160.00"),
      (ids[2], 11, "-80.00"),
      (ids[3], 21, "160.00"),
    ] {
      expect yard.measure(id, CubicMetres.units(m3 * 1000)).status() == 200
      run = yard.run_pay()
      expect run.json_at("statements.0.amounts.sample_adjustment") == adjustment
      expect run.json_at("statements.0.amounts.void_adjustment") == "0.00"
    }
  })
}

test "a load that's weighed late is paid in its own season's next pay run" {
  with_server(() => {
    yard = open_yard()
    (first, second) =
      (yard.record("T-1", yard.ann).int_at("id"), yard.record("T-2", yard.ann).int_at("id"))
    summer = Yard { ..yard, season: new_season("Summer") }
    expect admin().post("/seasons/{summer.season}/open", "").status() == 200

    // Winter's period is first ahead of summer's, and then behind it.
    expect yard.run_pay().status() == 201
    expect yard.weigh(first, 40_000).int_at("period") == 2
    expect yard.run_pay().json_at("statements.0.amounts.payment") == "960.00"
    for _ in 0..4 { expect summer.run_pay().int_at("statements.size") == 0 }
    expect yard.weigh(second, 10_000).int_at("period") == 3
    expect yard.run_pay().json_at("statements.0.amounts.payment") == "240.00"
    expect yard.finalize().json_at("statements.0.total") == "0.00"
  })
}

test "pay runs and weighings at the same time pay each load once" {
  with_server(() => {
    yard = open_yard()
    ids = List.filled_by(4, n => yard.record("T-{n}", yard.ann).int_at("id"))
    statuses = tasks.map_index(8, n => {
      if n % 2 == 0 { yard.weigh(ids[n / 2], 10_000).status() } else { yard.run_pay().status() }
    })

    expect statuses.all(status => status == 200 or status == 201)
    _ = yard.run_pay()
    expect yard.sum_of("amounts.payment", yard.ann) == 960 and yard.sum_of("total", yard.ann) == 960
  })
}

test "a season is final only once it's closed, and every load is weighed and measured" {
  with_server(() => {
    yard = open_yard()
    _ = new_group(yard.season, "pine", one_in: 1)
    id = yard.record("T-1", yard.ann, "pine").int_at("id")
    expect refusal(admin().post("/seasons/{yard.season}/finalize", "")) == "409 season_open"
    expect refusal(yard.finalize()) == "409 load_unfinished"
    expect yard.weigh(id, 40_000).status() == 200
    expect refusal(yard.finalize()) == "409 load_unfinished"
    _ = yard.run_pay()
    _ = yard.measure(id, 60)

    // One sample is too few, so the fallback stands.
    last = admin().get("/statements/{yard.finalize().int_at("statements.0.id")}")
    expect last.text_at("status") == "final" and last.json_at("lines.0.provisional") == "true"
    expect last.json_at("total") == "0.00" and last.json_at("owed") == "960.00"
  })
}

test "an empty season can't be finalized, but one whose only load is void can" {
  with_server(() => {
    year = open_year()
    fall = year.fall
    path = "/seasons/{fall.season}/finalize"
    expect year.winter.record("W-1", fall.ann).status() == 201
    expect refusal(admin().post(path, "")) == "409 season_empty"
    fall.open()
    expect refusal(admin().post(path, "")) == "409 season_open"

    id = fall.record("T-1", fall.ann).int_at("id")
    void(id)
    expect fall.finalize().int_at("statements.size") == 0
    expect refusal(admin().post(path, "")) == "409 season_final"
  })
}

test "voided loads, waived samples and other seasons' loads don't hold up a season" {
  with_server(() => {
    yard = open_yard()
    _ = new_group(yard.season, "pine", one_in: 1)
    unweighed = yard.record("T-1", yard.ann).int_at("id")
    unmeasured = yard.deliver("T-2", yard.ann, 30_000, "pine")
    lost = yard.deliver("T-3", yard.ann, 40_000, "pine")
    for id in [unweighed, unmeasured] { void(id) }
    expect admin().post("/loads/{lost}/waive", why).status() == 200

    summer = new_season("Summer")
    _ = new_group(summer, "spruce")
    expect admin().post("/seasons/{summer}/open", "").status() == 200
    expect yard.record("T-4", yard.ann).status() == 201
    expect yard.finalize().json_at("statements.0.owed") == "960.00"
  })
}

test "nothing changes a final season's pay, though its wood can still leave" {
  with_server(() => {
    yard = open_yard()
    pine = new_group(yard.season, "pine", one_in: 1)
    id = yard.deliver("T-1", yard.ann, 40_000, "pine")
    _ = yard.measure(id, 60)
    expect tasks.map_index(2, _ => yard.finalize().status()).sorted() == [201, 409]
    fir = group_body(yard.season, "fir")
    for (path, body) in [
      ("/loads/{id}/void", why),
      ("/loads/{id}/waive", why),
      ("/loads/{id}/remeasure", `{"m3":50,"reason":"late"}`),
      ("/groups", fir[..]),
      ("/seasons/{yard.season}/open", ""),
      ("/seasons/{yard.season}/close", ""),
      ("/seasons/{yard.season}/pay-runs", ""),
    ] {
      expect refusal(admin().post(path, body)) == "409 season_final"
    }

    expect is_refused("final_season_stays_final", "update season set status = 'open'")
    expect yard.withdraw(pine, 40_000).status() == 201
    expect yard.sum_of("total", yard.ann) == 960
  })
}

test "a correction that races the last pay run is either in it or refused" {
  set_time_limit(5m)
  (action, owed_after) = each(("void", "960.00"), ("waive", "1920.00"), ("remeasure", "2200.00"))
  with_server(() => {
    yard = open_yard()
    _ = new_group(yard.season, "pine", one_in: 1)
    ids = List.filled_by(2, n => yard.deliver("T-{n}", yard.ann, 40_000, "pine"))
    for id in ids { expect yard.measure(id, 50).status() == 200 }
    expect admin().post("/seasons/{yard.season}/close", "").status() == 200

    requests = [
      ("/seasons/{yard.season}/finalize", ""),
      (
        "/loads/{ids[0]}/{action}",
        if action == "remeasure" { `{"m3":60,"reason":"late"}` } else { why },
      ),
    ]
    replies =
      simulate(only: [], () => tasks.map(requests, ((path, body)) => admin().post(path, body)))
    is_in_time = replies[1].status() == 200
    expect is_in_time or refusal(replies[1]) == "409 season_final"

    owed = if is_in_time { owed_after } else { "2000.00" }
    expect replies[0].json_at("statements.0.owed") == owed
    expect admin().get("/seasons/{yard.season}/earnings/{yard.ann.id}").json_at("owed") == owed
  })
}

test "a late load that races the last pay run either holds it up or is refused" {
  set_time_limit(5m)
  with_server(() => {
    yard = open_yard()
    _ = yard.deliver("T-1", yard.ann, 40_000)
    expect admin().post("/seasons/{yard.season}/close", "").status() == 200
    replies = simulate(only: [], () => tasks.map_index(2, n => {
      if n == 0 {
        yard.record_late("T-2")
      } else {
        admin().post("/seasons/{yard.season}/finalize", "")
      }
    }))

    if replies[0].status() == 201 {
      expect refusal(replies[1]) == "409 load_unfinished"
    } else {
      expect refusal(replies[0]) == "409 season_final" and replies[1].status() == 201
    }
  })
}

test "a last pay run that meets a crash settles every hauler or none" {
  set_time_limit(5m)
  with_server(() => {
    yard = open_yard()
    for n, hauler in [yard.ann, add_person("bo", "hauler")] {
      _ = yard.deliver("T-{n}", hauler, 40_000)
    }

    expect admin().post("/seasons/{yard.season}/close", "").status() == 200
    reply = simulate(() => admin().post("/seasons/{yard.season}/finalize", ""))

    // A retry waits its turn behind the first try, so it finds that either finished or undone.
    expect scenarios.becomes_true(1m, () => admin().get("/seasons").end is :status(200))
    retry = admin().post("/seasons/{yard.season}/finalize", "")
    if retry.status() == 201 {
      expect reply.end is not :status(201)
    } else {
      expect refusal(retry) == "409 season_final"
    }

    listed = admin().get("/statements")
    expect listed.int_at("items.size") == 2
    for at in 0..2 {
      expect listed.text_at("items.{at}.status") == "final"
        and listed.json_at("items.{at}.total") == "960.00"
    }
  })
}

test "a pay run that meets a crash or a lost reply pays once" {
  set_time_limit(5m)
  with_server(() => {
    yard = open_yard()
    _ = yard.deliver("T-1", yard.ann, 40_000)
    _ = simulate(() => yard.run_pay())
    expect scenarios.becomes_true(1m, () => yard.finalize().end is :status(201))
    expect yard.sum_of("amounts.payment", yard.ann) == 960 and yard.sum_of("total", yard.ann) == 960
  })
}

test "under one key, a refused finalizing is run again, and a saved one gets its first reply" {
  with_server(() => {
    yard = open_sampled_yard()
    id = yard.deliver("T-1", yard.ann, 40_000)
    expect admin().post("/seasons/{yard.season}/close", "").status() == 200
    (path, keyed) = ("/seasons/{yard.season}/finalize", admin().with_header("idempotency-key", "k"))
    expect refusal(keyed.post(path, "")) == "409 load_unfinished"

    expect yard.measure(id, 50).status() == 200
    saved = keyed.post(path, "")
    expect saved.status() == 201 and saved.json_at("statements.0.owed") == "1000.00"
    retry = keyed.post(path, "")
    expect retry.status() == 201 and retry.body == saved.body
    expect refusal(admin().post(path, "")) == "409 season_final"
  })
}
