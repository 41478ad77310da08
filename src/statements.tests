import keys
import tasks
import server/scenarios { Reply }
import ./helpers {
  Yard, Year, add_person, admin, dollars_at, lacks, new_group, open_sampled_yard, open_yard,
  open_year, test_keys, tickets_on, void, void_as, why, with_server,
}

with scenarios
with Keys, keys.KeyChecks = test_keys()

test "only its hauler and managers see a statement" {
  with_server(() => {
    yard = open_yard()
    bo = add_person("bo", "hauler").client
    _ = yard.deliver("T-1", yard.ann, 40_000)
    id = yard.run_pay().int_at("statements.0.id")
    expect bo.get("/statements/{id}").status() == 404
    expect bo.get("/statements?hauler_id={yard.ann.id}").int_at("items.size") == 0
    expect yard.operator.client.get("/statements/{id}").status() == 403
    expect admin().get("/statements/{id}").status() == 200
  })
}

// ## The loads behind a payment

// Beside the sampled yard's spruce, its pine is 1.1 m³ a tonne at $18.
fn yard_with_pine() -> Yard {
  yard = open_sampled_yard()
  pine = new_group(yard.season, "pine", one_in: 1)
  terms = `{"min_samples":1,"fallback_m3_per_tonne":1.1,"dollars_per_m3":18}`
  expect admin().patch("/groups/{pine}", terms).status() == 200
  yard
}

// Ann reads the first statement of a pay run.
fn Yard.read(self, run: Reply) -> Reply {
  @ann.client.get("/statements/{run.int_at("statements.0.id")}")
}

test "a statement lists its loads by number, each with its truck if it has one" {
  with_server(() => {
    yard = open_sampled_yard()
    one = yard.record("T-1", yard.ann).int_at("id")
    two = yard.arrive("T-2", "K7")
    scenarios.wait(1s)
    out_at = yard.weigh_out(two, 18_000).json_at("weighed_at")
    scenarios.wait(1s)
    weighed_at = yard.weigh(one, 37_500).json_at("weighed_at")
    shown = yard.read(yard.run_pay())
    expect shown.json_at("amounts.payment") == "1860.00" and shown.int_at("loads.size") == 2
    expect shown.json_at("loads.0")
      == "\{\"id\":{one},\"ticket\":\"T-1\",\"group_id\":{yard.spruce},\"weighed_at\":{weighed_at},"
        + `"net_kg":37500,"m3":45.000}`
    expect shown.json_at("loads.1")
      == "\{\"id\":{two},\"ticket\":\"T-2\",\"group_id\":{yard.spruce},\"weighed_at\":{out_at},"
        + `"net_kg":40000,"truck":"K7","m3":48.000}`
  })
}

test "a statement lists only its hauler's loads, and no other reply lists any" {
  with_server(() => {
    yard = yard_with_pine()
    bo = add_person("bo", "hauler")
    _ = yard.deliver("T-1", yard.ann, 40_000)
    _ = yard.deliver("T-2", yard.ann, 30_000, "pine")
    _ = yard.deliver("T-3", bo, 35_000)
    run = yard.run_pay()
    paths = [0, 1].map(at => "/statements/{run.int_at("statements.{at}.id")}")
    (anns, bos) = (yard.ann.client.get(paths[0]), bo.client.get(paths[1]))
    expect anns.json_at("amounts.payment") == "1554.00"
      and bos.json_at("amounts.payment") == "840.00"
    expect tickets_on(anns) == ["T-1 48.000", "T-2 33.000"] and tickets_on(bos) == ["T-3 42.000"]
    expect admin().get(paths[0]).body == anns.body and admin().get(paths[1]).body == bos.body
    expect bo.client.get(paths[0]).status() == 404
    expect yard.operator.client.get(paths[0]).status() == 403

    expect not run.body.contains(`"loads"`)
    for path in ["/statements", "/seasons/{yard.season}/earnings/{yard.ann.id}"] {
      expect lacks(yard.ann.client.get(path), ["loads"])
    }
  })
}

test "a sampled load is listed at its group's ratio, and not as it was measured" {
  with_server(() => {
    yard = open_sampled_yard()
    expect yard.measure(yard.deliver("T-1", yard.ann, 40_000), 52).status() == 200
    expect yard.measure(yard.deliver("T-2", yard.ann, 40_000), 48).status() == 200
    shown = yard.read(yard.run_pay())
    expect shown.json_at("amounts.payment") == "2000.00"
    expect tickets_on(shown) == ["T-1 50.000", "T-2 50.000"]
  })
}

test "a load isn't listed until it has its tare, nor if it was void by the pay run" {
  with_server(() => {
    yard = open_sampled_yard()
    _ = yard.deliver("T-1", yard.ann, 40_000)
    expect yard.record("T-2", yard.ann).status() == 201
    in_yard = yard.arrive("T-3")
    void(yard.deliver("T-4", yard.ann, 40_000))
    run = yard.run_pay()
    first = yard.read(run)
    expect first.json_at("amounts.payment") == "960.00" and tickets_on(first) == ["T-1 48.000"]

    expect yard.weigh_out(in_yard, 18_000).status() == 200
    second = yard.read(yard.run_pay())
    expect second.json_at("amounts.payment") == "960.00" and tickets_on(second) == ["T-3 48.000"]
    expect yard.read(run).body == first.body
  })
}

test "each listed volume is rounded by itself, with halves up" {
  with_server(() => {
    yard = yard_with_pine()
    for n in 1..=2 { _ = yard.deliver("T-{n}", yard.ann, 30_005, "pine") }
    shown = yard.read(yard.run_pay())
    expect shown.json_at("amounts.payment") == "1188.20" and shown.json_at("lines.0.m3") == "66.011"
    expect tickets_on(shown) == ["T-1 33.006", "T-2 33.006"]
  })
}

test "a final statement that pays for nothing new lists no loads" {
  with_server(() => {
    yard = open_sampled_yard()
    expect admin().post("/loads/{yard.deliver("T-1", yard.ann, 40_000)}/waive", why).status() == 200
    first = yard.read(yard.run_pay())
    expect first.json_at("amounts.payment") == "960.00" and tickets_on(first) == ["T-1 48.000"]

    run = yard.finalize()
    last = yard.read(run)
    expect last.json_at("total") == "0.00" and last.json_at("loads") == "[]"
    expect not run.body.contains(`"loads"`)
  })
}

test "a statement's loads come in one reply, with no paging" {
  set_time_limit(5m)
  with_server(() => {
    yard = open_sampled_yard()
    for n in 1..=250 { _ = yard.deliver("T-{n}", yard.ann, 40_000) }
    shown = yard.read(yard.run_pay())
    expect shown.json_at("amounts.payment") == "240000.00"
    expect tickets_on(shown) == List.filled_by(250, at => "T-{at + 1} 48.000")
  })
}

// The loads weigh the same, so weight alone can't tell a paid one from one that never was.
test "a load that's voided after its pay run stays on that statement, and is on no other" {
  with_server(() => {
    yard = open_sampled_yard()
    ids = List.filled_by(5, at => yard.deliver("T-{at + 1}", yard.ann, 40_000))
    void(ids[1])
    void(ids[3])
    run = yard.run_pay()
    first = yard.read(run)
    expect tickets_on(first) == ["T-1 48.000", "T-3 48.000", "T-5 48.000"]
    for at in [2, 0, 4] {
      void(ids[at])
      expect yard.read(run).body == first.body
    }

    again = yard.deliver("T-1", yard.ann, 30_000)
    second = yard.read(yard.run_pay())
    expect second.json_at("amounts.void_adjustment") == "-2880.00"
    expect tickets_on(second) == ["T-1 36.000"] and second.int_at("loads.0.id") == again
    expect yard.read(run).body == first.body
  })
}

test "later samples don't move a listed volume, and an adjustment lists no loads" {
  with_server(() => {
    yard = open_sampled_yard()
    id = yard.deliver("T-1", yard.ann, 40_000)
    run = yard.run_pay()
    expect yard.measure(id, 50).status() == 200
    adjusted = yard.read(yard.run_pay())
    expect adjusted.json_at("total") == "40.00" and adjusted.json_at("loads") == "[]"

    _ = yard.deliver("T-2", yard.ann, 40_000)
    expect tickets_on(yard.read(yard.run_pay())) == ["T-2 50.000"]
    expect tickets_on(yard.read(run)) == ["T-1 48.000"]
  })
}

test "a statement lists its own season's loads, even on the final one" {
  with_server(() => {
    Year { winter, summer, .. } = open_year()
    summer.open()
    _ = summer.deliver("S-1", summer.ann, 40_000)
    late = winter.record_late("W-1").int_at("id")
    expect winter.weigh(late, 40_000).status() == 200 and winter.measure(late, 50).status() == 200
    expect tickets_on(winter.read(winter.finalize())) == ["W-1 50.000"]
    expect tickets_on(summer.read(summer.run_pay())) == ["S-1 48.000"]
  })
}

test "a clock that's set back doesn't change which voided loads are listed" {
  with_server(() => {
    yard = open_sampled_yard()
    ids = List.filled_by(2, at => yard.deliver("T-{at + 1}", yard.ann, 40_000))
    void(ids[0])
    scenarios.move_clock(-1h)
    run = yard.run_pay()
    scenarios.move_clock(-1h)
    void(ids[1])
    voided_at = ids.map(id => admin().get("/loads/{id}").text_at("voided_at"))
    expect voided_at[1] < run.text_at("statements.0.issued_at") < voided_at[0]
    expect tickets_on(yard.read(run)) == ["T-2 48.000"]
  })
}

// Each load is worth a different power of two times $240, so a payment says which it was for.
test "when voids and a weighing race a pay run, each load is listed just where it was paid" {
  set_time_limit(5m)
  with_server(() => {
    yard = open_sampled_yard()
    ids = List.filled_by(3, at => yard.deliver("T-{at}", yard.ann, 10_000 << at))
    late = yard.record("T-3", yard.ann).int_at("id")
    statuses = simulate(only: [], () => tasks.map_index(4, n => match n {
      0 => yard.run_pay().status()
      3 => yard.weigh(late, 80_000).status()
      else => void_as(admin(), ids[n]).status()
    }))

    expect statuses == [201, 200, 200, 200] and yard.run_pay().status() == 201
    var listed = List<Text>()
    for id in 1..=admin().get("/statements").int_at("items.size") {
      shown = yard.ann.client.get("/statements/{id}")
      shares = dollars_at(shown, "amounts.payment").units / 24_000
      paid = [0, 1, 2, 3].filter(at => (shares >> at) % 2 == 1)
      expect tickets_on(shown) == paid.map(at => "T-{at} {12 << at}.000")
      listed.extend(tickets_on(shown))
    }

    expect Set.of(listed).size == listed.size
    expect listed.has("T-0 12.000") and listed.has("T-3 96.000")
  })
}
