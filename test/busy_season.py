#!/usr/bin/env python3
"""Runs a season of 200,000 loads on two copies of the built server, which race for one database."""
from concurrent.futures import ThreadPoolExecutor
from fractions import Fraction

from harness import call, running_server, sql, timed

HAULERS, GROUPS, PILES, LOADS = 100, 60, 40, 200_000
TRUCK = "K" * 100  # Each hauler has a truck of this name.


def call_either(turn, method, path, body=None):
    """Calls the first copy of the server on an even turn, and the second on an odd one."""
    return call(method, path, body, copy=turn % 2)


def set_up():
    call("POST", "/seasons", {"name": "Winter"})
    call("POST", "/seasons/1/open")
    for n in range(HAULERS):
        call("POST", "/accounts", {"name": f"hauler {n}", "role": "hauler"})
    for n in range(PILES):
        call("POST", "/piles", {"name": f"pile {n}"})
    for n in range(GROUPS):
        call("POST", "/groups", {
            "season_id": 1, "species": "spruce", "cutting_area": f"CP-{n}",
            "fallback_m3_per_tonne": 1.2, "min_samples": 3, "dollars_per_m3": 18.37,
            "sample_one_in": 2,
        })

    # Most of the season's loads go straight into the database, to keep this quick. Half were
    # weighed in two steps.
    sql(f"""
        insert into load (ticket, season_id, group_id, hauler_id, pile_id, recorded_by, weighed_at,
          weighed_by, gross_kg, tare_kg, period, sample, measured_m3,
          truck, weighed_in_at, weighed_in_by, tare_source, weigh_out_number)
        select 'old-' || n, 1, 1 + n % {GROUPS}, 2 + n / {GROUPS} % {HAULERS}, 1 + n / 7 % {PILES},
          1, now(), 1, 50000 + n % 9973, 18000, 1,
          case when n % 101 = 0 then 'measured' else 'not_selected' end,
          case when n % 101 = 0 then 40 + n % 997 / 100.0 end,
          visit.*
        from generate_series(1, {LOADS}) n left join lateral (
          select '{TRUCK}', now(), 1, 'scale', nextval('weigh_out_numbers') where n % 2 = 0) visit on true;
        analyze load""")


def weigh_in_and_out(path, n):
    arrived = call_either(n + 1, "POST", f"{path}/weigh-in", {"gross_kg": 250_000, "truck": TRUCK})
    assert arrived["usual_tare_kg"] == 18_000
    departure = {"tare_kg": 1, "confirm": True, "reason": "x" * 1000}
    left = call_either(n, "POST", f"{path}/weigh-out", departure)
    assert left["sample"] == arrived["sample"]
    return left


def work(n):
    """Delivers the heaviest load that's allowed, and now and then runs the pay."""
    if n % 40 == 20:
        call_either(n // 40, "POST", "/seasons/1/pay-runs")
    load = call_either(n, "POST", "/loads", {
        "ticket": f"new-{n}", "species": "spruce", "cutting_area": f"CP-{n % GROUPS}",
        "hauler_id": 2 + n % HAULERS, "pile_id": 1 + n % PILES,
    })
    path = f"/loads/{load['id']}"
    if n < HAULERS:  # So no two of these share a truck.
        weighed = weigh_in_and_out(path, n)
    else:
        weighed = call_either(n + 1, "POST", f"{path}/weight", {"gross_kg": 250_000, "tare_kg": 1})
    if weighed["sample"] == "awaiting":
        call_either(n, "POST", f"{path}/measurement", {"m3": 2499.99, "confirm": True})


def rounded(value):
    return int(value + Fraction(1, 2))


def cents_owed():
    """Works out each hauler's pay from the loads alone."""
    ratios = {
        group: Fraction(rounded(Fraction(m3) * 1000 / int(kg) * 10**6), 10**6)
        for group, m3, kg in sql("""
            select group_id, sum(measured_m3), sum(net_kg) from load
            where sample = 'measured' group by 1""")
    }
    owed = {}
    for hauler, group, kg in sql("select hauler_id, group_id, sum(net_kg) from load group by 1, 2"):
        cents = rounded(Fraction(int(kg), 1000) * ratios[group] * 1837)
        owed[int(hauler)] = owed.get(int(hauler), 0) + cents
    return owed


def check_lists():
    """Each load is listed once, and on a statement of its own hauler's."""
    listed = [
        (load["id"], int(hauler))
        for statement, hauler in sql("select id, hauler_id from statement")
        for load in call_either(int(statement), "GET", f"/statements/{statement}")["loads"]
    ]
    hauled = sql("select id, hauler_id from load order by id")
    assert sorted(listed) == [(int(load), int(hauler)) for load, hauler in hauled]


def check():
    set_up()
    timed("POST", "/seasons/1/pay-runs")
    with ThreadPoolExecutor(8) as pool:
        list(pool.map(work, range(HAULERS + 160)))

    [[all_kg]] = sql("select sum(net_kg) from load")
    assert timed("GET", "/stock")["kg"] == int(all_kg)
    assert timed("GET", "/loads?in_yard=true")["items"] == []
    assert len(timed("GET", f"/loads?truck={TRUCK.lower()}")["items"]) == 100
    timed("GET", "/groups")
    timed("GET", "/seasons/1/earnings/2")
    call("POST", "/seasons/1/close")
    final = timed("POST", "/seasons/1/finalize")["statements"]

    owed = cents_owed()
    assert {each["hauler_id"]: each["owed"] * 100 for each in final} == owed
    for hauler, cents in owed.items():
        statements = call_either(hauler, "GET", f"/statements?hauler_id={hauler}")["items"]
        assert sum(sum(each["amounts"].values()) for each in statements) * 100 == cents
    assert sql("select sum(new_kg) from statement_line") == [[all_kg]]
    check_lists()


with running_server(copies=2):
    check()
