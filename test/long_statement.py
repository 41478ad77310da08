#!/usr/bin/env python3
"""Reads one statement that pays for 100,000 of the heaviest loads, with the longest names."""
from decimal import Decimal

from harness import call, running_server, sql, timed

LOADS = 100_000


def set_up():
    call("POST", "/accounts", {"name": "ann", "role": "hauler"})
    call("POST", "/piles", {"name": "North"})
    call("POST", "/seasons", {"name": "Winter"})
    call("POST", "/groups", {
        "season_id": 1, "species": "spruce", "cutting_area": "CP-7",
        "fallback_m3_per_tonne": 10, "min_samples": 1, "dollars_per_m3": 20, "sample_one_in": 2,
    })

    # The loads go straight into the database, to keep this quick. Those characters take 4 bytes each.
    # Without `analyze`, the rule about tickets would scan the whole table for each load.
    sql(f"""
        insert into load (ticket, season_id, group_id, hauler_id, pile_id, recorded_by, weighed_at,
          weighed_by, gross_kg, tare_kg, period, sample,
          truck, weighed_in_at, weighed_in_by, tare_source, weigh_out_number)
        select rpad(n::text, 100, chr(127794)), 1, 1, 2, 1, 1, now(), 1, 250000, 1, 1, 'not_selected',
          repeat(chr(128667), 100), now(), 1, 'scale', nextval('weigh_out_numbers')
        from generate_series(1, {LOADS}) n;
        analyze load""")


def check():
    set_up()
    call("POST", "/loads/1/void", {"reason": "before the pay run"})
    call("POST", "/seasons/1/pay-runs")
    call("POST", "/loads/2/void", {"reason": "after it"})

    loads = timed("GET", "/statements/1")["loads"]
    assert [load["id"] for load in loads] == list(range(2, LOADS + 1))
    assert {load["m3"] for load in loads} == {Decimal("2499.990")}


with running_server():
    check()
