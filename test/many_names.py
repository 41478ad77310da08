#!/usr/bin/env python3
"""Adds a hauler and a ticket that each have to be compared with 50,000 of the longest names."""
from harness import call, running_server, send, sql

NAMES = 50_000
WOOD = {"species": "spruce", "cutting_area": "CP-7"}


def set_up():
    call("POST", "/piles", {"name": "North"})
    call("POST", "/seasons", {"name": "Winter"})
    call("POST", "/seasons/1/open", {})
    call("POST", "/groups", {
        "season_id": 1, **WOOD,
        "fallback_m3_per_tonne": 1, "min_samples": 1, "dollars_per_m3": 20, "sample_one_in": 2,
    })

    # They have no ASCII, so no index can narrow the search. The last is "木" and 99 Braille blanks.
    # The rule about haulers' names would scan the table for each one, so it's off meanwhile.
    sql(f"""
        create temporary table names as
        select rpad(translate(n::text, '0123456789', '〇一二三四五六七八九'), 100, 'É') as name
        from generate_series(1, {NAMES}) n
        union all select rpad('木', 100, chr(10240));
        alter table account disable trigger user;
        insert into account (name, role) select name, 'hauler' from names;
        alter table account enable trigger user;
        insert into load (ticket, season_id, group_id, hauler_id, pile_id, recorded_by)
        select name, 1, 1, 2, 1, 1 from names;
        analyze load""")


def check():
    set_up()
    for name, status in [("木", 409), ("木材", 201)]:
        assert send("POST", "/accounts", {"name": name, "role": "hauler"})[0] == status
        load = {"ticket": name, **WOOD, "hauler_id": 2, "pile_id": 1}
        assert send("POST", "/loads", load)[0] == status


with running_server():
    check()
