#!/usr/bin/env python3
"""Adds a hauler and a ticket that each have to be compared with 50,000 of the longest names."""
import json
import os
import subprocess
import time
import urllib.error
import urllib.request

TOKEN = "an-admin-token-for-this-script"
NAMES = 50_000
WOOD = {"species": "spruce", "cutting_area": "CP-7"}


def post(path, body):
    request = urllib.request.Request(
        f"http://127.0.0.1:{os.environ['PORT']}{path}",
        data=json.dumps(body).encode(),
        headers={"authorization": f"Bearer {TOKEN}", "content-type": "application/json"},
    )
    try:
        with urllib.request.urlopen(request, timeout=60) as reply:
            return reply.status
    except urllib.error.HTTPError as refusal:
        return refusal.code


def wait_for_server():
    for _ in range(300):
        try:
            return post("/piles", {"name": "North"})
        except (urllib.error.URLError, ConnectionError):
            time.sleep(0.1)
    raise SystemExit("the server didn't start")


def set_up():
    post("/seasons", {"name": "Winter"})
    post("/seasons/1/open", {})
    post("/groups", {
        "season_id": 1, **WOOD,
        "fallback_m3_per_tonne": 1, "min_samples": 1, "dollars_per_m3": 20, "sample_one_in": 2,
    })

    # They have no ASCII, so no index can narrow the search. The last is "木" and 99 Braille blanks.
    # The rule about haulers' names would scan the table for each one, so it's off meanwhile.
    subprocess.check_call(["psql", os.environ["DATABASE_URL"], "-Xq", "-v", "ON_ERROR_STOP=1", "-c", f"""
        create temporary table names as
        select rpad(translate(n::text, '0123456789', '〇一二三四五六七八九'), 100, 'É') as name
        from generate_series(1, {NAMES}) n
        union all select rpad('木', 100, chr(10240));
        alter table account disable trigger user;
        insert into account (name, role) select name, 'hauler' from names;
        alter table account enable trigger user;
        insert into load (ticket, season_id, group_id, hauler_id, pile_id, recorded_by)
        select name, 1, 1, 2, 1, 1 from names;
        analyze load"""])


def check():
    wait_for_server()
    set_up()
    for name, status in [("木", 409), ("木材", 201)]:
        assert post("/accounts", {"name": name, "role": "hauler"}) == status
        assert post("/loads", {"ticket": name, **WOOD, "hauler_id": 2, "pile_id": 1}) == status


with open("server.log", "w") as log:
    env = {**os.environ, "ADMIN_TOKEN": TOKEN}
    with subprocess.Popen([os.environ["PROGRAM"]], env=env, stderr=log) as server:
        try:
            check()
        finally:
            server.terminate()
