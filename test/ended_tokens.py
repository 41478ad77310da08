#!/usr/bin/env python3
"""Queues each route that writes behind the end of its caller's token. None may be carried out.

A scene can't do this, since it can't hold a lock in the database while requests come in.
"""
import subprocess
from concurrent.futures import ThreadPoolExecutor
from contextlib import contextmanager

from harness import PSQL, call, running_server, send, sql, wait_until

WOOD = {"species": "spruce", "cutting_area": "CP-7"}
TERMS = {"fallback_m3_per_tonne": 1, "min_samples": 1, "dollars_per_m3": 20, "sample_one_in": 1}

# In this order, each is a valid request.
WRITES = [
    ("POST", "/accounts", {"name": "friend", "role": "manager"}),
    ("POST", "/accounts/2/token", None),
    ("DELETE", "/accounts/2/token", None),
    ("POST", "/seasons", {"name": "Winter"}),
    ("POST", "/seasons/1/open", None),
    ("POST", "/groups", {"season_id": 1, **WOOD, **TERMS}),
    ("PATCH", "/groups/1", {"dollars_per_m3": 25}),
    ("POST", "/piles", {"name": "North"}),
    ("POST", "/loads", {"ticket": "T-1", **WOOD, "hauler_id": 2, "pile_id": 1}),
    ("POST", "/loads/1/weight", {"gross_kg": 58_000, "tare_kg": 18_000}),
    ("POST", "/loads/1/measurement", {"m3": 50}),
    ("POST", "/loads/1/remeasure", {"m3": 51, "reason": "a slip"}),
    ("POST", "/loads/1/waive", {"reason": "spoiled"}),
    ("POST", "/withdrawals", {"pile_id": 1, "group_id": 1, "kg": 40_000}),
    ("POST", "/withdrawals/1/void", None),
    ("POST", "/seasons/1/pay-runs", None),
    ("POST", "/loads/1/void", {"reason": "a slip"}),
    ("POST", "/loads", {"ticket": "T-2", **WOOD, "hauler_id": 2, "pile_id": 1}),
    ("POST", "/loads/2/weigh-in", {"gross_kg": 58_000, "truck": "K7"}),
    ("POST", "/loads/2/weigh-out", {"tare_kg": 18_000}),
    ("POST", "/loads/2/measurement", {"m3": 50}),
    ("POST", "/seasons/1/close", None),
    ("POST", "/seasons/1/finalize", None),
]


def count_waiting():
    [[count]] = sql("""
        select count(*) from pg_stat_activity
        where datname = current_database() and wait_event_type = 'Lock'""")
    return int(count)


@contextmanager
def changes_held_up():
    with subprocess.Popen(PSQL, stdin=subprocess.PIPE, stdout=subprocess.PIPE, text=True) as psql:
        psql.stdin.write("begin; select count(*) from (select from yard, account for update) held;\n")
        psql.stdin.flush()
        psql.stdout.readline()
        yield


def send_behind(ending, write):
    """Returns the status of a write that signs in while its token is being revoked or replaced."""
    mia = call("POST", "/accounts", {"name": "mia", "role": "manager"})
    path = f"/accounts/{mia['id']}/token"
    token = call("POST", path)["token"]
    with ThreadPoolExecutor(2) as pool, changes_held_up():
        ended = pool.submit(send, ending, path)
        wait_until(lambda: count_waiting() == 1, "the end of the token to queue")
        late = pool.submit(send, *write, token=token)
        wait_until(lambda: late.done() or count_waiting() == 2, "the write to queue")

    assert ended.result()[0] == {"DELETE": 204, "POST": 201}[ending]
    return late.result()[0]


def check():
    assert call("POST", "/accounts", {"name": "ann", "role": "hauler"})["id"] == 2
    let_through = []
    for write in WRITES:
        if all(send_behind(ending, write) == 401 for ending in ["DELETE", "POST"]):
            call(*write)
        else:
            let_through.append(write[:2])

    assert not let_through, f"{len(let_through)} of {len(WRITES)} weren't refused: {let_through}"


with running_server():
    check()
