"""What the scripts share: starting the built server, and calling it and its database.

This file has no #! line, so it isn't run as a script itself.
"""
import json
import os
import subprocess
import time
import urllib.error
import urllib.request
from contextlib import contextmanager
from decimal import Decimal

ADMIN_TOKEN = "an-admin-token-for-this-script"
FIRST_PORT = int(os.environ["PORT"])
PSQL = ["psql", os.environ["DATABASE_URL"], "-XAtq", "-v", "ON_ERROR_STOP=1"]


def send(method, path, body=None, copy=0, token=ADMIN_TOKEN):
    """Returns the status and the body of the reply from that copy of the server."""
    request = urllib.request.Request(
        f"http://127.0.0.1:{FIRST_PORT + copy}{path}",
        method=method,
        data=None if body is None else json.dumps(body).encode(),
        headers={"authorization": f"Bearer {token}", "content-type": "application/json"},
    )
    try:
        with urllib.request.urlopen(request, timeout=60) as reply:
            return reply.status, json.loads(reply.read() or "null", parse_float=Decimal)
    except urllib.error.HTTPError as refusal:
        return refusal.code, refusal.read().decode()


def call(method, path, body=None, copy=0):
    """Returns the body of a reply that has to be a success."""
    status, reply = send(method, path, body, copy)
    assert status < 300, f"{method} {path} got {status}: {reply}"
    return reply


def timed(method, path):
    began = time.monotonic()
    reply = call(method, path)
    print(f"{method} {path}: {time.monotonic() - began:.2f} s")
    return reply


def sql(statement):
    """Returns the rows, each as a list of texts."""
    output = subprocess.check_output([*PSQL, "-c", statement], text=True)
    return [line.split("|") for line in output.splitlines()]


def wait_until(condition, what):
    deadline = time.monotonic() + 60
    while not condition():
        assert time.monotonic() < deadline, f"it waited too long for {what}"
        time.sleep(0.01)


def is_up(copy):
    try:
        return send("GET", "/seasons", copy=copy)[0] == 200
    except (urllib.error.URLError, ConnectionError):
        return False


@contextmanager
def running_server(copies=1):
    """Starts the copies together on one database, and waits for them. A failure prints their log."""
    with open("server.log", "w") as log:
        servers = [
            subprocess.Popen(
                [os.environ["PROGRAM"]],
                env={**os.environ, "PORT": str(FIRST_PORT + copy), "ADMIN_TOKEN": ADMIN_TOKEN},
                stderr=log,
            )
            for copy in range(copies)
        ]
    try:
        wait_until(lambda: all(is_up(copy) for copy in range(copies)), "the server to start")
        yield
    except BaseException:
        with open("server.log") as log:
            print("".join(log.readlines()[-20:]))
        raise
    finally:
        for server in servers:
            server.terminate()
        for server in servers:
            server.wait()
