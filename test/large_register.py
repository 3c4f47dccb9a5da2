#!/usr/bin/env python3
"""Runs the built server on a register of over 10,000 entries, far more than a working life's."""
import json
import os
import subprocess
import time
import urllib.request
import uuid

URL = os.environ["URL"]
LOTS = 500  # This is the most that one load may have.
ADMIN = {"email": "admin@example.com", "password": uuid.uuid4().hex}
browser = urllib.request.build_opener(
    urllib.request.ProxyHandler({}), urllib.request.HTTPCookieProcessor()
)
slowest = {}


def call(export, **arguments):
    headers = {
        "content-type": "application/json",
        "origin": URL,
        "idempotency-key": uuid.uuid4().hex,
    }
    request = urllib.request.Request(f"{URL}/_calls/{export}", json.dumps(arguments).encode(), headers)
    began = time.monotonic()
    reply = browser.open(request, timeout=30).read()
    slowest[export] = max(slowest.get(export, 0), time.monotonic() - began)
    return json.loads(reply or "null")


def wait_until_serving():
    for _ in range(300):
        try:
            return browser.open(f"{URL}/healthz")
        except OSError:
            time.sleep(0.1)
    raise SystemExit("the server didn't start")


def fill_register():
    """Lists the dearest gear there can be, and takes it aboard on odd days and ashore on even ones."""
    aboard = f"boat-{call('entering/add_boat', boat={'name': 'Havørn', 'mark': ''})}"
    gear = {
        "name": "Pots", "kind": "pots", "serial": "", "count": 100_000, "price": 100_000_000,
        "bought_on": "2020-01-01", "place": "boathouse", "since": "2021-01-01",
    }
    lots = [call("entering/list_gear", listed=gear) for _ in range(LOTS)]
    portions = [{"gear": lot, "count": 100_000} for lot in lots]
    for day in range(1, 22):
        origin, to = ("boathouse", aboard) if day % 2 else (aboard, "boathouse")
        load = {"from": origin, "to": to, "day": f"2021-01-{day:02}", "portions": portions, "note": ""}
        call("entering/move_gear", load=load)


def check_figures():
    skipper_id = call("inventory/mine")["skipper_id"]
    assert len(call("logbook/mine")["lines"]) == 1 + 22 * LOTS
    assert len(call("fleet/boats")) == 1
    report = call("fleet/boat_day", skipper_id=skipper_id, boat=1, day="2021-01-09")["report"]
    assert report["declared_total"] == 0 and len(report["differences"]) == LOTS
    assert report["total_with_late"] == LOTS * 100_000 * 90_000_000


settings = {"ADMIN_EMAIL": ADMIN["email"], "ADMIN_PASSWORD": ADMIN["password"]}
server = subprocess.Popen([os.environ["PROGRAM"]], env={**os.environ, **settings})
try:
    wait_until_serving()
    call("account/sign_in", **ADMIN)
    fill_register()
    check_figures()
finally:
    server.terminate()
    server.wait()

for export, seconds in slowest.items():
    print(f"{export}: at most {seconds * 1000:.0f} ms")
