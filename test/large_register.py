#!/usr/bin/env python3
"""Runs the built server on a register of over 10,000 entries, far more than a working life's."""
from serving import running_server

LOTS = 500  # This is the most that one load may have.


def fill_register(call):
    """Lists the dearest gear there can be, and takes it aboard on odd days and ashore on even ones."""
    aboard = f"boat-{call('entering/add_boat', boat={'name': 'Havørn', 'mark': ''})}"
    gear = {
        "name": "Pots", "kind": "pots", "serial": "", "count": 100_000, "price": 100_000_000,
        "bought_on": "2020-01-01", "place": "boathouse", "since": "2021-01-01",
    }
    lots = [call("entering/list_gear", listed=gear) for _ in range(LOTS)]
    portions = [{"gear": lot, "count": 100_000} for lot in lots]
    for day in range(1, 22):
        origin, to = ("boathouse", aboard) if day % 2 else (aboard, "boathouse")
        load = {"from": origin, "to": to, "day": f"2021-01-{day:02}", "portions": portions, "note": ""}
        call("entering/move_gear", load=load)


def check_figures(call):
    skipper_id = call("inventory/mine")["skipper_id"]
    assert len(call("logbook/mine")["lines"]) == 1 + 22 * LOTS
    assert len(call("fleet/boats")) == 1
    report = call("fleet/boat_day", skipper_id=skipper_id, boat=1, day="2021-01-09")["report"]
    assert report["declared_total"] == 0 and len(report["differences"]) == LOTS
    assert report["total_with_late"] == LOTS * 100_000 * 90_000_000


with running_server() as admin:
    fill_register(admin)
    check_figures(admin)
