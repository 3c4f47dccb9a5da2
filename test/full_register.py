#!/usr/bin/env python3
"""Whatever a skipper gets the built server to save, the assessors can still work."""
import contextlib

from serving import Refused, joined, running_server

POTS = {
    "name": "Pots", "kind": "pots", "serial": "", "count": 100_000, "price": 5,
    "bought_on": "2020-01-01", "place": "boat-1", "since": "2021-01-01",
}

with running_server() as admin:
    skipper = joined("kari")
    skipper("entering/add_boat", boat={"name": "Havørn", "mark": ""})
    skipper("entering/list_gear", listed=POTS)
    skipper_id = skipper("inventory/mine")["skipper_id"]
    admin("losses/record", skipper_id=skipper_id, boat=1, day="2021-01-02", description="Storm")

    portions = [{"gear": 2, "count": 1}] * 500
    load = {"from": "boat-1", "to": "boathouse", "day": "2021-01-02", "portions": portions}
    with contextlib.suppress(Refused):
        for _ in range(30):
            skipper("entering/move_gear", load={**load, "note": "🦀" * 1000})

    assert len(admin("losses/list")) == 1
