#!/usr/bin/env python3
"""A row in the list of losses costs less than reading its skipper's register once.

The fleet reads each register once, so it's the measure, however fast this machine is. With 20
losses each, that's about the 10 seconds of slow/many_losses.py, which is too slow for the gate.
"""
import datetime
import time

from full_register import boat, gear
from serving import invited, running_server

LOTS, MOVES, LOSSES = 100, 100, 20


def day(number):
    return str(datetime.date(2021, 1, 2) + datetime.timedelta(days=20 * number))


def add_skipper(admin, name, to, note):
    skipper = invited(admin, name)
    skipper("entering/add_boat", boat=boat("A"))
    lots = [skipper("entering/list_gear", listed=gear("B")) for _ in range(LOTS)]
    portions = [{"gear": lot, "count": 1} for lot in lots]
    for number in range(MOVES):
        load = {"from": "boat-1", "to": to, "day": day(number), "portions": portions, "note": note}
        skipper("entering/move_gear", load=load)
    skipper_id = skipper("inventory/mine")["skipper_id"]
    for number in range(0, MOVES, MOVES // LOSSES):
        admin("losses/record", skipper_id=skipper_id, boat=1, day=day(number), description="Storm")


def seconds_for(call, export):
    began = time.monotonic()
    call(export)
    return time.monotonic() - began


with running_server() as admin:
    for number, (to, note) in enumerate([("boathouse", ""), ("lost", ""), ("lost", "x" * 400)]):
        add_skipper(admin, f"skipper{number}", to, note)
        assert len(admin("losses/list")) == LOSSES * (number + 1)

        # The quickest of many tries is the one that other work disturbed least.
        tries = [[seconds_for(admin, it) for it in ["fleet/boats", "losses/list"]] for _ in range(20)]
        fleet, losses = map(min, zip(*tries))
        print(f"the fleet takes {fleet * 1000:.1f} ms, and the losses {losses * 1000:.1f} ms")
        assert losses < LOSSES * fleet
