#!/usr/bin/env python3
"""The longest settlements: a full register in which every lot is declared aboard and lost.

Each is closed many times, since every closing saves its lines. It runs for about half an hour,
which mustn't cross a Norwegian midnight. Run it as many_lots.py says.
"""
import pathlib
import sys
import time

sys.path.append(str(pathlib.Path(__file__).resolve().parent.parent / "test"))
from full_register import ESCAPED, WIDE, boat, gear, longest, settle_and_pay
from serving import Refused, invited, running_server

CLOSINGS = 40


def list_and_lose(skipper, name, today):
    """Returns how many lots it wrote off before the register was full."""
    lost = 0
    try:
        while True:
            lots = [skipper("entering/list_gear", listed=gear(name)) for _ in range(100)]
            portions = [{"gear": lot, "count": 100_000} for lot in lots]
            load = {"from": "boat-1", "to": "lost", "day": today, "portions": portions, "note": ""}
            skipper("entering/move_gear", load=load)
            lost += len(lots)
    except Refused as refusal:
        print(f"after {lost} lots, {refusal}")
        return lost


def record_the_loss(admin, skipper, skipper_id, today):
    """It's at the start of the next minute, so that every entry is declared."""
    hour, minute = map(int, skipper("logbook/mine")["lines"][-1]["made"]["time"].split(":")[:2])
    clock = "%02d:%02d" % divmod(hour * 60 + minute + 1, 60)
    time.sleep(60)
    number = admin(
        "losses/record", skipper_id=skipper_id, boat=1, day=today, time_of_day=clock, description="Storm"
    )
    return {"skipper_id": skipper_id, "number": number}


with running_server() as admin:
    for number, name in enumerate(["x".ljust(80, WIDE), "x".ljust(80, ESCAPED), "x"]):
        skipper = invited(admin, f"skipper{number}")
        skipper("entering/add_boat", boat=boat("A"))
        stock = skipper("inventory/mine")
        lost = list_and_lose(skipper, name, stock["today"])
        loss = record_the_loss(admin, skipper, stock["skipper_id"], stock["today"])
        for _ in range(CLOSINGS):
            settled = settle_and_pay(admin, loss, stock["today"], longest(name[-1]))
            assert len(settled["lines"]) == lost and settled["due"] == settled["total"] > 0
        assert loss in [it["id"] for it in admin("losses/list")]
