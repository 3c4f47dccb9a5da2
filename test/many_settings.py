#!/usr/bin/env python3
"""Runs the built server with a reduction and a deductible for each day that can be given."""
import datetime

from serving import running_server

# These stay clear of both ends of the two years, wherever this runs and whenever.
DAYS = [str(datetime.date.today() + datetime.timedelta(days=n)) for n in range(3, 728)]


def set_both(call, saved, day):
    rates = call("reduction/history")["rates"]
    change = {"was": rates, "now": {**rates, "pots": 15}}
    call("reduction/set", with_a_day=saved, change=change, applies_from=day)
    seen = {"amount": 0, "with_a_day": saved}
    call("deductible/set", seen=seen, amount=100_000_000, applies_from=day)


with running_server() as admin:
    for saved, day in enumerate(DAYS + DAYS[:100]):
        set_both(admin, saved, day)

    for history in [admin("reduction/history"), admin("deductible/history")]:
        marks = [setting["timing"]["mark"] for setting in history["settings"]]
        assert marks == ["to_come"] * len(DAYS) + ["replaced"] * 100, marks

    assert admin("reduction/history")["rates"]["pots"] == 10
    assert admin("deductible/history")["standing"]["amount"] == 0
    boat = admin("entering/add_boat", boat={"name": "Havørn", "mark": ""})
    skipper_id = admin("inventory/mine")["skipper_id"]
    report = admin("fleet/boat_day", skipper_id=skipper_id, boat=boat, day="2021-01-09")["report"]
    assert report["rates"]["pots"] == 10
