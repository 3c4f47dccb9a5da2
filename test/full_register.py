#!/usr/bin/env python3
"""Whatever a skipper gets the built server to save, they and the assessors can still read it.

Each skipper here adds one sort of entry until the server refuses it, and then does the same with
remarks. Every screen has to answer after each, and the loss has to take a count, be settled
and paid if it can be, and be dropped. These are the two costliest cases that are quick, and
slow/many_lots.py has the rest.
"""
import itertools

from serving import Refused, invited, running_server

# One takes the most memory, and the other the most room in JSON.
WIDE, ESCAPED = "🦀", "\x01"
DAY = "2021-01-02"


def boat(name):
    return {"name": name, "mark": ""}


def gear(name):
    return {
        "name": name, "kind": "pots", "serial": "", "count": 100_000, "price": 5,
        "bought_on": "2020-01-01", "place": "boat-1", "since": "2021-01-01",
    }


def write_offs(note):
    """A report shows each of these three times: as late, as lost, and beside its lot."""
    # Each call checks the whole register, so short entries are sent in the largest loads.
    portions = [{"gear": 2, "count": 1}] * (500 if len(note) < 100 else 200)
    load = {"from": "boat-1", "to": "lost", "day": DAY, "portions": portions, "note": note}
    return itertools.repeat(("entering/move_gear", {"load": load}))


def longest(letter):
    return "x".ljust(1000, letter)


def fill(skipper, calls):
    for count, (export, arguments) in enumerate(itertools.islice(calls, 100_000)):
        try:
            skipper(export, **arguments)
        except Refused as refusal:
            print(f"after {count} calls, {refusal}")
            assert count > 0, "it took none at all"
            return


def read_everything(admin, skipper, loss):
    skipper("inventory/mine")
    skipper("logbook/mine")
    admin("logbook/of_skipper", skipper_id=loss["skipper_id"])
    assert loss["skipper_id"] in [it["skipper_id"] for it in admin("fleet/boats")]
    assert loss in [it["id"] for it in admin("losses/list")]
    for report in [
        skipper("losses/one", id=loss)["report"],
        admin("fleet/boat_day", skipper_id=loss["skipper_id"], boat=1, day=DAY)["report"],
    ]:
        assert report["declared_total"] == 0 and report["total_with_late"] >= 450_000


def settle_and_pay(admin, loss, day, text):
    """Leaves the loss open again, with nothing paid. Returns the settlement that was fixed."""
    def shown():
        return admin("losses/one", id=loss)

    _, line = shown()["settlement"]["lines"][0]
    admin("settling/set_ceiling", id=loss, seen=line, count=line["written_off"], reason=text)
    admin("settling/close", id=loss, seen=shown()["closing"])
    closed = shown()
    money = {"id": loss, "amount": closed["balance"]["due"], "day": day}
    admin("paying/pay", seen=closed["standing"], reference=text, **money)
    admin("settling/reopen", id=loss, seen=shown()["standing"], reason=text)
    admin("paying/repay", seen=shown()["standing"], reason=text, **money)
    return closed["settlement"]


def try_out(ways):
    """Each way is a letter, and the calls to make once entry 1 is a boat and 2 is gear on it."""
    with running_server() as admin:
        for number, (letter, calls) in enumerate(ways):
            skipper = invited(admin, f"skipper{number}")
            skipper("entering/add_boat", boat=boat("A"))
            skipper("entering/list_gear", listed=gear("B"))
            skipper_id = skipper("inventory/mine")["skipper_id"]
            admin("losses/record", skipper_id=skipper_id, boat=1, day=DAY, description="Storm")
            loss = {"skipper_id": skipper_id, "number": 1}
            remarks = itertools.repeat(("losses/remark", {"id": loss, "text": longest(letter)}))
            for additions in [calls, remarks]:
                fill(skipper, additions)
                read_everything(admin, skipper, loss)

            question = dict(admin("losses/one", id=loss)["questions"])[2]
            admin("settling/give_count", id=loss, seen=question, count=100_000, reason=longest(letter))
            if admin("losses/one", id=loss)["settlement"]["lines"]:
                settled = settle_and_pay(admin, loss, DAY, longest(letter))
                assert settled["due"] == settled["lines"][0][1]["written_off"] * 5 * 90 // 100
            standing = admin("losses/one", id=loss)["standing"]
            assert standing["agreed_total"] == 450_000
            admin("settling/drop", id=loss, seen=standing, reason="Enough")


if __name__ == "__main__":
    try_out([(WIDE, write_offs(longest(WIDE))), (ESCAPED, write_offs(ESCAPED * 85))])
