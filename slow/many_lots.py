#!/usr/bin/env python3
"""The rest of test/full_register.py's cases. Corrections, lots and boats take a call each.

It runs for about half an hour. After `stet build`, run it in an empty folder, with
PROGRAM set to tmp/main's full path, PORT=8090 and URL=http://127.0.0.1:8090.
"""
import itertools
import pathlib
import sys

sys.path.append(str(pathlib.Path(__file__).resolve().parent.parent / "test"))
from full_register import ESCAPED, WIDE, boat, gear, longest, try_out, write_offs


def renamings(letter):
    for entry in itertools.chain([1], itertools.count(3)):
        renamed = boat(str(entry).ljust(80, letter))
        yield "entering/correct_boat", {"entry": entry, "boat": renamed, "reason": longest(letter)}


def lots(letter):
    return itertools.repeat(("entering/list_gear", {"listed": gear("x".ljust(80, letter))}))


def boats(letter):
    for number in itertools.count():
        yield "entering/add_boat", {"boat": boat(str(number).ljust(80, letter))}


notes = [(WIDE, WIDE * 85), (WIDE, ""), (ESCAPED, longest(ESCAPED)), (ESCAPED, "")]
try_out(
    [(letter, write_offs(note)) for letter, note in notes]
    + [(letter, way(letter)) for way in [renamings, lots] for letter in [WIDE, ESCAPED]]
    + [(WIDE, boats(WIDE))]
)
