#!/usr/bin/env python3
"""Does what test/full_register.py does with lots and boats, which take a call each.

It runs for about half an hour. After `stet build`, run it in an empty folder, with
PROGRAM set to tmp/main's full path, PORT=8090 and URL=http://127.0.0.1:8090.
"""
import itertools
import pathlib
import sys

sys.path.append(str(pathlib.Path(__file__).resolve().parent.parent / "test"))
from full_register import boat, gear, try_out

LETTER = "\x01"
lots = itertools.repeat(("entering/list_gear", {"listed": gear("x".ljust(80, LETTER))}))
boats = (("entering/add_boat", {"boat": boat(str(n).ljust(80, LETTER))}) for n in itertools.count())
try_out([(LETTER, lots), (LETTER, boats)])
