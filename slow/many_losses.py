#!/usr/bin/env python3
"""An admin's list of 4,000 losses comes within 10 seconds, with the figures of their own screens.

large_mutual.stet writes the data. After `stet build slow/large_mutual.stet`, run this as
many_lots.py says, with WRITER set to tmp/large_mutual's full path. It takes a few minutes.
"""
import itertools
import os
import pathlib
import shutil
import subprocess
import sys
import time

sys.path.append(str(pathlib.Path(__file__).resolve().parent.parent / "test"))
from serving import running_server

# The day, the declared total and what's due once it's closed, of a skipper's first and last loss.
EXPECTED = {
    "before": [("2023-12-26", 900_000, 15_000), ("2025-11-09", 410_000, 10_000)],
    "after": [("2016-02-06", 3_000_000, 50_000), ("2017-12-21", 1_845_000, 45_000)],
}

for history, status in itertools.product(["before", "after"], ["open", "closed"]):
    settings = {**os.environ, "HISTORY": history, "STATUS": status}
    subprocess.run([os.environ["WRITER"]], env=settings, check=True, stderr=subprocess.DEVNULL)
    with running_server() as admin:
        began = time.monotonic()
        rows = admin("losses/list")
        seconds = time.monotonic() - began
        print(f"{status} losses, with most entries made {history} them: {seconds:.1f} s")
        assert seconds < 10
        assert [row["standing"]["status"] for row in rows] == [status] * 4_000
        for number, (day, declared, due) in zip([1, 20], EXPECTED[history]):
            assert [
                (row["day"], row["declared_total"], row["balance"].get("due"))
                for row in rows
                if row["id"]["number"] == number
            ] == [(day, declared, due if status == "closed" else None)] * 200
        for row in rows[::97]:
            loss = admin("losses/one", id=row["id"])
            assert row["declared_total"] == loss["report"]["declared_total"] > 0
            assert row["would_settle_more"] == bool(loss["shortfalls"])
            for figure in ["standing", "balance", "is_outdated"]:
                assert row[figure] == loss[figure]
    shutil.rmtree("data")
