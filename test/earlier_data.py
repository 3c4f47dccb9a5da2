#!/usr/bin/env python3
"""What an earlier release saved still opens, and its losses have the totals that they had.

earlier_data.tar.gz is the data folder of the first release, so never make it again. Kari is made
up. She joined by herself, and has two losses, with lots that were accepted and kept as declared.
"""
import pathlib
import tarfile

from serving import PASSWORD, Caller, running_server

with tarfile.open(pathlib.Path(__file__).with_name("earlier_data.tar.gz")) as archive:
    archive.extractall()

with running_server():
    kari = Caller()
    kari("account/sign_in", email="kari@example.com", password=PASSWORD)
    totals = [
        (loss["standing"]["status"], loss["declared_total"], loss["standing"]["agreed_total"])
        for loss in kari("losses/list")
    ]
    assert totals == [("closed", 28_000, 34_000), ("open", 16_000, 32_000)], totals
    closed, still_open = [kari("losses/one", id=loss["id"]) for loss in kari("losses/list")]
    assert closed.get("settlement") is None and closed["balance"].get("due") is None, closed
    assert still_open["settlement"]["deductible"] == 0, still_open
