#!/usr/bin/env python3
"""Starts the built server on data that the last build without appeals wrote.

In it, Bob has claimed 2,001 at 80% three times on each of two roofs. On each, claim 1 was approved,
2 was denied, and 3 is pending. R-1 has since been sold to Cat. R-2's price of 1,000 has run out.
"""
import os
import shutil
import sys

HERE = os.path.dirname(os.path.abspath(__file__))
sys.path.insert(0, os.path.join(HERE, "lib"))
from calls import appeal, correct, decide, decide_appeal, page, show_roof
from desk import DECIDED, Client, Server

NAMES = ["desk", "ann", "bob", "cat"]


def shown(serial):
    return Client().must(show_roof("desk", serial))


shutil.copytree(os.path.join(HERE, "data_before_appeals"), "data")
with Server(NAMES) as server:
    client = Client()
    assert client.must(page("appeals")) == {"claims": []}
    for serial, paid, on_appeal in [("R-1", 1_600, 800), ("R-2", 1_000, 0)]:
        decisions = [
            (claim["status"], claim["allowed"], claim["reason"], claim["payout"], claim["appeal"])
            for claim in shown(serial)["claims"]
        ]
        assert decisions == [
            ("approved", 2_001, None, paid, None),
            ("denied", 0, None, 0, None),
            ("pending", None, None, 0, None),
        ], decisions

        assert client.send(appeal("bob", serial, 1)) == (409, {"error": "in_full"})
        appealed = client.must(appeal("bob", serial, 2))
        assert client.must(page("appeals")) == {"claims": [appealed]}
        client.must(decide_appeal(serial, 2, 1_001))
        assert shown(serial)["paid"] == paid + on_appeal

    assert client.must(decide("R-1", 3, True, allowed=500, reason="Gutters"))["payout"] == 400

    # Its claims are all dated 2025-02-28, so the second date would take the decided ones to 75%.
    was = shown("R-2")
    assert client.must(correct("R-2", "2021-02-28")) == was | {"installed": "2021-02-28"}
    assert client.send(correct("R-2", "2020-02-28")) == DECIDED

    roofs = [shown("R-1"), shown("R-2")]
    server.kill()
    server.start()
    assert [shown("R-1"), shown("R-2")] == roofs
