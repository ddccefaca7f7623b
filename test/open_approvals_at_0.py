#!/usr/bin/env python3
"""Starts the built server on data that the last build to allow approvals at 0% wrote.

In it, Bob has claimed 600,000 five times on R-1, and a correction has taken those claims to 0%. Then
claim 1 was approved, 2 was denied and granted on appeal, and 3 was approved in part and appealed.
"""
import os
import shutil
import sys

HERE = os.path.dirname(os.path.abspath(__file__))
sys.path.insert(0, os.path.join(HERE, "lib"))
from calls import correct, decide, decide_appeal, show_roof
from desk import DECIDED, Client, Server

EXPIRED = (409, {"error": "expired"})

shutil.copytree(os.path.join(HERE, "data_with_approvals_at_0"), "data")
with Server(["desk", "ann", "bob"]):
    client = Client()
    claims = client.must(show_roof("desk", "R-1"))["claims"]
    assert all(claim["percent"] == claim["payout"] == 0 for claim in claims)
    decisions = [(claim["status"], claim["allowed"], claim["appeal"] and claim["appeal"]["status"]) for claim in claims]
    assert decisions == [
        ("approved", 600_000, None),
        ("denied", 0, "granted"),
        ("approved", 350_000, "open"),
        ("pending", None, None),
        ("pending", None, None),
    ], decisions

    assert client.send(decide("R-1", 1, True)) == DECIDED
    assert client.send(decide_appeal("R-1", 2, 600_000)) == DECIDED
    assert client.send(decide("R-1", 4, True)) == EXPIRED
    assert client.send(decide_appeal("R-1", 3, 350_001)) == EXPIRED
    assert client.send(correct("R-1", "2021-05-10")) == DECIDED
    assert client.must(correct("R-1", "2002-05-10"))["claims"] == claims

    status, dismissed = client.send(decide_appeal("R-1", 3, 350_000))
    assert status == 200 and dismissed["appeal"]["status"] == "dismissed"
