#!/usr/bin/env python3
"""Starts the built server on data that the last build to allow approvals at 0% wrote.

In it, Bob has claimed 600,000 five times on R-1, and a correction has taken those claims to 0%. Then
claim 1 was approved, 2 was denied and granted on appeal, and 3 was approved in part and appealed.
"""
import os
import shutil
import sys

HERE = os.path.dirname(os.path.abspath(__file__))
sys.path.insert(0, os.path.join(HERE, "lib"))
from desk import Client, Server

DECIDED = (409, {"error": "decided"})
EXPIRED = (409, {"error": "expired"})


def approve(number):
    return Client().call("desk", "POST", f"/roofs/R-1/claims/{number}/decision", {"approve": True})


def decide_appeal(number, allowed):
    ruling = {"allowed": allowed, "reason": "Looked again"}
    return Client().call("desk", "POST", f"/roofs/R-1/claims/{number}/appeal/decision", ruling)


shutil.copytree(os.path.join(HERE, "data_with_approvals_at_0"), "data")
with Server(["desk", "ann", "bob"]):
    client = Client()
    claims = client.must("desk", "GET", "/roofs/R-1")["claims"]
    assert all(claim["percent"] == claim["payout"] == 0 for claim in claims)
    decisions = [(claim["status"], claim["allowed"], claim["appeal"] and claim["appeal"]["status"]) for claim in claims]
    assert decisions == [
        ("approved", 600_000, None),
        ("denied", 0, "granted"),
        ("approved", 350_000, "open"),
        ("pending", None, None),
        ("pending", None, None),
    ], decisions

    assert approve(1) == DECIDED and decide_appeal(2, 600_000) == DECIDED
    assert approve(4) == EXPIRED and decide_appeal(3, 350_001) == EXPIRED
    assert client.call("desk", "PUT", "/roofs/R-1/installed", {"installed": "2021-05-10"}) == DECIDED
    assert client.must("desk", "PUT", "/roofs/R-1/installed", {"installed": "2002-05-10"})["claims"] == claims

    status, dismissed = decide_appeal(3, 350_000)
    assert status == 200 and dismissed["appeal"]["status"] == "dismissed"
