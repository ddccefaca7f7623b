#!/usr/bin/env python3
"""Kills the built server while eight desks race to approve the same claims (P3, P4)."""
import http.client
import os
import sys
import threading
from concurrent.futures import ThreadPoolExecutor

sys.path.insert(0, os.path.join(os.path.dirname(os.path.abspath(__file__)), "lib"))
from calls import certify, decide, file_claim, page, register, show_roof
from desk import DECIDED, Client, Server

NAMES = ["desk", "ann", "bob"]
SERIALS = [f"R-{i}" for i in range(5)]
PRICE = 1_000_000_000
COST = 15_000_000  # The price runs out partway through the 67th of a roof's 100 claims.

acknowledged = []
enough_to_kill = threading.Event()


def approve_all():
    client = Client()
    for number in range(1, 101):
        for serial in SERIALS:
            status, reply = client.send(decide(serial, number, True))
            if status == 200:
                acknowledged.append(reply)
            else:
                assert (status, reply) == DECIDED, (status, reply)
            if len(acknowledged) >= 150:
                enough_to_kill.set()


def approve_until_killed():
    try:
        approve_all()
    except (ConnectionError, http.client.IncompleteRead):
        assert enough_to_kill.is_set()


def checked_roofs():
    roofs = {serial: Client().must(show_roof("bob", serial)) for serial in SERIALS}
    for shown in roofs.values():
        assert shown["paid"] == sum(claim["payout"] for claim in shown["claims"]), shown
    for claim in acknowledged:
        assert roofs[claim["serial"]]["claims"][claim["number"] - 1] == claim, claim
    assert len({(claim["serial"], claim["number"]) for claim in acknowledged}) == len(acknowledged)
    return roofs.values()


with Server(NAMES) as server:
    client = Client()
    client.must(certify("ann"))
    for serial in SERIALS:
        client.must(register("ann", serial, "bob", PRICE))
        for _ in range(100):
            client.must(file_claim("bob", serial, COST))

    with ThreadPoolExecutor(8) as pool:
        desks = [pool.submit(approve_until_killed) for _ in range(8)]
        assert enough_to_kill.wait(60)
        server.kill()
        for desk in desks:
            desk.result()

        server.start()
        checked_roofs()
        for desk in [pool.submit(approve_all) for _ in range(8)]:
            desk.result()

    assert all(shown["paid"] == PRICE for shown in checked_roofs())
    assert Client().must(page("pending")) == {"claims": []}
    server.process.terminate()
    assert server.process.wait(30) == 0
