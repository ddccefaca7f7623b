#!/usr/bin/env python3
"""Has callers race for the last place under the built server's caps.

The cap of 100,000 roofs takes minutes to reach, so that race is in slow/fill_to_the_caps.py.
"""
import os
import sys

sys.path.insert(0, os.path.join(os.path.dirname(os.path.abspath(__file__)), "lib"))
from calls import Call, certify, file_claim, register, show_roof, transfer
from desk import Client, Server, race_for_last_place, send_all

RACERS = [f"racer-{i}" for i in range(16)]
OTHERS = [f"user-{i}" for i in range(997)]


def owner_of(serial):
    """Returns None if there's no such roof."""
    status, shown = Client().send(show_roof("desk", serial))
    assert status in (200, 404), (status, shown)
    return shown.get("owner")


def only(winner, value, otherwise):
    return [value if i == winner else otherwise for i in range(len(RACERS))]


def race_to_be_certified():
    send_all([certify(name) for name in ["ann", "cat"] + OTHERS])
    for _ in range(10):
        winner = race_for_last_place([certify(name) for name in RACERS])

        # An empty registration is `missing` for a certified installer, and otherwise `forbidden`.
        assert [Client().send(Call(name, "POST", "/roofs", {}))[0] for name in RACERS] == only(winner, 400, 403)
        send_all([certify(RACERS[winner], False)])


def race_to_register():
    """Leaves Ann with 10,000 registered roofs, of which Bob owns 9,999."""
    send_all([register("ann", f"R-{i}", "bob") for i in range(9_999)])
    winner = race_for_last_place([register("ann", name, name) for name in RACERS])
    assert [owner_of(name) for name in RACERS] == only(winner, RACERS[winner], None)


def race_to_give_bob_a_roof():
    """Registrations and transfers compete for the same place, which void roofs never take."""
    for turn in range(10):
        serials = [f"gift-{turn}-{i}" for i in range(len(RACERS))]
        send_all([register("cat", serial, "cat") for serial in serials[::2]])
        owners = [owner_of(serial) for serial in serials]
        winner = race_for_last_place([
            transfer("cat", serial, "bob") if owner else register("cat", serial, "bob")
            for serial, owner in zip(serials, owners)
        ])

        owners[winner] = "bob"
        assert [owner_of(serial) for serial in serials] == owners

        void = f"void-{turn}"
        for call in [register("cat", void, "cat"), transfer("cat", void, "ann"), transfer("ann", void, "bob")]:
            Client().must(call)
        send_all([transfer("bob", serials[winner], "cat")])


def race_to_claim():
    """Bob fills his 100 on a roof and sells it, and then the buyer fills hers."""
    for serial in ["R-0", "R-1", "R-2"]:
        for owner, buyer, total in [("bob", "cat", 100), ("cat", "ann", 200)]:
            claim = file_claim(owner, serial, 1)
            send_all([claim] * 99)
            race_for_last_place([claim] * len(RACERS))
            assert len(Client().must(transfer(owner, serial, buyer))["claims"]) == total


with Server(["desk", "ann", "bob", "cat"] + RACERS + OTHERS):
    race_to_be_certified()
    race_to_register()
    race_to_give_bob_a_roof()
    race_to_claim()
