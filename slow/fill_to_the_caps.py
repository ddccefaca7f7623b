#!/usr/bin/env python3
"""Fills the built server to each of its caps, restarts it, and prints its times and memory.

    PROGRAM=tmp/main PORT=8080 slow/fill_to_the_caps.py [ROOFS]

ROOFS of the 100,000 roofs get all 200 of their claims, each with the longest reference. The default
is 1,000, and the most is 99,999, which takes hours. Each of them has its date corrected, and then
put back. Then the claims on 100 of them are denied and appealed, and the appeals decided, all with
the longest texts.
"""
import os
import sys
import tempfile
import time
from contextlib import contextmanager
from multiprocessing import Pool

sys.path.insert(0, os.path.join(os.path.dirname(os.path.abspath(__file__)), "..", "test", "lib"))
from calls import appeal, certify, correct, decide, decide_appeal, file_claim, page, register, transfer
from desk import LIMIT, Client, Server, race_for_last_place

NAMES = ["desk"] + [f"user-{i}" for i in range(1_001)]
WORKERS = 16
LONGEST_TEXT = "x" * 300


def serial_of(index):
    return f"{index:040}"


def holder_of(index):
    """Each of ten users registers and owns 10,000 roofs."""
    return f"user-{index // 10_000}"


def register_roofs(indexes):
    client = Client()
    for index in indexes:
        client.must(register(holder_of(index), serial_of(index), holder_of(index)))


def file_claims(indexes):
    """The holder files 100 claims and sells the roof, and the buyer files 100 more."""
    client = Client()

    def file_100(owner, serial):
        for i in range(100):
            client.must(file_claim(owner, serial, 1_000_000_000, reference=f"{i:040}"))

    for index in indexes:
        serial, buyer = serial_of(index), f"user-{20 + index // 10_000}"
        file_100(holder_of(index), serial)
        client.must(transfer(holder_of(index), serial, buyer))
        file_100(buyer, serial)


def correct_and_put_back(indexes):
    client = Client()
    for index in indexes:
        for installed, percent in [("2019-03-01", 95), ("2020-02-29", 100)]:
            shown = client.must(correct(serial_of(index), installed))
            assert [claim["percent"] for claim in shown["claims"]] == [percent] * 200


def deny_and_appeal(indexes):
    client = Client()
    for index in indexes:
        for number in range(1, 201):
            denied = client.must(decide(serial_of(index), number, False, reason=LONGEST_TEXT))
            client.must(appeal(denied["claimant"], serial_of(index), number, LONGEST_TEXT))


def grant_appeals(indexes):
    client = Client()
    for index in indexes:
        for number in range(1, 201):
            client.must(decide_appeal(serial_of(index), number, 1_000, LONGEST_TEXT))


def in_parallel(work, indexes):
    with Pool(WORKERS) as pool:
        pool.map(work, [indexes[i::WORKERS] for i in range(WORKERS)])


@contextmanager
def timed(what):
    began = time.monotonic()
    yield
    print(f"{what}: {time.monotonic() - began:.3f} s", flush=True)


def print_memory(server):
    with open(f"/proc/{server.process.pid}/status") as status:
        print(next(line for line in status if line.startswith("VmHWM")), end="")


def fill(full_roofs):
    for name in NAMES[1:-1]:
        Client().must(certify(name))
    assert Client().send(certify(NAMES[-1])) == LIMIT

    with timed("100,000 roofs"):
        in_parallel(register_roofs, range(20_000))
        assert Client().send(register("user-0", "late", "user-10")) == LIMIT
        assert Client().send(register("user-10", "late", "user-0")) == LIMIT
        assert Client().send(transfer("user-0", serial_of(0), "user-1")) == LIMIT
        in_parallel(register_roofs, range(20_000, 99_999))

    # Each racer has room of their own, so only the cap on all roofs stops them.
    racers = NAMES[-17:-1]
    race_for_last_place([register(name, name, name) for name in racers])
    assert Client().send(register("user-10", "late", "user-10")) == LIMIT

    with timed(f"{full_roofs * 200:,} claims"):
        in_parallel(file_claims, range(full_roofs))


def hear_appeals(indexes):
    with timed(f"{len(indexes) * 200:,} denials and appeals"):
        in_parallel(deny_and_appeal, indexes)
    with timed("the list of appeals"):
        assert len(Client().must(page("appeals"))["claims"]) == min(100, len(indexes) * 200)
    with timed(f"{len(indexes) * 200:,} decisions on appeals"):
        in_parallel(grant_appeals, indexes)
    assert Client().must(page("appeals")) == {"claims": []}


def main(full_roofs, folder):
    with Server(NAMES, folder) as server:
        fill(full_roofs)
        with timed("the pending list"):
            pending = Client().must(page("pending"))
        assert len(pending["claims"]) == 100
        with timed(f"{full_roofs * 2:,} corrections"):
            in_parallel(correct_and_put_back, range(full_roofs))
        print_memory(server)

        server.kill()
        with timed("a restart"):
            server.start()
        assert Client().must(page("pending")) == pending
        assert Client().send(register("user-10", "late", "user-10")) == LIMIT
        with timed("a decision"):
            assert Client().must(decide(serial_of(0), 100, True))["payout"] == 1_000_000_000
        print_memory(server)

        hear_appeals(range(1, min(full_roofs, 101)))
        print_memory(server)


if __name__ == "__main__":
    with tempfile.TemporaryDirectory() as folder:
        main(int(sys.argv[1]) if len(sys.argv) > 1 else 1_000, folder)
