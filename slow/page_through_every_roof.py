#!/usr/bin/env python3
"""Pages through a claim on each of 100,000 roofs, and then an appeal. No page may take a second.

    PROGRAM=tmp/main PORT=8080 slow/page_through_every_roof.py
"""
import os
import sys
import tempfile
import time

sys.path.insert(0, os.path.join(os.path.dirname(os.path.abspath(__file__)), "..", "test", "lib"))
from calls import appeal, certify, decide, file_claim, page, register
from desk import Client, Server, send_all

# Each holder registers and owns 10,000 roofs.
HOLDERS = [f"user-{i}" for i in range(10)]
ROOFS = [(f"{index:040}", HOLDERS[index // 10_000]) for index in range(100_000)]


def page_through(queue):
    client, last, serials, slowest = Client(), None, [], 0
    while True:
        began = time.monotonic()
        claims = client.must(page(queue, after=last))["claims"]
        slowest = max(slowest, time.monotonic() - began)
        assert len(claims) == min(100, len(ROOFS) - len(serials)), last
        if not claims:
            break
        serials += [claim["serial"] for claim in claims]
        last = claims[-1]

    print(f"the slowest page of /{queue}: {slowest:.3f} s", flush=True)
    assert slowest < 1
    assert sorted(serials) == [serial for serial, _ in ROOFS]


def main(folder):
    with Server(["desk"] + HOLDERS, folder):
        send_all([certify(name) for name in HOLDERS])
        send_all([register(holder, serial, holder) for serial, holder in ROOFS])
        send_all([file_claim(holder, serial, 1_000) for serial, holder in ROOFS])
        page_through("pending")

        send_all([decide(serial, 1, False) for serial, _ in reversed(ROOFS)])
        send_all([appeal(holder, serial, 1) for serial, holder in reversed(ROOFS)])
        page_through("appeals")


if __name__ == "__main__":
    with tempfile.TemporaryDirectory() as folder:
        main(folder)
