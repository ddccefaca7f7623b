#!/usr/bin/env python3
"""Pages through a claim on each of 100,000 roofs, and then an appeal. No page may take a second.

    PROGRAM=tmp/main PORT=8080 slow/page_through_every_roof.py
"""
import os
import sys
import tempfile
import time

sys.path.insert(0, os.path.join(os.path.dirname(os.path.abspath(__file__)), "..", "test", "lib"))
from desk import Client, Server, roof, send_all

# Each holder registers and owns 10,000 roofs.
HOLDERS = [f"user-{i}" for i in range(10)]
ROOFS = [(f"{index:040}", HOLDERS[index // 10_000]) for index in range(100_000)]


def page_through(first_page):
    client, path, serials, slowest = Client(), first_page, [], 0
    while True:
        began = time.monotonic()
        page = client.must("desk", "GET", path)["claims"]
        slowest = max(slowest, time.monotonic() - began)
        assert len(page) == min(100, len(ROOFS) - len(serials)), path
        if not page:
            break
        serials += [claim["serial"] for claim in page]
        path = f"{first_page}/after/{page[-1]['serial']}/{page[-1]['number']}"

    print(f"the slowest page of {first_page}: {slowest:.3f} s", flush=True)
    assert slowest < 1
    assert sorted(serials) == [serial for serial, _ in ROOFS]


def main(folder):
    with Server(["desk"] + HOLDERS, folder):
        send_all([("desk", "PUT", f"/installers/{name}", {"certified": True}) for name in HOLDERS])
        send_all([(holder, "POST", "/roofs", roof(serial, holder)) for serial, holder in ROOFS])

        repair = {"date": "2020-03-01", "cost": 1_000}
        send_all([(holder, "POST", f"/roofs/{serial}/claims", repair) for serial, holder in ROOFS])
        page_through("/pending")

        claims = [(f"/roofs/{serial}/claims/1", holder) for serial, holder in reversed(ROOFS)]
        send_all([("desk", "POST", f"{path}/decision", {"approve": False}) for path, _ in claims])
        send_all([(holder, "POST", f"{path}/appeal", {"grounds": "Hail"}) for path, holder in claims])
        page_through("/appeals")


if __name__ == "__main__":
    with tempfile.TemporaryDirectory() as folder:
        main(folder)
