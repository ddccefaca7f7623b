#!/usr/bin/env python3
"""Sends the built server its largest bodies, and asks for its largest replies."""
import json
import os
import sys

sys.path.insert(0, os.path.join(os.path.dirname(os.path.abspath(__file__)), "lib"))
from desk import Client, Server, roof

MAX_BODY = 16_384
SERIAL = "S" * 40
TOO_LARGE = (413, {"error": "too_large"})


def padded(fields):
    """Fills the body to its limit with an unknown field, nested as deeply as will fit."""
    start = json.dumps(fields)[:-1] + ', "unknown": '
    depth = (MAX_BODY - len(start) - 1) // 2
    return (start + "[" * depth + "]" * depth + "}").ljust(MAX_BODY).encode()


def spaced(fields):
    """Fills the body to its limit with spaces, since a claim's decision takes no unknown field."""
    return json.dumps(fields).ljust(MAX_BODY).encode()


def send_largest(caller, method, path, fields, fill=padded):
    body = fill(fields)
    assert Client().call(caller, method, path, body + b" ") == TOO_LARGE
    assert Client().call(caller, method, path, iter([body, b" "])) == TOO_LARGE  # in chunks
    return Client().must(caller, method, path, body)


with Server(["desk", "ann", "bob", "cat"]):
    send_largest("desk", "PUT", "/installers/ann", {"certified": True})
    send_largest("ann", "POST", "/roofs", roof(SERIAL, "bob"))

    claims = f"/roofs/{SERIAL}/claims"
    dearest = {"date": "2020-02-29", "cost": 1_000_000_000}
    repairs = [dearest | {"reference": f"{i:040}"} for i in range(100)]
    filed = [send_largest("bob", "POST", claims, repair) for repair in repairs]
    send_largest("bob", "POST", f"/roofs/{SERIAL}/transfers", {"to": "cat"})
    filed += [send_largest("cat", "POST", claims, repair) for repair in repairs]
    assert Client().call("cat", "POST", claims, dearest) == (409, {"error": "limit"})
    assert send_largest("desk", "GET", "/pending", dearest) == {"claims": filed[:100]}
    assert send_largest("desk", "GET", f"/pending/after/{SERIAL}/100", dearest) == {"claims": filed[100:]}
    assert send_largest("ann", "GET", f"/roofs/{SERIAL}", dearest)["claims"] == filed

    installed = f"/roofs/{SERIAL}/installed"
    rerated = [claim | {"percent": 95, "covered": 950_000_000} for claim in filed]
    assert send_largest("desk", "PUT", installed, {"installed": "2019-02-28"})["claims"] == rerated
    assert send_largest("desk", "PUT", installed, {"installed": "2020-02-29"})["claims"] == filed

    decision = f"{claims}/200/decision"
    assert Client().call("desk", "POST", decision, padded({"approve": True})) == (400, {"error": "malformed"})
    approved = send_largest("desk", "POST", decision, {"approve": True}, spaced)
    assert approved["payout"] == 1_000_000_000

    # JSON writes each quote as two bytes, so this makes the longest replies.
    text = '"' * 300
    appealed = []
    for number, claim in enumerate(filed[:199], 1):
        path = f"{claims}/{number}"
        send_largest("desk", "POST", f"{path}/decision", {"approve": True, "allowed": 999_999_999, "reason": text}, spaced)
        appealed.append(send_largest(claim["claimant"], "POST", f"{path}/appeal", {"grounds": text}))
    assert send_largest("desk", "GET", "/appeals", dearest) == {"claims": appealed[:100]}
    assert send_largest("desk", "GET", f"/appeals/after/{SERIAL}/99", dearest) == {"claims": appealed[99:]}

    in_full = {"allowed": 1_000_000_000, "reason": text}
    ruled = [send_largest("desk", "POST", f"{claims}/{number}/appeal/decision", in_full) for number in range(1, 200)]
    assert send_largest("bob", "GET", f"{claims}/100", dearest) == ruled[99]
    assert send_largest("ann", "GET", f"/roofs/{SERIAL}", dearest)["claims"] == ruled + [approved]
    assert send_largest("desk", "PUT", installed, {"installed": "2019-03-01"})["claims"] == ruled + [approved]

    assert Client().call("cat", "POST", claims, b" " * 1_000_000) == TOO_LARGE
    assert Client().call("eve", "POST", claims, b" " * 1_000_000) == (401, {"error": "unauthorized"})
