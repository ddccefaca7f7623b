#!/usr/bin/env python3
"""Sends the built server its largest bodies, and asks for its largest replies."""
import json
import os
import sys

sys.path.insert(0, os.path.join(os.path.dirname(os.path.abspath(__file__)), "lib"))
from calls import (
    appeal, certify, correct, decide, decide_appeal, file_claim, page, register, show_claim, show_roof, transfer,
)
from desk import LIMIT, Client, Server

MAX_BODY = 16_384
SERIAL = "S" * 40
TOO_LARGE = (413, {"error": "too_large"})


def padded(fields):
    """Fills the body to its limit with an unknown field, nested as deeply as will fit."""
    start = json.dumps(fields)[:-1] + ', "unknown": '
    depth = (MAX_BODY - len(start) - 1) // 2
    return (start + "[" * depth + "]" * depth + "}").ljust(MAX_BODY).encode()


def spaced(fields):
    """Fills the body to its limit with spaces, since a claim's decision takes no unknown field."""
    return json.dumps(fields).ljust(MAX_BODY).encode()


def claim_most(owner, **optional):
    return file_claim(owner, SERIAL, 1_000_000_000, "2020-02-29", **optional)


def send_with(call, body):
    return Client().send(call._replace(body=body))


def send_largest(call, fill=padded):
    """A GET has no body of its own, so it's given a claim's."""
    body = fill(call.body or claim_most("bob").body)
    assert send_with(call, body + b" ") == TOO_LARGE
    assert send_with(call, iter([body, b" "])) == TOO_LARGE  # in chunks
    return Client().must(call._replace(body=body))


with Server(["desk", "ann", "bob", "cat"]):
    send_largest(certify("ann"))
    send_largest(register("ann", SERIAL, "bob"))

    references = [f"{i:040}" for i in range(100)]
    filed = [send_largest(claim_most("bob", reference=reference)) for reference in references]
    send_largest(transfer("bob", SERIAL, "cat"))
    filed += [send_largest(claim_most("cat", reference=reference)) for reference in references]
    assert Client().send(claim_most("cat")) == LIMIT
    assert send_largest(page("pending")) == {"claims": filed[:100]}
    assert send_largest(page("pending", after=filed[99])) == {"claims": filed[100:]}
    assert send_largest(show_roof("ann", SERIAL))["claims"] == filed

    rerated = [claim | {"percent": 95, "covered": 950_000_000} for claim in filed]
    assert send_largest(correct(SERIAL, "2019-02-28"))["claims"] == rerated
    assert send_largest(correct(SERIAL, "2020-02-29"))["claims"] == filed

    approval = decide(SERIAL, 200, True)
    assert send_with(approval, padded(approval.body)) == (400, {"error": "malformed"})
    approved = send_largest(approval, spaced)
    assert approved["payout"] == 1_000_000_000

    # JSON writes each quote as two bytes, so this makes the longest replies.
    text = '"' * 300
    appealed = []
    for number, claim in enumerate(filed[:199], 1):
        send_largest(decide(SERIAL, number, True, allowed=999_999_999, reason=text), spaced)
        appealed.append(send_largest(appeal(claim["claimant"], SERIAL, number, text)))
    assert send_largest(page("appeals")) == {"claims": appealed[:100]}
    assert send_largest(page("appeals", after=appealed[98])) == {"claims": appealed[99:]}

    ruled = [send_largest(decide_appeal(SERIAL, number, 1_000_000_000, text)) for number in range(1, 200)]
    assert send_largest(show_claim("bob", SERIAL, 100)) == ruled[99]
    assert send_largest(show_roof("ann", SERIAL))["claims"] == ruled + [approved]
    assert send_largest(correct(SERIAL, "2019-03-01"))["claims"] == ruled + [approved]

    assert send_with(claim_most("cat"), b" " * 1_000_000) == TOO_LARGE
    assert send_with(claim_most("eve"), b" " * 1_000_000) == (401, {"error": "unauthorized"})
