"""The call to each of the server's routes, for desk.py to send."""
from collections import namedtuple

# A body is sent as JSON if it's a dict, and otherwise as it is.
Call = namedtuple("Call", "caller method path body", defaults=[None])


def certify(name, certified=True):
    return Call("desk", "PUT", f"/installers/{name}", {"certified": certified})


def register(installer, serial, owner, price=1_000_000_000):
    body = {"serial": serial, "owner": owner, "price": price, "installed": "2020-02-29"}
    return Call(installer, "POST", "/roofs", body)


def show_roof(caller, serial):
    return Call(caller, "GET", f"/roofs/{serial}")


def correct(serial, installed):
    return Call("desk", "PUT", f"/roofs/{serial}/installed", {"installed": installed})


def transfer(owner, serial, to):
    return Call(owner, "POST", f"/roofs/{serial}/transfers", {"to": to})


def file_claim(owner, serial, cost, date="2020-03-01", **optional):
    return Call(owner, "POST", f"/roofs/{serial}/claims", {"date": date, "cost": cost, **optional})


def show_claim(caller, serial, number):
    return Call(caller, "GET", f"/roofs/{serial}/claims/{number}")


def decide(serial, number, approve, **optional):
    return Call("desk", "POST", f"/roofs/{serial}/claims/{number}/decision", {"approve": approve, **optional})


def appeal(claimant, serial, number, grounds="It was hail"):
    return Call(claimant, "POST", f"/roofs/{serial}/claims/{number}/appeal", {"grounds": grounds})


def decide_appeal(serial, number, allowed, reason="Looked again"):
    body = {"allowed": allowed, "reason": reason}
    return Call("desk", "POST", f"/roofs/{serial}/claims/{number}/appeal/decision", body)


def page(queue, after=None):
    """`queue` is "pending" or "appeals", and a later page starts `after` a claim from a reply."""
    cursor = f"/after/{after['serial']}/{after['number']}" if after else ""
    return Call("desk", "GET", f"/{queue}{cursor}")
