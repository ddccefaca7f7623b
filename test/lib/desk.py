"""Starts and calls the built server, for the scripts in test/ and slow/."""
import http.client
import json
import os
import subprocess
import threading
import time
from concurrent.futures import ThreadPoolExecutor

PORT = int(os.environ["PORT"])
LIMIT = (409, {"error": "limit"})


def token(name):
    return f"token-of-{name}-for-tests"


def start(names, folder):
    """Returns the server's process, once it's listening."""
    settings = {
        "PORT": str(PORT),
        "DATA": os.path.join(folder, "data"),
        "TOKENS": ",".join(f"{name}:{token(name)}" for name in names),
    }
    with open(os.path.join(folder, "server.log"), "ab") as log:
        server = subprocess.Popen([os.environ["PROGRAM"]], env=settings, stdout=log, stderr=log)
    deadline = time.monotonic() + 300
    while server.poll() is None and time.monotonic() < deadline:
        try:
            Client().call("desk", "GET", "/pending")
            return server
        except ConnectionError:
            time.sleep(0.05)
    server.kill()
    raise RuntimeError("the server didn't start")


class Client:
    """One connection. A body is sent as JSON if it's a dict, and otherwise as it is."""

    def __init__(self):
        self.connection = http.client.HTTPConnection("127.0.0.1", PORT, timeout=60)

    def call(self, caller, method, path, body=None):
        if isinstance(body, dict):
            body = json.dumps(body).encode()
        self.connection.request(method, path, body, {"authorization": f"Bearer {token(caller)}"})
        reply = self.connection.getresponse()
        return reply.status, json.loads(reply.read())

    def must(self, caller, method, path, body=None):
        status, reply = self.call(caller, method, path, body)
        assert status in (200, 201), (method, path, status, reply)
        return reply


def roof(serial, owner, price=1_000_000_000):
    return {"serial": serial, "owner": owner, "price": price, "installed": "2020-02-29"}


def send_all(calls):
    """Makes calls that have to succeed, over several connections. Each is `Client.must`'s arguments."""
    def send(share):
        client = Client()
        for call in share:
            client.must(*call)

    with ThreadPoolExecutor(8) as pool:
        list(pool.map(send, [calls[i::8] for i in range(8)]))


def race_for_last_place(calls):
    """Makes the calls at once, and returns the index of the one that wins. The rest must get `limit`."""
    all_connected = threading.Barrier(len(calls))

    def race(call):
        client = Client()
        client.connection.connect()
        all_connected.wait(60)
        return client.call(*call)

    with ThreadPoolExecutor(len(calls)) as pool:
        replies = list(pool.map(race, calls))
    winners = [i for i, reply in enumerate(replies) if reply != LIMIT]
    assert len(winners) == 1 and replies[winners[0]][0] in (200, 201), replies
    return winners[0]
