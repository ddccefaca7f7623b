"""Runs the built server and sends it the calls of calls.py, for the scripts in test/ and slow/."""
import http.client
import json
import os
import subprocess
import threading
import time
from concurrent.futures import ThreadPoolExecutor

from calls import page

PORT = int(os.environ["PORT"])
DECIDED = (409, {"error": "decided"})
LIMIT = (409, {"error": "limit"})


def token(name):
    return f"token-of-{name}-for-tests"


class Server:
    """Runs the built server, with these people in TOKENS, and kills it when the `with` block ends."""

    def __init__(self, names, folder="."):
        self.log_path = os.path.join(folder, "server.log")
        self.settings = {
            "PORT": str(PORT),
            "DATA": os.path.join(folder, "data"),
            "TOKENS": ",".join(f"{name}:{token(name)}" for name in names),
        }

    def __enter__(self):
        self.start()
        return self

    def __exit__(self, *_):
        self.kill()

    def start(self):
        """Returns once it's listening."""
        with open(self.log_path, "ab") as log:
            self.process = subprocess.Popen([os.environ["PROGRAM"]], env=self.settings, stdout=log, stderr=log)
        deadline = time.monotonic() + 300
        while self.process.poll() is None and time.monotonic() < deadline:
            try:
                Client().send(page("pending"))
                return
            except ConnectionError:
                time.sleep(0.05)
        self.kill()
        raise RuntimeError("the server didn't start")

    def kill(self):
        self.process.kill()
        self.process.wait()


class Client:
    """One connection."""

    def __init__(self):
        self.connection = http.client.HTTPConnection("127.0.0.1", PORT, timeout=60)

    def send(self, call):
        """Returns the reply's status and its JSON."""
        body = json.dumps(call.body).encode() if isinstance(call.body, dict) else call.body
        self.connection.request(call.method, call.path, body, {"authorization": f"Bearer {token(call.caller)}"})
        reply = self.connection.getresponse()
        return reply.status, json.loads(reply.read())

    def must(self, call):
        """Returns the JSON of a reply that has to be a success."""
        status, reply = self.send(call)
        assert status in (200, 201), (call.method, call.path, status, reply)
        return reply


def send_all(calls):
    """Makes calls that have to succeed, over several connections."""
    def send(share):
        client = Client()
        for call in share:
            client.must(call)

    with ThreadPoolExecutor(8) as pool:
        list(pool.map(send, [calls[i::8] for i in range(8)]))


def race_for_last_place(calls):
    """Makes the calls at once, and returns the index of the one that wins. The rest must get `limit`."""
    all_connected = threading.Barrier(len(calls))

    def race(call):
        client = Client()
        client.connection.connect()
        all_connected.wait(60)
        return client.send(call)

    with ThreadPoolExecutor(len(calls)) as pool:
        replies = list(pool.map(race, calls))
    winners = [i for i, reply in enumerate(replies) if reply != LIMIT]
    assert len(winners) == 1 and replies[winners[0]][0] in (200, 201), replies
    return winners[0]
