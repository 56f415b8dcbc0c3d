#!/usr/bin/env python3
"""Checks that a backlog of waiting records doesn't slow other records down.

Two servers take turns at the same work, one with a backlog and one without, so that the machine's
speed and its other load affect both alike. The test runner sets PROGRAM and PORT.
"""
import contextlib
import json
import os
import socket
import statistics
import subprocess
import tempfile
import time

PORT = int(os.environ["PORT"])
BACKLOG = 100_000
ROUNDS = 101
MAX_SLOWDOWN = 5

# The backlog is in the first families, and each round has some of the rest to itself.
PLAN = {
    "time_zone": "UTC",
    "peak": {"days": [], "from": "08:00", "until": "18:00"},
    "destinations": [{"prefix": "4", "name": "Europe", "peak_rate": 1, "off_peak_rate": 1,
                      "increments": {"first": 60, "next": 60}}],
    "families": [{"name": f"f{family}", "included_minutes": 0, "lines": [str(family)]}
                 for family in range(BACKLOG + 3 * ROUNDS)],
}


class Client:
    def __init__(self, port):
        self.socket = socket.create_connection(("127.0.0.1", port), timeout=120)
        self.replies = self.socket.makefile()

    def send(self, ids, status):
        self.socket.sendall("".join(
            json.dumps({"family": f"f{family}", "number": number, "line": str(family), "dialed": "44",
                        "start": "2027-01-09T20:00:00Z", "seconds": 60}) + "\n"
            for family, number in ids).encode())
        self.hear(ids, status)

    def hear(self, ids, status):
        replies = [json.loads(self.replies.readline()) for _ in ids]
        heard = sorted((reply["status"], reply["family"], reply["number"]) for reply in replies)
        assert heard == sorted((status, f"f{family}", number) for family, number in ids)


@contextlib.contextmanager
def server(port):
    with tempfile.TemporaryDirectory(dir=".") as data, subprocess.Popen(
            [os.environ["PROGRAM"], "--listen", f"127.0.0.1:{port}", "--plan", "plan.json", "--data", data],
            stdout=subprocess.PIPE, text=True) as process:
        try:
            assert process.stdout.readline().startswith("listening")
            yield
        finally:
            process.kill()


# In each job, `holder` has sent some of the backlog, and `other` has sent none of it.
def overtake(holder, _other, turn):
    holder.send([(BACKLOG + turn, 1)], "priced")


def overtake_from_other_client(_holder, other, turn):
    other.send([(BACKLOG + ROUNDS + turn, 1)], "priced")


def repeat(holder, _other, turn):
    holder.send([(BACKLOG + ROUNDS + turn, 1)], "priced")


def wait_for_other_client(holder, other, turn):
    family = BACKLOG + 2 * ROUNDS + turn
    holder.send([(family, 2)], "waiting")
    other.send([(family, 1)], "priced")
    holder.hear([(family, 2)], "priced")


JOBS = [overtake, overtake_from_other_client, repeat, wait_for_other_client]


def check(families, clients):
    """Spreads the backlog over this many families and clients, and then times each job."""
    backlog = [(index % families, 2 + index // families) for index in range(BACKLOG)]
    with server(PORT), server(PORT + 1):
        holders = [Client(PORT) for _ in range(clients)]
        for index, holder in enumerate(holders):
            holder.send(backlog[index::clients], "waiting")

        sides = [(holders[0], Client(PORT)), (Client(PORT + 1), Client(PORT + 1))]
        for job in JOBS:
            times = [[], []]
            for turn in range(ROUNDS):
                for side, taken in zip(sides, times):
                    began = time.perf_counter()
                    job(*side, turn)
                    taken.append(time.perf_counter() - began)

            slowdown = statistics.median(times[0]) / statistics.median(times[1])
            print(f"{families} families, {clients} clients: {job.__name__} takes {slowdown:.1f} times as long")
            assert slowdown < MAX_SLOWDOWN

        # The holders read nothing until every gap is filled, so their connections fall far behind.
        Client(PORT).send([(family, 1) for family in range(families)], "priced")
        for index, holder in enumerate(holders):
            holder.hear(backlog[index::clients], "priced")


with open("plan.json", "w") as file:
    json.dump(PLAN, file)
for families in (10, BACKLOG):
    for clients in (500, 20, 1):
        check(families, clients)
