#!/usr/bin/env python3
"""Sends waiting records again, millions of times, and then ends their wait. It takes about a minute."""
import sys
from pathlib import Path

sys.path.append(str(Path(__file__).resolve().parent.parent / "test"))
from harness import SHUTDOWN, Client, Server, plan_with

NUMBERS = range(2, 10_002)
SMITHS = [("smith", number) for number in NUMBERS]


def resend(server, ids, times):
    client = Client(server)
    client.send_waiting(ids, times)
    return client


with Server() as server:
    client = resend(server, SMITHS, 700)
    server.process.terminate()
    client.expect_list(SMITHS)
    assert client.hear() == SHUTDOWN

with Server() as server:
    client = resend(server, SMITHS, 700)
    client.stop_sending()
    client.expect_list(SMITHS)
    assert client.hear() is None

with Server() as server:
    client = resend(server, SMITHS, 1_000)
    Client(server).send_in_background(server.calls([("smith", 1)]))
    client.expect_answers(SMITHS, 1_000)
    client.stop_sending()
    assert client.hear() is None
    invoice = server.ask("invoice", "smith")
    assert (invoice["priced"], invoice["charge"]) == ([[1, 10_001]], "999.9000")

families = [f"{family:064}" for family in range(100)]
with Server(plan_with(families, included_minutes=5, rollover_from="2027-01")) as server:
    ids = [(family, number) for family in families for number in NUMBERS]
    client = resend(server, ids, 5)
    server.process.terminate()
    client.expect_list(ids)
    assert client.hear() == SHUTDOWN
