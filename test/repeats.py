#!/usr/bin/env python3
"""Checks that resending waiting records costs a client nothing, however their wait ends.

The server has ample memory for the records, and too little to keep anything for each repeat.
"""
import contextlib
import json
import time
from concurrent.futures import ThreadPoolExecutor

from harness import SHUTDOWN, Client, Server, plan_with

SENDS = 500_000
FAMILIES = [f"{family:064}" for family in range(1_000)]
PLAN = plan_with(FAMILIES, included_minutes=5, rollover_from="2027-01")
ONE_RECORD = [(FAMILIES[0], 2)]
ONE_FAMILY = [(FAMILIES[0], number) for number in range(2, 1_002)]
MANY_FAMILIES = [(family, number) for number in (3, 2) for family in FAMILIES]


def gaps(ids):
    return [(family, 1) for family in {family for family, _ in ids}]


def shut_down(server, client, ids, _times):
    server.process.terminate()
    client.expect_list(ids)
    assert client.hear() == SHUTDOWN


def close_sending_side(_server, client, ids, _times):
    client.stop_sending()
    client.expect_list(ids)
    assert client.hear() is None


def fill_gaps(server, client, ids, times):
    filler = Client(server)
    filler.send_in_background(server.calls(gaps(ids)))
    client.expect_answers(ids, times)
    client.stop_sending()
    assert client.hear() is None


def shut_down_while_answering(server, client, ids, _times):
    """The client reads too slowly for all its repeats to fit in a shutdown, which doesn't wait."""
    client.send_waiting([("smith", 2)])
    filler = Client(server)
    filler.send_in_background(server.calls(gaps(ids)))
    filler.expect("priced", len(gaps(ids)))

    server.process.terminate()
    with ThreadPoolExecutor() as pool:
        exit_code, lines = pool.submit(server.process.wait, 13), {}
        with contextlib.suppress(ConnectionResetError):
            for done, line in enumerate(client.replies):
                if line.endswith(b"\n"):
                    lines[line] = None
                if done % 1_000 == 0:
                    time.sleep(0.05)

    heard = [(reply["status"], reply["family"], reply["number"])
             for reply in map(json.loads, lines) if reply != SHUTDOWN]
    assert sorted(heard, key=lambda reply: reply[1]) == (
        [("priced", *id) for id in sorted(ids)] + [("still_waiting", "smith", 2)]), len(heard)
    assert exit_code.result() == 0


for ending in (shut_down, close_sending_side, fill_gaps, shut_down_while_answering):
    for ids in (ONE_RECORD, ONE_FAMILY, MANY_FAMILIES):
        print(f"{len(ids)} records, and then {ending.__name__}", flush=True)
        with Server(PLAN, STET_MEMORY="48M") as server, Client(server) as client:
            client.send_waiting(ids, SENDS // len(ids))
            ending(server, client, ids, SENDS // len(ids))

print("a new connection for each repeat", flush=True)
with Server(PLAN, STET_MEMORY="48M") as server:
    for _ in range(SENDS // len(MANY_FAMILIES)):
        with Client(server) as client:
            client.send_waiting(MANY_FAMILIES)
    with Client(server) as client:
        client.send_waiting(MANY_FAMILIES)
        fill_gaps(server, client, MANY_FAMILIES, 1)
