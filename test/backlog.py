#!/usr/bin/env python3
"""Checks that a backlog of waiting records doesn't slow other records down.

Two servers take turns at the same work, one with a backlog and one without, so that the machine's
speed and its other load affect both alike.
"""
import statistics
import time

from harness import Client, Server, plan_with

BACKLOG = 100_000
ROUNDS = 101
MAX_SLOWDOWN = 5

# The backlog is in the first families, and each round has some of the rest to itself.
FAMILIES = [f"f{family}" for family in range(BACKLOG + 3 * ROUNDS)]
PLAN = plan_with(FAMILIES)


def send(client, ids, status):
    client.send(client.server.calls(ids))
    client.expect_each(ids, status)


# In each job, `holder` has sent some of the backlog, and `other` has sent none of it.
def overtake(holder, _other, turn):
    send(holder, [(FAMILIES[BACKLOG + turn], 1)], "priced")


def overtake_from_other_client(_holder, other, turn):
    send(other, [(FAMILIES[BACKLOG + ROUNDS + turn], 1)], "priced")


def repeat(holder, _other, turn):
    send(holder, [(FAMILIES[BACKLOG + ROUNDS + turn], 1)], "priced")


def wait_for_other_client(holder, other, turn):
    family = FAMILIES[BACKLOG + 2 * ROUNDS + turn]
    send(holder, [(family, 2)], "waiting")
    send(other, [(family, 1)], "priced")
    holder.expect_each([(family, 2)], "priced")


JOBS = [overtake, overtake_from_other_client, repeat, wait_for_other_client]


def check(families, clients):
    """Spreads the backlog over this many families and clients, and then times each job."""
    backlog = [(FAMILIES[index % families], 2 + index // families) for index in range(BACKLOG)]
    with Server(PLAN) as loaded, Server(PLAN, port_offset=1) as empty:
        holders = [Client(loaded) for _ in range(clients)]
        for index, holder in enumerate(holders):
            send(holder, backlog[index::clients], "waiting")

        sides = [(holders[0], Client(loaded)), (Client(empty), Client(empty))]
        for job in JOBS:
            times = [[], []]
            for turn in range(ROUNDS):
                for side, taken in zip(sides, times):
                    began = time.perf_counter()
                    job(*side, turn)
                    taken.append(time.perf_counter() - began)

            slowdown = statistics.median(times[0]) / statistics.median(times[1])
            print(f"{families} families, {clients} clients: {job.__name__} takes {slowdown:.1f} times as long")
            assert slowdown < MAX_SLOWDOWN

        # The holders read nothing until every gap is filled, so their connections fall far behind.
        send(Client(loaded), [(family, 1) for family in FAMILIES[:families]], "priced")
        for index, holder in enumerate(holders):
            holder.expect_each(backlog[index::clients], "priced")


for families in (10, BACKLOG):
    for clients in (500, 20, 1):
        check(families, clients)
