#!/usr/bin/env python3
"""Checks that the server's work depends on the records, and not on how they're spread over clients.

It compares the server's processor time, which the machine's other load affects less than the clock.
Even so, on a shared machine the same work can take twice as long from one run to the next, so a
pair of runs that's over the limit is measured again.
"""
import random
import resource

from harness import Server, plan_with

RECORDS = 100_000
MAX_SLOWDOWN = 4
TRIES = 3


def work_for(families, ids, connections):
    before = resource.getrusage(resource.RUSAGE_CHILDREN)
    with Server(plan_with(families, included_minutes=5, rollover_from="2027-01")) as server:
        server.feed(ids, connections)
    return resource.getrusage(resource.RUSAGE_CHILDREN).ru_utime - before.ru_utime


for family_count, order in [(500, "shuffled"), (500, "in order"), (20, "shuffled"), (5_000, "backwards")]:
    families = [f"f{family}" for family in range(family_count)]
    ids = [(family, number + 1) for number in range(RECORDS // family_count) for family in families]
    if order == "shuffled":
        random.Random(1).shuffle(ids)
    if order == "backwards":
        ids.reverse()

    alone = work_for(families, ids, 1)
    for connections in (200, 1_000):
        for _ in range(TRIES):
            slowdown = work_for(families, ids, connections) / alone
            print(f"{family_count} families, {order}: {connections} clients take {slowdown:.1f} times the work of one")
            if slowdown < MAX_SLOWDOWN:
                break
            alone = work_for(families, ids, 1)
        assert slowdown < MAX_SLOWDOWN
