#!/usr/bin/env python3
"""Checks that the server's work depends on the records, and not on how they're spread over clients.

It compares the server's processor time, which the machine's other load affects less than the clock.
"""
import random
import resource

from harness import Server

RECORDS = 100_000
MAX_SLOWDOWN = 4


def work_for(families, ids, connections):
    before = resource.getrusage(resource.RUSAGE_CHILDREN)
    with Server(families) as server:
        server.feed(ids, connections)
    return resource.getrusage(resource.RUSAGE_CHILDREN).ru_utime - before.ru_utime


for family_count, order in [(500, "shuffled"), (500, "in order"), (20, "shuffled"), (5_000, "backwards")]:
    families = [f"f{family}" for family in range(family_count)]
    ids = [(family, number + 1) for number in range(RECORDS // family_count) for family in families]
    if order == "shuffled":
        random.Random(1).shuffle(ids)
    if order == "backwards":
        ids.reverse()

    alone = work_for(families, ids, 1)
    for connections in (200, 1_000):
        slowdown = work_for(families, ids, connections) / alone
        print(f"{family_count} families, {order}: {connections} clients take {slowdown:.1f} times the work of one")
        assert slowdown < MAX_SLOWDOWN
