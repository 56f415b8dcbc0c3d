#!/usr/bin/env python3
"""Times half a million records over 50 connections and over 1,000. It takes about a minute."""
import random
import sys
from pathlib import Path

sys.path.append(str(Path(__file__).resolve().parent.parent / "test"))
from harness import Server, plan_with

FAMILIES = [f"f{family}" for family in range(2_000)]
PLAN = plan_with(FAMILIES, included_minutes=5, rollover_from="2027-01")
IN_ORDER = [(family, number) for number in range(1, 501) for family in FAMILIES[:1_000]]
SHUFFLED = random.Random(1).sample(IN_ORDER, len(IN_ORDER))


def seconds_for(ids, connections):
    with Server(PLAN) as server:
        seconds = server.feed(ids, connections)
        assert all(server.ask("draft", family)["charge"] == "49.5000" for family in FAMILIES[:1_000])
    return seconds


for name, ids in [("shuffled", SHUFFLED), ("in order", IN_ORDER)]:
    few, many = seconds_for(ids, 50), seconds_for(ids, 1_000)
    print(f"{name}: {few:.1f} s over 50 connections, and {many:.1f} s over 1,000", flush=True)
    assert many <= 2 * few
