#!/usr/bin/env python3
"""Loads the built server with shuffled records from many clients, and with its largest inputs.

FAMILIES and RECORDS (for each family) make the load larger.
"""
import contextlib
import os
import random
import time
from collections import namedtuple
from concurrent.futures import ThreadPoolExecutor

from harness import Client, Refused, Server, plan_with

FAMILIES = int(os.environ.get("FAMILIES", 1000))
RECORDS = int(os.environ.get("RECORDS", 30))
CLIENTS = int(os.environ.get("CLIENTS", 50))
ALLOWANCE = 30 * 60
WEEK = 7 * 24 * 60 * 60
PLAIN = [f"plain{family}" for family in range(FAMILIES)]
ROLLING = [f"rolling{family}" for family in range(FAMILIES)]  # Their minutes roll over.

# Every rate is a whole unit a second, to keep the sums plain. Peak hours on each day make the most items.
UK = {"prefix": "44", "name": "UK", "peak_rate": 120, "off_peak_rate": 60,
      "increments": {"first": 1, "next": 1}, "is_included": True}
PRICES = {"peak": {"days": "mon tue wed thu fri sat sun".split(), "from": "08:00", "until": "18:00"},
          "destinations": [UK]}
PLAN = plan_with(PLAIN + ROLLING + ["largest"], included_minutes=ALLOWANCE // 60) | PRICES
for family in PLAN["families"]:
    if family["name"] in ROLLING:
        family["rollover_from"] = "2027-01"

Call = namedtuple("Call", "family number seconds month year", defaults=[1, 2027])


def answers_to(server, calls, dialed="4420"):
    """Sends all the calls before it reads anything, and returns their answers by id."""
    with Client(server) as client:
        client.send(b"".join(
            server.call(call.family, call.number, call.seconds, dialed, f"{call.year}-{call.month:02}-09T20:00:00Z")
            for call in calls))
        answers = {}
        while len(answers) < len(calls):
            reply = client.hear()
            if reply["status"] != "waiting":
                assert reply["status"] == "priced", reply
                answers[reply["family"], reply["number"]] = reply
        return answers


def answers_to_shuffled(server, calls, rng):
    shuffled = rng.sample(calls, len(calls))
    began, answers = time.time(), {}
    with ThreadPoolExecutor(CLIENTS) as pool:
        for part in pool.map(lambda client: answers_to(server, shuffled[client::CLIENTS]), range(CLIENTS)):
            answers.update(part)
    print(f"{len(calls)} records from {CLIENTS} clients: {time.time() - began:.1f} s")
    return answers


def check_in_sequence(calls, answers):
    left = {}
    for call in calls:
        allowance = left.get(call.family, ALLOWANCE)
        included = min(allowance, call.seconds)
        left[call.family] = allowance - included
        assert answers[call.family, call.number]["charge"] == f"{call.seconds - included}.0000"


def check_rollover(server, rng):
    """Each family's calls are in four months, in no order, and need about all of their minutes."""
    calls = [Call(family, number, rng.randrange(8 * ALLOWANCE // RECORDS), rng.randint(1, 4))
             for family in ROLLING for number in range(1, RECORDS + 1)]
    answers, left = answers_to_shuffled(server, calls, rng), {}
    for call in calls:
        months = left.setdefault(call.family, [0] + [ALLOWANCE] * 4)
        unpaid = call.seconds
        for payer in (call.month - 1, call.month):
            paid = min(months[payer], unpaid)
            months[payer] -= paid
            unpaid -= paid
        answer = answers[call.family, call.number]
        assert answer["charge"] == f"{unpaid}.0000"
        assert answer["allowance_left"] == months[call.month - 1] + months[call.month]


def check_largest(server):
    """One record lets a full quota of the longest calls go."""
    began = time.time()
    answers = answers_to(server, [Call("largest", number, WEEK) for number in range(10_001, 0, -1)])
    assert list(answers) == [("largest", number) for number in range(1, 10_002)]
    assert all(sum(item["seconds"] for item in each["items"]) == WEEK for each in answers.values())
    print(f"10,000 week-long calls behind one gap: {time.time() - began:.1f} s")


def check_longest_texts():
    """The same, with every text on a bill as long as the server lets it be.

    The calls are half a year apart and each uses two months' minutes, which saves the most rows.
    """
    family, digits = "f" * 64, "4" * 32
    plan = plan_with([family], included_minutes=1, lines=[digits], rollover_from="1970-01") | PRICES
    calls = [Call(family, number, WEEK, 1 + number % 2 * 6, 2000 + number // 2) for number in range(10_001, 0, -1)]
    for name_size in (1 << power for power in range(14, 0, -1)):
        destination = {**UK, "prefix": digits, "name": "x" * name_size}
        with contextlib.suppress(Refused), Server(plan | {"destinations": [destination]}) as server:
            assert all(each["included_seconds"] == 120 for each in answers_to(server, calls, digits).values())
            return
    raise AssertionError("the server refused every plan")


rng = random.Random(1)
calls = [Call(family, number, rng.randrange(200)) for family in PLAIN for number in range(1, RECORDS + 1)]
with Server(PLAN) as server:
    answers = answers_to_shuffled(server, calls, rng)
    check_in_sequence(calls, answers)
    check_rollover(server, rng)
    check_largest(server)

    server.restart()
    assert answers_to_shuffled(server, calls, rng) == answers

    server.process.terminate()
    assert server.process.wait(30) == 0

check_longest_texts()
