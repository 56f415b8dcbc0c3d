#!/usr/bin/env python3
"""Loads the built server with shuffled records from many clients, and with its largest inputs.

The test runner sets PROGRAM and PORT. FAMILIES and RECORDS (for each family) make the load larger.
"""
import json
import os
import random
import socket
import subprocess
import time
from concurrent.futures import ThreadPoolExecutor

PORT = int(os.environ["PORT"])
FAMILIES = int(os.environ.get("FAMILIES", 1000))
RECORDS = int(os.environ.get("RECORDS", 30))
CLIENTS = int(os.environ.get("CLIENTS", 50))
ALLOWANCE = 30 * 60
WEEK = 7 * 24 * 60 * 60
ROLLING = range(FAMILIES + 1, 2 * FAMILIES + 1)  # As many families again, whose minutes roll over.

# Family 0 is for the largest inputs. Every rate is a whole unit a second, to keep the sums plain.
PLAN = {
    "time_zone": "Europe/London",
    "peak": {"days": "mon tue wed thu fri sat sun".split(), "from": "08:00", "until": "18:00"},
    "destinations": [{"prefix": "44", "name": "UK", "peak_rate": 120, "off_peak_rate": 60,
                      "increments": {"first": 1, "next": 1}, "is_included": True}],
    "families": [{"name": f"f{family}", "included_minutes": ALLOWANCE // 60, "lines": [str(family)]}
                 for family in range(FAMILIES + 1)]
                + [{"name": f"f{family}", "included_minutes": ALLOWANCE // 60, "lines": [str(family)],
                    "rollover_from": "2027-01"} for family in ROLLING],
}


def record(family, number, seconds, month=1):
    return {"family": f"f{family}", "number": number, "line": str(family), "dialed": "4420",
            "start": f"2027-{month:02}-09T20:00:00Z", "seconds": seconds}


def start_server():
    """Returns None if the server refuses its plan."""
    server = subprocess.Popen(
        [os.environ["PROGRAM"], "--listen", f"127.0.0.1:{PORT}", "--plan", "plan.json"],
        stdout=subprocess.PIPE, text=True)
    if server.stdout.readline().startswith("listening"):
        return server
    assert server.wait() == 2
    return None


def exchange(records):
    """Sends all the records before it reads anything, and returns their answers by id."""
    with socket.create_connection(("127.0.0.1", PORT), timeout=120) as client:
        client.sendall("".join(json.dumps(each) + "\n" for each in records).encode())
        answers, replies = {}, client.makefile()
        while len(answers) < len(records):
            reply = json.loads(replies.readline())
            if reply["status"] != "waiting":
                assert reply["status"] == "priced", reply
                answers[reply["family"], reply["number"]] = reply
        return answers


def exchange_shuffled(records, rng):
    shuffled = rng.sample(records, len(records))
    began, answers = time.time(), {}
    with ThreadPoolExecutor(CLIENTS) as pool:
        for part in pool.map(exchange, [shuffled[client::CLIENTS] for client in range(CLIENTS)]):
            answers.update(part)
    print(f"{len(records)} records from {CLIENTS} clients: {time.time() - began:.1f} s")
    return answers


def check_in_sequence(records, answers):
    left = {}
    for each in records:
        allowance = left.get(each["family"], ALLOWANCE)
        included = min(allowance, each["seconds"])
        left[each["family"]] = allowance - included
        assert answers[each["family"], each["number"]]["charge"] == each["seconds"] - included


def check_rollover(rng):
    """Each family's calls are in four months, in no order, and need about all of their minutes."""
    records = [record(family, number, rng.randrange(8 * ALLOWANCE // RECORDS), rng.randint(1, 4))
               for family in ROLLING for number in range(1, RECORDS + 1)]
    answers, left = exchange_shuffled(records, rng), {}
    for each in records:
        months = left.setdefault(each["family"], [0] + [ALLOWANCE] * 4)
        month, unpaid = int(each["start"][5:7]), each["seconds"]
        for payer in (month - 1, month):
            paid = min(months[payer], unpaid)
            months[payer] -= paid
            unpaid -= paid
        answer = answers[each["family"], each["number"]]
        assert (answer["charge"], answer["allowance_left"]) == (unpaid, months[month - 1] + months[month])


def check_largest():
    """One record lets a full quota of the longest calls go."""
    began = time.time()
    answers = exchange([record(0, number, WEEK) for number in range(10_001, 0, -1)])
    assert list(answers) == [("f0", number) for number in range(1, 10_002)]
    assert all(sum(item["seconds"] for item in each["items"]) == WEEK for each in answers.values())
    print(f"10,000 week-long calls behind one gap: {time.time() - began:.1f} s")


def check_longest_texts():
    """The same, with every text on a bill as long as the server lets it be.

    The calls are half a year apart and each uses two months' minutes, which saves the most rows.
    """
    family, digits = "f" * 64, "4" * 32
    for name_size in (1 << power for power in range(14, 0, -1)):
        destination = {**PLAN["destinations"][0], "prefix": digits, "name": "x" * name_size}
        with open("plan.json", "w") as file:
            json.dump({**PLAN, "destinations": [destination],
                       "families": [{"name": family, "included_minutes": 1, "lines": [digits],
                                     "rollover_from": "1970-01"}]}, file)
        if server := start_server():
            break

    try:
        answers = exchange([{**record(0, number, WEEK), "family": family, "line": digits, "dialed": digits,
                             "start": f"{2000 + number // 2}-{1 + number % 2 * 6:02}-09T20:00:00Z"}
                            for number in range(10_001, 0, -1)])
        assert all(each["included_seconds"] == 120 for each in answers.values())
    finally:
        server.kill()


def main():
    with open("plan.json", "w") as file:
        json.dump(PLAN, file)
    rng = random.Random(1)
    records = [record(family, number, rng.randrange(200))
               for family in range(1, FAMILIES + 1) for number in range(1, RECORDS + 1)]

    server = start_server()
    try:
        answers = exchange_shuffled(records, rng)
        check_in_sequence(records, answers)
        check_rollover(rng)
        check_largest()

        server.kill()
        server.wait()
        server = start_server()
        assert exchange_shuffled(records, rng) == answers

        server.terminate()
        assert server.wait(30) == 0
    finally:
        server.kill()


main()
check_longest_texts()
