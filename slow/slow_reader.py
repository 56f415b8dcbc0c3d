#!/usr/bin/env python3
"""Has clients read long runs of replies slowly, while another sends a large feed. It takes 6 minutes."""
import sys
import time
from concurrent.futures import ThreadPoolExecutor
from pathlib import Path

sys.path.append(str(Path(__file__).resolve().parent.parent / "test"))
from harness import Client, Server, plan_with

FAMILIES = [f"f{family}" for family in range(2_000)]
OWED, FED = FAMILIES[:1_000], FAMILIES[1_000:]
LISTED = [f"listed{family}" for family in range(10)]
PLAN = plan_with(FAMILIES + LISTED, included_minutes=5, rollover_from="2027-01")
LINES_A_SECOND = 300


def hear_slowly(client, count):
    began = time.monotonic()
    for done in range(count):
        time.sleep(max(began + done / LINES_A_SECOND - time.monotonic(), 0))
        yield client.hear()


def check_answers(client):
    turns = dict.fromkeys(OWED, 2)
    for reply in hear_slowly(client, 100_000):
        assert reply["status"] == "priced", f"after {sum(turns.values()) - 2_000} answers: {reply}"
        assert reply["number"] == turns[reply["family"]]
        assert reply["charge"] == ("0.0000" if reply["number"] <= 5 else "0.1000")
        turns[reply["family"]] += 1


def check_list(client, ids):
    client.stop_sending()
    assert list(hear_slowly(client, len(ids))) == [
        {"status": "still_waiting", "family": family, "number": number, "missing": 1}
        for family, number in sorted(ids)]
    assert client.hear() is None


listed = [(family, number) for family in LISTED for number in range(2, 10_002)]
with Server(PLAN) as server, ThreadPoolExecutor() as pool:
    reader, lister, feeder = Client(server), Client(server), Client(server)
    reader.send_waiting([(family, number) for number in range(2, 102) for family in OWED])
    lister.send_waiting(listed)

    feeder.send_in_background(server.calls(
        [(family, 1) for family in OWED] + [(family, number) for number in range(1, 801) for family in FED]))
    others = [pool.submit(feeder.expect, "priced", 801_000), pool.submit(check_list, lister, listed)]
    try:
        check_answers(reader)
    except AssertionError:
        server.process.kill()  # So that the others don't keep us waiting.
        raise

    for other in others:
        other.result()
    reader.stop_sending()
    assert reader.hear() is None
