#!/usr/bin/env python3
"""Asks the built server for a month's invoices, and for large ones, while another client is priced.

RECORDS makes the large family larger.
"""
import os
import statistics
import time
from concurrent.futures import ThreadPoolExecutor

from harness import Client, Server, plan_with, request

FAMILIES = [f"f{family}" for family in range(100_000)]
RECORDS = int(os.environ.get("RECORDS", 100_000))
MAX_SLOWDOWN = 5


def short_call(server, family, number, month="2027-01", dialed="447"):
    """It's off-peak, and costs 0.0070 if it's priced."""
    return server.call(family, number, 7, dialed, f"{month}-09T20:00:00Z")


def month_run(server, ask, month):
    """Asks for every family's month at once, while another client sends records one at a time.

    A draft of the other client's family, before each thousand requests, shows how far it had got.
    """
    asked = []
    for index, family in enumerate(FAMILIES):
        if index % 1_000 == 0:
            asked.append(("draft", "other"))
        asked.append((ask, family))

    other, began = Client(server), time.time()
    number = server.ask("draft", "other", month)["next_number"]
    with ThreadPoolExecutor(1) as pool:
        run = pool.submit(Client(server).exchange, [request(*each, month) for each in asked])
        while not run.done():
            assert other.exchange([short_call(server, "other", number)])[0]["status"] == "priced"
            number += 1

    replies = run.result()
    assert [reply["family"] for reply in replies] == [family for _, family in asked]
    turns = {reply["next_number"] for reply in replies if reply["family"] == "other"}
    print(f"{ask} run for {month}: {time.time() - began:.1f} s, overtaken in {len(turns)} of 100 parts")
    assert len(turns) >= 5
    return [reply for reply in replies if reply["family"] != "other"]


def check_large_invoice(server):
    """Every other call is unrated, which makes the most ranges."""
    Client(server).exchange([short_call(server, "large", number, dialed="447" if number % 2 else "999")
                             for number in range(1, RECORDS + 1)])
    began = time.time()
    invoice = server.ask("invoice", "large")
    print(f"an invoice for {RECORDS} records: {time.time() - began:.1f} s")
    assert invoice["priced"] == [[number, number] for number in range(1, RECORDS + 1, 2)]
    assert invoice["unrated"] == [[number, number] for number in range(2, RECORDS + 1, 2)]
    return invoice


def check_history(server):
    """A family with many invoices and invoiced records takes turns with one that has none."""
    client = Client(server)
    client.exchange([request("invoice", "large", f"{year}-{month:02}")
                     for year in range(1000, 2000) for month in range(1, 13)])
    times = {"large": [], "fresh": []}
    for year in range(2028, 2129):
        for family, taken in times.items():
            began = time.perf_counter()
            client.exchange([request(ask, family, f"{year}-01") for ask in ["draft"] * 50 + ["invoice"]])
            taken.append(time.perf_counter() - began)

    slowdown = statistics.median(times["large"]) / statistics.median(times["fresh"])
    print(f"after a long history, a request takes {slowdown:.1f} times as long")
    assert slowdown < MAX_SLOWDOWN


def money(invoice):
    return invoice["priced"], invoice["brought_forward"], invoice["due"], invoice["carried_forward"]


with Server(plan_with(FAMILIES + ["other", "large", "fresh"])) as server:
    Client(server).exchange([short_call(server, family, number, f"2027-0{number}")
                             for number in (1, 2) for family in FAMILIES])
    drafts = month_run(server, "draft", "2027-01")
    january = month_run(server, "invoice", "2027-01")
    assert january == [{**draft, "status": "invoice"} for draft in drafts]
    assert all(money(invoice) == ([[1, 1]], "0.0000", "0.0000", "0.0070") for invoice in january)
    large = check_large_invoice(server)
    check_history(server)

    server.restart()
    assert month_run(server, "invoice", "2027-01") == january
    february = month_run(server, "invoice", "2027-02")
    assert all(money(invoice) == ([[2, 2]], "0.0070", "0.0100", "0.0040") for invoice in february)
    assert server.ask("invoice", "large") == large
