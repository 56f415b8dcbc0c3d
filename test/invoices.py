#!/usr/bin/env python3
"""Asks the built server for a month's invoices, and for large ones, while another client is priced.

The test runner sets PROGRAM and PORT. RECORDS makes the large family larger.
"""
import json
import os
import socket
import statistics
import subprocess
import time
from concurrent.futures import ThreadPoolExecutor

PORT = int(os.environ["PORT"])
FAMILIES = 100_000
RECORDS = int(os.environ.get("RECORDS", 100_000))
OTHER, LARGE, FRESH = FAMILIES, FAMILIES + 1, FAMILIES + 2
MAX_SLOWDOWN = 5

# Every call is of one second, and costs 0.0070 if it's priced.
PLAN = {
    "time_zone": "UTC",
    "peak": {"days": [], "from": "08:00", "until": "18:00"},
    "destinations": [{"prefix": "4", "name": "Europe", "peak_rate": 0.42, "off_peak_rate": 0.42,
                      "increments": {"first": 1, "next": 1}}],
    "families": [{"name": f"f{family}", "included_minutes": 0, "lines": [str(family)]}
                 for family in range(FRESH + 1)],
}


def record(family, number, month="2027-01", dialed="44"):
    return {"family": f"f{family}", "number": number, "line": str(family), "dialed": dialed,
            "start": f"{month}-09T20:00:00Z", "seconds": 1}


def request(family, month, ask="invoice"):
    return {"ask": ask, "family": f"f{family}", "month": month}


def encode(lines):
    return "".join(json.dumps(line) + "\n" for line in lines).encode()


class Client:
    def __init__(self):
        self.socket = socket.create_connection(("127.0.0.1", PORT), timeout=120)
        self.replies = self.socket.makefile()

    def exchange(self, lines):
        """Sends each 100,000 lines before it reads any of their replies."""
        heard = []
        for at in range(0, len(lines), 100_000):
            part = lines[at:at + 100_000]
            self.socket.sendall(encode(part))
            heard += [self.replies.readline() for _ in part]
        return [json.loads(reply) for reply in heard]


def start_server():
    server = subprocess.Popen(
        [os.environ["PROGRAM"], "--listen", f"127.0.0.1:{PORT}", "--plan", "plan.json"],
        stdout=subprocess.PIPE, text=True)
    assert server.stdout.readline().startswith("listening")
    return server


def month_run(month, ask):
    """Asks for every family's month at once, while another client sends records one at a time.

    A draft of the other client's family, before each thousand requests, shows how far it had got.
    """
    lines = []
    for family in range(FAMILIES):
        if family % 1_000 == 0:
            lines.append(request(OTHER, month, "draft"))
        lines.append(request(family, month, ask))

    other, began = Client(), time.time()
    number = other.exchange([request(OTHER, month, "draft")])[0]["next_number"]
    with ThreadPoolExecutor(1) as pool:
        run = pool.submit(Client().exchange, lines)
        while not run.done():
            assert other.exchange([record(OTHER, number)])[0]["status"] == "priced"
            number += 1

    replies = run.result()
    assert [reply["family"] for reply in replies] == [line["family"] for line in lines]
    turns = {reply["next_number"] for reply in replies if reply["family"] == f"f{OTHER}"}
    print(f"{ask} run for {month}: {time.time() - began:.1f} s, overtaken in {len(turns)} of 100 parts")
    assert len(turns) >= 5
    return [reply for reply in replies if reply["family"] != f"f{OTHER}"]


def check_large_invoice():
    """Every other call is unrated, which makes the most ranges."""
    client = Client()
    client.exchange([record(LARGE, number, dialed="49"[1 - number % 2]) for number in range(1, RECORDS + 1)])
    began = time.time()
    [invoice] = client.exchange([request(LARGE, "2027-01")])
    print(f"an invoice for {RECORDS} records: {time.time() - began:.1f} s")
    assert invoice["priced"] == [[number, number] for number in range(1, RECORDS + 1, 2)]
    assert invoice["unrated"] == [[number, number] for number in range(2, RECORDS + 1, 2)]
    return invoice


def check_history():
    """A family with many invoices and invoiced records takes turns with one that has none."""
    client = Client()
    client.exchange([request(LARGE, f"{year}-{month:02}") for year in range(1000, 2000) for month in range(1, 13)])
    times = {LARGE: [], FRESH: []}
    for year in range(2028, 2129):
        for family, taken in times.items():
            began = time.perf_counter()
            client.exchange([request(family, f"{year}-01", "draft")] * 50 + [request(family, f"{year}-01")])
            taken.append(time.perf_counter() - began)

    slowdown = statistics.median(times[LARGE]) / statistics.median(times[FRESH])
    print(f"after a long history, a request takes {slowdown:.1f} times as long")
    assert slowdown < MAX_SLOWDOWN


def money(invoice):
    return invoice["priced"], invoice["brought_forward"], invoice["due"], invoice["carried_forward"]


def main():
    with open("plan.json", "w") as file:
        json.dump(PLAN, file)

    server = start_server()
    try:
        Client().exchange([record(family, number, f"2027-0{number}")
                           for number in (1, 2) for family in range(FAMILIES)])
        drafts = month_run("2027-01", "draft")
        january = month_run("2027-01", "invoice")
        assert january == [{**draft, "status": "invoice"} for draft in drafts]
        assert all(money(invoice) == ([[1, 1]], 0, 0, 0.007) for invoice in january)
        large = check_large_invoice()
        check_history()

        server.kill()
        server.wait()
        server = start_server()
        assert month_run("2027-01", "invoice") == january
        assert all(money(invoice) == ([[2, 2]], 0.007, 0.01, 0.004) for invoice in month_run("2027-02", "invoice"))
        assert Client().exchange([request(LARGE, "2027-01")]) == [large]
    finally:
        server.kill()


main()
