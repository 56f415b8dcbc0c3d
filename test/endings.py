#!/usr/bin/env python3
"""Ends connections to the built server in ways that need real sockets.

The test runner sets PROGRAM and PORT.
"""
import json
import os
import socket
import subprocess
import threading
import time

PORT = int(os.environ["PORT"])
PLAN = {
    "time_zone": "UTC",
    "peak": {"days": [], "from": "08:00", "until": "18:00"},
    "destinations": [{"prefix": "4", "name": "Europe", "peak_rate": 1, "off_peak_rate": 1,
                      "increments": {"first": 60, "next": 60}}],
    "families": [{"name": name, "included_minutes": 0, "lines": [str(line)]}
                 for line, name in enumerate("abc")],
}


def call(family, number):
    record = {"family": family, "number": number, "line": str("abc".index(family)), "dialed": "44",
              "start": "2027-01-09T20:00:00Z", "seconds": 60}
    return json.dumps(record).encode() + b"\n"


def connect():
    return socket.create_connection(("127.0.0.1", PORT), timeout=60)


def summary(line):
    reply = json.loads(line)
    return " ".join(str(reply[key]) for key in ("status", "family", "number", "reason") if key in reply)


def send_and_close(data):
    with connect() as client:
        client.sendall(data)
        client.shutdown(socket.SHUT_WR)
        return [summary(line) for line in client.makefile()]


def check_half_close(_server):
    assert send_and_close(call("a", 1)) == ["priced a 1"]
    assert send_and_close(call("a", 3)) == ["waiting a 3", "still_waiting a 3"]
    assert send_and_close(call("a", 1) + call("a", 2)[:-1]) == ["priced a 1", "closing unfinished_line"]


def flood(client):
    """Sends family b's records, apart from its second, and then c's, until the server leaves."""
    try:
        client.sendall(call("b", 1) + call("b", 3))
        for number in range(1, 1_000_000, 100):
            client.sendall(b"".join(call("c", number + i) for i in range(100)))
            time.sleep(0.001)
    except OSError:
        pass


def check_shutdown_under_load(server):
    with connect() as client:
        sender = threading.Thread(target=flood, args=[client], daemon=True)
        sender.start()
        replies = []
        for line in client.makefile():
            replies.append(summary(line))
            if replies[-1] == "priced c 5000":
                server.terminate()
            if replies[-1].startswith("closing"):
                break

    assert replies[-2:] == ["still_waiting b 3", "closing shutdown"], replies[-2:]
    listed = server.stdout.read().splitlines()
    assert listed[0] == "stopped with 2 records waiting", listed
    assert [summary(line) for line in listed[1:]] == ["still_waiting a 3", "still_waiting b 3"]
    assert server.wait(30) == 0


def check_slow_operator(server):
    """The list is longer than a pipe holds, and isn't read at first."""
    send_and_close(b"".join(call("a", number) for number in range(4, 5_004)))
    server.terminate()
    time.sleep(8)
    listed = server.stdout.read().splitlines()
    assert listed[0] == "stopped with 5,002 records waiting" and len(listed) == 5_003, listed[0]
    assert server.wait(30) == 0


def check_client_that_never_reads(server):
    """Its replies back up. That holds up neither another client nor the shutdown's list."""
    with connect() as deaf:
        deaf.sendall(call("b", 5) + call("a", 1) * 100_000)
        assert send_and_close(call("b", 1)) == ["priced b 1"]
        time.sleep(2)
        server.terminate()
        listed = server.stdout.read().splitlines()

    assert listed[0] == "stopped with 5,003 records waiting", listed[:1]
    assert [summary(line) for line in listed[-2:]] == ["still_waiting b 3", "still_waiting b 5"]
    assert server.wait(30) == 0


def check_full_quota(_server):
    """Family a has 5,001 records waiting, and its gap is at 2."""
    replies = send_and_close(b"".join(call("a", number) for number in range(5_004, 10_004)))
    assert [reply for reply in replies if "refused" in reply] == ["refused a 10003 too_many_waiting"]
    assert send_and_close(call("a", 2)) == ["priced a 2"]
    assert send_and_close(call("a", 10_003)) == ["priced a 10003"]


def with_server(*checks):
    server = subprocess.Popen(
        [os.environ["PROGRAM"], "--listen", f"127.0.0.1:{PORT}", "--plan", "plan.json"],
        stdout=subprocess.PIPE, text=True)
    try:
        assert server.stdout.readline().startswith("listening")
        for check in checks:
            check(server)
    finally:
        server.kill()


with open("plan.json", "w") as file:
    json.dump(PLAN, file)
with_server(check_half_close, check_shutdown_under_load)
with_server(check_slow_operator)
with_server(check_client_that_never_reads)
with_server(check_full_quota)
