#!/usr/bin/env python3
"""Has a client stop reading, which holds up nobody else, and is dropped. It takes two minutes."""
import contextlib
import sys
import time
from pathlib import Path

sys.path.append(str(Path(__file__).resolve().parent.parent / "test"))
from harness import Client, Server, request


def check_filler_that_never_reads(server):
    """The client that fills a gap is stuck on a draft of some megabytes."""
    Client(server).exchange([server.call("smith", number, dialed="447700900123" if number % 2 else "999")
                             for number in range(1, 500_001)])
    waiter, filler = Client(server, timeout=10), Client(server)
    waiter.send_waiting([("jones", 2)])
    filler.send(server.call("jones", 1) + request("draft", "smith"))
    answer = waiter.hear()
    assert (answer["family"], answer["number"], answer["charge"]) == ("jones", 2, "0.1000")


def check_dropped(server):
    line, heard = server.call("jones", 1), []
    with Client(server) as deaf:
        deaf.send(line * 100_000)
        time.sleep(80)
        with contextlib.suppress(ConnectionResetError):
            for reply in deaf.replies:
                heard.append(reply)

    assert 0 < len(heard) < 100_000 and not any(b"closing" in reply for reply in heard), len(heard)
    assert Client(server).exchange([line])[0]["charge"] == "0.1000"


for check in (check_filler_that_never_reads, check_dropped):
    with Server() as server:
        check(server)
