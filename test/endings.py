#!/usr/bin/env python3
"""Ends connections to the built server in ways that need real sockets.

The checks share their data, so each begins with the records that the earlier ones left.
"""
import contextlib
import json
import threading
import time

from harness import Client, Server, plan_with

TIMEOUT = 60  # A client that waited for another to be dropped would take longer.


def summary(reply):
    return " ".join(str(reply[key]) for key in ("status", "family", "number", "reason") if key in reply)


def send_and_close(server, lines):
    with Client(server, TIMEOUT) as client:
        client.send(lines)
        client.stop_sending()
        return [summary(reply) for reply in client.hear_all()]


def operators_list(server):
    """Returns the count that a stopping server prints, and the records that it lists."""
    count, *lines = server.process.stdout.read().splitlines()
    return count, [summary(json.loads(line)) for line in lines]


def check_half_close(server):
    assert send_and_close(server, server.call("a", 1)) == ["priced a 1"]
    assert send_and_close(server, server.call("a", 3)) == ["waiting a 3", "still_waiting a 3"]
    unfinished = server.calls([("a", 1), ("a", 2)])[:-1]
    assert send_and_close(server, unfinished) == ["priced a 1", "closing unfinished_line"]


def flood(server, client):
    """Sends family b's records, apart from its second, and then c's, until the server leaves."""
    with contextlib.suppress(OSError):
        client.send(server.calls([("b", 1), ("b", 3)]))
        for number in range(1, 1_000_000, 100):
            client.send(server.calls(("c", number + i) for i in range(100)))
            time.sleep(0.001)


def check_shutdown_under_load(server):
    with Client(server, TIMEOUT) as client:
        threading.Thread(target=flood, args=[server, client], daemon=True).start()
        replies = []
        for reply in client.hear_all():
            replies.append(summary(reply))
            if replies[-1] == "priced c 5000":
                server.process.terminate()
            if reply["status"] == "closing":
                break

    assert replies[-2:] == ["still_waiting b 3", "closing shutdown"], replies[-2:]
    assert operators_list(server) == ("stopped with 2 records waiting", ["still_waiting a 3", "still_waiting b 3"])
    assert server.process.wait(30) == 0


def check_slow_operator(server):
    """The list is longer than a pipe holds, and isn't read at first."""
    send_and_close(server, server.calls(("a", number) for number in range(4, 5_004)))
    server.process.terminate()
    time.sleep(8)
    count, listed = operators_list(server)
    assert count == "stopped with 5,002 records waiting" and len(listed) == 5_002, count
    assert server.process.wait(30) == 0


def check_client_that_never_reads(server):
    """Its replies back up. That holds up neither another client nor the shutdown's list."""
    with Client(server, TIMEOUT) as deaf:
        deaf.send(server.call("b", 5) + server.call("a", 1) * 100_000)
        assert send_and_close(server, server.call("b", 1)) == ["priced b 1"]
        time.sleep(2)
        server.process.terminate()
        count, listed = operators_list(server)

    assert count == "stopped with 5,003 records waiting", count
    assert listed[-2:] == ["still_waiting b 3", "still_waiting b 5"]
    assert server.process.wait(30) == 0


def check_full_quota(server):
    """Family a has 5,001 records waiting, and its gap is at 2."""
    replies = send_and_close(server, server.calls(("a", number) for number in range(5_004, 10_004)))
    assert [reply for reply in replies if "refused" in reply] == ["refused a 10003 too_many_waiting"]
    assert send_and_close(server, server.call("a", 2)) == ["priced a 2"]
    assert send_and_close(server, server.call("a", 10_003)) == ["priced a 10003"]


with Server(plan_with(["a", "b", "c"])) as server:
    check_half_close(server)
    check_shutdown_under_load(server)
    for check in (check_slow_operator, check_client_that_never_reads, check_full_quota):
        server.start()
        check(server)
