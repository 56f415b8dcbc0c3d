"""Starts the built server and talks to it, for every script here and in slow/.

The test runner sets PROGRAM and PORT. By hand, they're tmp/main and any free port.
"""
import contextlib
import json
import os
import random
import resource
import selectors
import socket
import subprocess
import tempfile
import threading
import time
from pathlib import Path

PROJECT = Path(__file__).resolve().parent.parent
PROGRAM = os.environ.get("PROGRAM", PROJECT / "tmp" / "main")
PORT = int(os.environ.get("PORT", 0))
SHUTDOWN = {"status": "closing", "reason": "shutdown"}

# Some scripts open a thousand connections or more.
resource.setrlimit(resource.RLIMIT_NOFILE, (resource.getrlimit(resource.RLIMIT_NOFILE)[1],) * 2)


def plan_with(families=(), **settings):
    """The example plan, and these families too. Each has one line and these settings."""
    plan = json.loads((PROJECT / "plan.json").read_text())
    plan["families"] += [{"name": name, "included_minutes": 0, "lines": [str(line)], **settings}
                         for line, name in enumerate(families)]
    return plan


def request(ask, family, month="2027-01"):
    return json.dumps({"ask": ask, "family": family, "month": month}).encode() + b"\n"


def parse(line):
    """Money stays as text, so that it's compared exactly."""
    return json.loads(line, parse_float=str)


class Refused(Exception):
    """The server didn't start, because of its plan or another setting."""


class Server:
    """Runs in a folder of its own. A second one at the same time needs another `port_offset`."""

    def __init__(self, plan=None, port_offset=0, **environment):
        self.plan = plan or plan_with()
        self.first_lines = {family["name"]: family["lines"][0] for family in self.plan["families"]}
        self.address = f"127.0.0.1:{PORT + port_offset if PORT else 0}"
        self.environment = {**os.environ, **environment}

    def __enter__(self):
        self.folder = tempfile.TemporaryDirectory()
        Path(self.folder.name, "plan.json").write_text(json.dumps(self.plan))
        self.start()
        return self

    def __exit__(self, *_):
        self.kill()
        self.folder.cleanup()

    def start(self):
        self.process = subprocess.Popen(
            [PROGRAM, "--listen", self.address, "--plan", "plan.json"],
            cwd=self.folder.name, env=self.environment, stdout=subprocess.PIPE, text=True)
        greeting = self.process.stdout.readline()
        if not greeting.startswith("listening"):
            assert self.process.wait() == 2
            raise Refused
        self.port = int(greeting.rsplit(":", 1)[1])

    def kill(self):
        self.process.kill()
        self.process.wait()

    def restart(self):
        """Kills it, and starts it again on the same data."""
        self.kill()
        self.start()

    def call(self, family, number, seconds=60, dialed="447700900123", start="2027-01-08T12:00:00Z"):
        """A record's line. With these defaults, the example plan charges 0.1000 for it."""
        return (f'{{"family":"{family}","number":{number},"line":"{self.first_lines[family]}",'
                f'"dialed":"{dialed}","start":"{start}","seconds":{seconds}}}\n').encode()

    def calls(self, ids):
        """The lines for these (family, number) pairs."""
        return b"".join(self.call(family, number) for family, number in ids)

    def ask(self, kind, family, month="2027-01"):
        """Returns the reply to a request, on a new connection."""
        with Client(self) as client:
            client.send(request(kind, family, month))
            return client.hear()

    def feed(self, ids, connections):
        """Deals the records at random to connections that all send at once, and read as they go.

        Returns the seconds that it took for every record to be priced.
        """
        hands, rng = [[] for _ in range(connections)], random.Random(1)
        for id in ids:
            rng.choice(hands).append(id)
        with contextlib.ExitStack() as stack, selectors.DefaultSelector() as selector:
            unsent, unread = {}, {}
            for hand in hands:
                client = stack.enter_context(socket.create_connection(("127.0.0.1", self.port)))
                client.setblocking(False)
                selector.register(client, selectors.EVENT_READ | selectors.EVENT_WRITE)
                unsent[client], unread[client] = memoryview(self.calls(hand)), b""

            began, priced = time.monotonic(), 0
            while priced < len(ids):
                ready = selector.select(120)
                assert ready, f"nothing more came after {priced} answers"
                for (client, *_), events in ready:
                    if events & selectors.EVENT_WRITE:
                        unsent[client] = unsent[client][client.send(unsent[client]):]
                        if not unsent[client]:
                            selector.modify(client, selectors.EVENT_READ)
                    if events & selectors.EVENT_READ:
                        more = client.recv(1 << 16)
                        lines, _, unread[client] = (unread[client] + more).rpartition(b"\n")
                        answers = lines.count(b'"priced"')
                        assert more and answers + lines.count(b'"waiting"') == lines.count(b'"status"'), lines
                        priced += answers
            return time.monotonic() - began


class Client:
    def __init__(self, server, timeout=120):
        self.server = server
        self.socket = socket.create_connection(("127.0.0.1", server.port), timeout=timeout)
        self.replies = self.socket.makefile("rb")

    def __enter__(self):
        return self

    def __exit__(self, *_):
        self.replies.close()
        self.socket.close()

    def send(self, lines):
        self.socket.sendall(lines)

    def send_in_background(self, lines, times=1):
        """Sends as fast as the lines are taken, while the caller reads."""
        def send_all():
            with contextlib.suppress(OSError):  # The reader will find that replies are missing.
                for _ in range(times):
                    for at in range(0, len(lines), 1 << 20):
                        self.socket.sendall(lines[at:at + (1 << 20)])

        threading.Thread(target=send_all, daemon=True).start()

    def stop_sending(self):
        self.socket.shutdown(socket.SHUT_WR)

    def hear(self):
        """Returns the next reply, or None at the connection's end."""
        line = self.replies.readline()
        return parse(line) if line else None

    def hear_all(self):
        """Yields each reply until the connection ends."""
        return iter(self.hear, None)

    def exchange(self, lines):
        """Returns a reply for each line. It sends each 100,000 before it reads any of theirs."""
        heard = []
        for at in range(0, len(lines), 100_000):
            part = lines[at:at + 100_000]
            self.send(b"".join(part))
            heard += [self.replies.readline() for _ in part]
        return [parse(line) for line in heard]

    def expect(self, status, count):
        start = f'{{"status":"{status}"'.encode()
        for done in range(count):
            line = self.replies.readline()
            assert line.startswith(start), f"after {done} of {count} {status}: {line}"

    def expect_each(self, ids, status):
        """Expects one reply with this status for each of these records, in any order."""
        replies = [self.hear() for _ in ids]
        heard = sorted((reply["status"], reply["family"], reply["number"]) for reply in replies)
        assert heard == sorted((status, *id) for id in ids)

    def expect_answers(self, ids, times):
        """Expects each record's answer so many times over, and each family's in order."""
        left = {}
        for family, number in sorted(ids, reverse=True):
            left.setdefault(family, []).append(number)
        heard = {}  # For each family, its last line and how many more of that are to come.
        for done in range(len(ids) * times):
            line = self.replies.readline()
            assert line.startswith(b'{"status":"priced"'), f"after {done} answers: {line}"
            family = line.split(b'"', 8)[7].decode()
            last, more = heard.get(family, (None, 0))
            assert line == last if more else json.loads(line)["number"] == left[family].pop()
            heard[family] = (line, (more or times) - 1)

    def expect_list(self, ids):
        """Expects these records to be listed once each, as waiting for their families' first."""
        for family, number in sorted(ids):
            reply = self.hear()
            assert reply == {"status": "still_waiting", "family": family, "number": number, "missing": 1}, reply

    def send_waiting(self, ids, times=1):
        self.send_in_background(self.server.calls(ids), times)
        self.expect("waiting", len(ids) * times)
