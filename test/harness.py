"""Starts the built server and talks to it, for the scripts here and in slow/ that load it heavily.

The test runner sets PROGRAM and PORT. By hand, they're tmp/main and any free port.
"""
import contextlib
import json
import os
import random
import resource
import selectors
import socket
import subprocess
import tempfile
import threading
import time
from pathlib import Path

PROJECT = Path(__file__).resolve().parent.parent
PROGRAM = os.environ.get("PROGRAM", PROJECT / "tmp" / "main")
LINE = "447700900001"  # The first of smith's.
SHUTDOWN = {"status": "closing", "reason": "shutdown"}

# Some scripts open a thousand connections or more.
resource.setrlimit(resource.RLIMIT_NOFILE, (resource.getrlimit(resource.RLIMIT_NOFILE)[1],) * 2)


class Server:
    """Has the example plan, and these families too, each with one line and five minutes."""

    def __init__(self, families=(), **environment):
        self.lines = {name: str(line) for line, name in enumerate(families)}
        self.plan = json.loads((PROJECT / "plan.json").read_text())
        self.plan["families"] += [
            {"name": name, "included_minutes": 5, "rollover_from": "2027-01", "lines": [line]}
            for name, line in self.lines.items()]
        self.environment = {**os.environ, **environment}

    def __enter__(self):
        self.folder = tempfile.TemporaryDirectory()
        Path(self.folder.name, "plan.json").write_text(json.dumps(self.plan))
        self.process = subprocess.Popen(
            [PROGRAM, "--listen", f"127.0.0.1:{os.environ.get('PORT', 0)}", "--plan", "plan.json"],
            cwd=self.folder.name, env=self.environment, stdout=subprocess.PIPE, text=True)
        self.port = int(self.process.stdout.readline().rsplit(":", 1)[1])
        return self

    def __exit__(self, *_):
        self.process.kill()
        self.process.wait()
        self.folder.cleanup()

    def calls(self, ids):
        """The lines for these (family, number) pairs. Each is a minute's call, at 0.1000 a minute."""
        return "".join(
            f'{{"family":"{family}","number":{number},"line":"{self.lines.get(family, LINE)}",'
            '"dialed":"447700900123","start":"2027-01-08T12:00:00Z","seconds":60}\n'
            for family, number in ids).encode()

    def ask(self, kind, family):
        """Returns the reply to a request for January 2027."""
        with Client(self) as client:
            client.send(json.dumps({"ask": kind, "family": family, "month": "2027-01"}).encode() + b"\n")
            return client.hear()

    def feed(self, ids, connections):
        """Deals the records at random to connections that all send at once, and read as they go.

        Returns the seconds that it took for every record to be priced.
        """
        hands, rng = [[] for _ in range(connections)], random.Random(1)
        for id in ids:
            rng.choice(hands).append(id)
        with contextlib.ExitStack() as stack, selectors.DefaultSelector() as selector:
            unsent, unread = {}, {}
            for hand in hands:
                client = stack.enter_context(socket.create_connection(("127.0.0.1", self.port)))
                client.setblocking(False)
                selector.register(client, selectors.EVENT_READ | selectors.EVENT_WRITE)
                unsent[client], unread[client] = memoryview(self.calls(hand)), b""

            began, priced = time.monotonic(), 0
            while priced < len(ids):
                ready = selector.select(120)
                assert ready, f"nothing more came after {priced} answers"
                for (client, *_), events in ready:
                    if events & selectors.EVENT_WRITE:
                        unsent[client] = unsent[client][client.send(unsent[client]):]
                        if not unsent[client]:
                            selector.modify(client, selectors.EVENT_READ)
                    if events & selectors.EVENT_READ:
                        more = client.recv(1 << 16)
                        lines, _, unread[client] = (unread[client] + more).rpartition(b"\n")
                        answers = lines.count(b'"priced"')
                        assert more and answers + lines.count(b'"waiting"') == lines.count(b'"status"'), lines
                        priced += answers
            return time.monotonic() - began


class Client:
    def __init__(self, server):
        self.server = server
        self.socket = socket.create_connection(("127.0.0.1", server.port), timeout=120)
        self.replies = self.socket.makefile("rb")

    def __enter__(self):
        return self

    def __exit__(self, *_):
        self.replies.close()
        self.socket.close()

    def send(self, lines, times=1):
        """Sends in the background, as fast as the lines are taken."""
        def send_all():
            with contextlib.suppress(OSError):  # The reader will find that replies are missing.
                for _ in range(times):
                    for at in range(0, len(lines), 1 << 20):
                        self.socket.sendall(lines[at:at + (1 << 20)])

        threading.Thread(target=send_all, daemon=True).start()

    def hear(self):
        """Returns the next reply, with any charge as text, or None at the connection's end."""
        line = self.replies.readline()
        return json.loads(line, parse_float=str) if line else None

    def expect(self, status, count):
        start = f'{{"status":"{status}"'.encode()
        for done in range(count):
            line = self.replies.readline()
            assert line.startswith(start), f"after {done} of {count} {status}: {line}"

    def expect_answers(self, ids, times):
        """Expects each record's answer so many times over, and each family's in order."""
        left = {}
        for family, number in sorted(ids, reverse=True):
            left.setdefault(family, []).append(number)
        heard = {}  # For each family, its last line and how many more of that are to come.
        for done in range(len(ids) * times):
            line = self.replies.readline()
            assert line.startswith(b'{"status":"priced"'), f"after {done} answers: {line}"
            family = line.split(b'"', 8)[7].decode()
            last, more = heard.get(family, (None, 0))
            assert line == last if more else json.loads(line)["number"] == left[family].pop()
            heard[family] = (line, (more or times) - 1)

    def expect_list(self, ids):
        """Expects these records to be listed once each, as waiting for their families' first."""
        for family, number in sorted(ids):
            reply = self.hear()
            assert reply == {"status": "still_waiting", "family": family, "number": number, "missing": 1}, reply

    def send_waiting(self, ids, times=1):
        self.send(self.server.calls(ids), times)
        self.expect("waiting", len(ids) * times)
