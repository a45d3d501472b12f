#!/usr/bin/env python3
"""Fills the built server's memory, under a small limit, which the simulated tests don't have.

The test runner sets PROGRAM and PORT.
"""
import contextlib
import os
import socket
import subprocess
import tempfile
from concurrent.futures import ThreadPoolExecutor

PORT = int(os.environ["PORT"])
LANES = range(16)  # Each has a set and devices of its own, so their changes share the disk's syncs.


def device(role, number):
    """A long name makes each event larger, so the memory fills sooner."""
    return f"{role}{number}-".ljust(64, "x")


def token(role, number):
    return f"{role}{number}-0123456789abcdef"


def token_list(role, count):
    return ",".join(f"{device(role, i)}:{token(role, i)}" for i in range(count))


@contextlib.contextmanager
def running_server(folder):
    env = dict(os.environ, STET_MEMORY="16M")
    env["COUNTER_TOKENS"] = token_list("counter", len(LANES))
    env["SCANNER_TOKENS"] = token_list("scanner", 2 * len(LANES))
    flags = ["--racks=99", "--levels=9", "--positions=99", f"--data={folder}"]
    command = [os.environ["PROGRAM"], f"--listen=127.0.0.1:{PORT}", *flags]
    process = subprocess.Popen(command, env=env, stdout=subprocess.PIPE)
    try:
        assert process.stdout.readline().startswith(b"listening"), "the server didn't start"
        yield process
    finally:
        process.kill()
        process.wait()


class Client:
    def __init__(self, role, number):
        self.stream = socket.create_connection(("127.0.0.1", PORT), timeout=60).makefile("rw")
        assert self.ask(f"HELLO {role} {token(role, number)}") == ["OK", device(role, number)]

    def ask(self, request):
        self.stream.write(request + "\n")
        self.stream.flush()
        return self.stream.readline().split()


class Down(Exception):
    pass


class Lane:
    def __init__(self, number):
        self.tag = f"T{number}"
        self.desk = Client("counter", number)
        self.changes = 0

    def change(self, client, request):
        reply = client.ask(request)
        if reply == ["ERR", "down"]:
            raise Down
        assert reply[:1] == ["OK"], f"{request} got {reply}"
        self.changes += 1
        return reply[1:]

    def run_until_down(self, work):
        """Returns how many changes were confirmed."""
        with contextlib.suppress(Down):
            work(self)
        return self.changes


def check_out_and_cancel(lane):
    while True:
        lane.change(lane.desk, f"CHECKOUT ann {lane.tag}")
        lane.change(lane.desk, f"CANCEL ann {lane.tag}")


def count_events(tag):
    client, count = Client("scanner", 0), 0
    while True:
        status, size = client.ask(f"HISTORY {tag} {count}")
        assert status == "OK", size
        if size == "0":
            return count
        for _ in range(int(size)):
            client.stream.readline()
        count += int(size)


def expect_to_survive(work):
    """Expects `work` to be refused in the end, and all that it did to be on show, after a crash too."""
    folder = tempfile.mkdtemp(dir=".")
    with ThreadPoolExecutor(len(LANES)) as pool, running_server(folder):
        lanes = [Lane(number) for number in LANES]
        for lane in lanes:
            lane.change(lane.desk, f"CHECKIN ann {lane.tag}")
        changes = sum(pool.map(lambda lane: lane.run_until_down(work), lanes))
        assert sum(count_events(lane.tag) for lane in lanes) == changes

    with running_server(folder):
        assert sum(count_events(lane.tag) for lane in lanes) == changes


expect_to_survive(check_out_and_cancel)
