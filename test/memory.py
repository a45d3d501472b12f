#!/usr/bin/env python3
"""Fills the built server's memory, under a small limit, which the simulated tests don't have.

The test runner sets PROGRAM and PORT.
"""
import contextlib
import os
import socket
import subprocess
import tempfile
from concurrent.futures import ThreadPoolExecutor

PORT = int(os.environ["PORT"])
LANES = range(16)  # They work at the same time, so that their changes share the disk's syncs.


def device(role, number):
    """A long name makes each event larger, so the memory fills sooner."""
    return f"{role}{number}-".ljust(64, "x")


def token(role, number):
    return f"{role}{number}-0123456789abcdef"


def token_list(role, count):
    return ",".join(f"{device(role, i)}:{token(role, i)}" for i in range(count))


@contextlib.contextmanager
def running_server(folder):
    env = dict(os.environ, STET_MEMORY="16M")
    env["COUNTER_TOKENS"] = token_list("counter", len(LANES))
    env["SCANNER_TOKENS"] = token_list("scanner", 2 * len(LANES))
    flags = ["--racks=99", "--levels=9", "--positions=99", f"--data={folder}"]
    command = [os.environ["PROGRAM"], f"--listen=127.0.0.1:{PORT}", *flags]
    process = subprocess.Popen(command, env=env, stdout=subprocess.PIPE)
    try:
        assert process.stdout.readline().startswith(b"listening"), "the server didn't start"
        yield process
    finally:
        process.kill()
        process.wait()


class Client:
    def __init__(self, role, number):
        self.stream = socket.create_connection(("127.0.0.1", PORT), timeout=60).makefile("rw")
        assert self.ask(f"HELLO {role} {token(role, number)}") == ["OK", device(role, number)]

    def ask(self, request):
        self.stream.write(request + "\n")
        self.stream.flush()
        return self.stream.readline().split()


class Down(Exception):
    pass


class Lane:
    """Starts with one set that's stored, and another that its first scanner has been sent for."""

    def __init__(self, number):
        self.desk = Client("counter", number)
        self.scanners = [Client("scanner", 2 * number + i) for i in range(2)]
        self.tags = [f"stored{number}", f"wanted{number}"]
        self.changes = 0
        for tag in self.tags:
            self.change(self.desk, f"CHECKIN ann {tag}")
        self.change(self.desk, f"CHECKOUT ann {self.tags[1]}")
        self.job = self.change(self.scanners[0], "NEXT")

    def change(self, client, request):
        reply = client.ask(request)
        if reply == ["ERR", "down"]:
            raise Down
        assert reply[:1] == ["OK"], f"{request} got {reply}"
        self.changes += 1
        return reply[1:]

    def repeat_until_down(self, work):
        with contextlib.suppress(Down):
            while True:
                work(self)

    # Each of these adds to the data, and could go on for ever.

    def check_out_and_cancel(self):
        self.change(self.desk, f"CHECKOUT ann {self.tags[0]}")
        self.change(self.desk, f"CANCEL ann {self.tags[0]}")

    def take_job_over(self):
        self.job = self.change(self.scanners[1], f"TAKE {self.job[2]}")
        self.scanners.reverse()

    def leave_job_and_ask_again(self):
        _, number, tag, _, label = self.job
        self.change(self.scanners[0], f"LEAVE {number} {tag} {label}")
        self.job = self.change(self.scanners[0], "NEXT")

    def check_in_another(self):
        tag = f"{self.tags[0]}-{len(self.tags)}-".ljust(64, "x")
        self.change(self.desk, f"CHECKIN ann {tag}")
        self.tags.append(tag)


def count_events(client, tag):
    count = 0
    while True:
        status, size = client.ask(f"HISTORY {tag} {count}")
        assert status == "OK", size
        for _ in range(int(size)):
            client.stream.readline()
        count += int(size)
        if int(size) < 100:
            return count


def expect_an_event_for_each_change(lanes):
    client = Client("scanner", 0)
    events = sum(count_events(client, tag) for lane in lanes for tag in lane.tags)
    assert events == sum(lane.changes for lane in lanes)


def expect_to_survive(kinds_of_work):
    """Expects each kind to be refused in the end, and look-ups to go on, after a crash too."""
    folder = tempfile.mkdtemp(dir=".")
    with ThreadPoolExecutor(len(LANES)) as pool, running_server(folder):
        lanes = [Lane(number) for number in LANES]
        for work in kinds_of_work:
            list(pool.map(lambda lane: lane.repeat_until_down(work), lanes))
        expect_an_event_for_each_change(lanes)

    with running_server(folder):
        expect_an_event_for_each_change(lanes)


REPEATS = [Lane.check_out_and_cancel, Lane.take_job_over, Lane.leave_job_and_ask_again]
expect_to_survive(REPEATS + [Lane.check_in_another])  # a few long histories
expect_to_survive([Lane.check_in_another] + REPEATS)  # many sets
