#!/usr/bin/env python3
"""Restarts the built server under memory limits that may be too small for its data."""
import tempfile
from concurrent.futures import ThreadPoolExecutor

from harness import Client, launch, running_server, stop

pool = ThreadPoolExecutor(16)


def in_lanes(work):
    return list(pool.map(lambda lane: work(Client("counter", lane), lane), range(16)))


def answers_or_exits(folder, memory, replies):
    """Expects a start to give these replies, or to say that it can't. Returns whether it served."""
    with tempfile.TemporaryFile("w+") as log, launch(folder, memory, log=log) as process:
        if said := process.stdout.readline():
            assert said.startswith(b"listening")
            for request, reply in replies.items():
                assert Client("counter", 0).ask(request) == reply
            return True

        assert process.wait(60) == 1
        log.seek(0)
        assert "raise STET_MEMORY" in log.read()
        return False


def check_in_many_sets(desk, lane):
    return {f"T{i}": desk.ask(f"CHECKIN ann T{i}")[1] for i in range(lane, 40_000, 16)}


def restart_with_many_sets():
    folder = tempfile.mkdtemp(dir=".")
    with running_server(folder, "512M") as process:
        label = in_lanes(check_in_many_sets)[1]["T1"]
        stop(process)

    replies = {"SHOW T1": ["OK", "T1", "ann", "stored", label]}
    assert not answers_or_exits(folder, "16M", replies)
    assert answers_or_exits(folder, "24M", replies)


restart_with_many_sets()
