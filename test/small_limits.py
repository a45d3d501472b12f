#!/usr/bin/env python3
"""Restarts the built server under memory limits that may be too small for its data."""
import tempfile
from concurrent.futures import ThreadPoolExecutor

from harness import Client, launched_server, running_server

pool = ThreadPoolExecutor(16)


def in_lanes(work):
    return list(pool.map(lambda lane: work(Client("counter", lane), lane), range(16)))


def look_up(desk):
    return [desk.ask("SHOW T1"), desk.page("SETS ann"), desk.page("HISTORY T1")]


def answers_or_exits(folder, memory, replies):
    """Expects a start to give these replies, or to say that it can't. Returns whether it served."""
    with tempfile.TemporaryFile("w+") as log, launched_server(folder, memory, log=log) as server:
        if server.wait_until_listening():
            assert in_lanes(lambda desk, _: look_up(desk)) == [replies] * 16
            return True

        assert server.process.wait(60) == 1
        log.seek(0)
        assert "raise STET_MEMORY" in log.read()
        return False


def check_in_many_sets(desk, lane):
    for i in range(lane, 40_000, 16):
        assert desk.change(f"CHECKIN ann T{i}")


def write_long_histories(desk, lane):
    assert desk.change(f"CHECKIN ann T{lane}")
    for _ in range(4_000):
        assert desk.change(f"CHECKOUT ann T{lane}") and desk.change(f"CANCEL ann T{lane}")


def restart_under_each_limit(work, name_size, is_killed):
    """Closes in on the smallest limit that the server starts under, where it has least to spare."""
    folder = tempfile.mkdtemp(dir=".")
    with running_server(folder, "512M", name_size=name_size) as server:
        in_lanes(work)
        replies = look_up(Client("counter", 0))
        if not is_killed:
            server.stop()

    too_small, enough = 16 << 10, 24 << 10
    assert not answers_or_exits(folder, f"{too_small}K", replies)
    assert answers_or_exits(folder, f"{enough}K", replies)
    while enough - too_small > 32:
        middle = (too_small + enough) // 2
        if answers_or_exits(folder, f"{middle}K", replies):
            enough = middle
        else:
            too_small = middle


restart_under_each_limit(check_in_many_sets, name_size=0, is_killed=False)
restart_under_each_limit(write_long_histories, name_size=64, is_killed=True)
