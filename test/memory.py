#!/usr/bin/env python3
"""Fills the built server's memory, under a small limit, which the simulated tests don't have.

The test runner sets PROGRAM and PORT. Arguments, if any, are the limit in megabytes, the number of
sets that each counter works on, and the least size of a device's name, which every event holds.
With a fourth, `trouble`, it's closed slots and lost sets that fill the memory, which takes longer.
With `swaps`, it's swaps.
"""
import contextlib
import itertools
import sys
import tempfile
from concurrent.futures import ThreadPoolExecutor

import harness
from harness import Client

MEGABYTES, SETS, NAME_SIZE = [int(word) for word in sys.argv[1:4]] or [16, 1, 64]
LANES = range(16)  # They work at the same time, so that their changes share the disk's syncs.


def running_server(folder, log=None):
    return harness.running_server(folder, f"{MEGABYTES}M", name_size=NAME_SIZE, log=log)


class Down(Exception):
    pass


class Lane:
    """Starts with some sets that are stored, and one that its first scanner has been sent for."""

    def __init__(self, number):
        self.desk = Client("counter", number)
        self.scanners = [Client("scanner", 2 * number + i) for i in range(2)]
        self.stored = [f"stored{number}-{i}" for i in range(SETS)]
        self.tags = [f"wanted{number}"] + self.stored
        self.events = 0
        self.closed = 0
        self.swaps = 0
        self.racks = range(1 + number, 100, len(LANES))  # the ones whose slots it closes
        for tag in self.tags:
            self.tally(self.desk, f"CHECKIN ann {tag}")
        self.tally(self.desk, f"CHECKOUT ann wanted{number}")
        self.job = self.tally(self.scanners[0], "NEXT")

    def tally(self, client, request, events=1):
        """Counts the events that a change adds, and returns what follows its OK."""
        reply = client.change(request)
        if reply is None:
            raise Down
        self.events += events
        return reply[1:]

    def repeat_until_down(self, work):
        with contextlib.suppress(Down):
            while True:
                work(self)

    # Each of these adds to the data, and could go on for ever.

    def check_out_and_cancel(self):
        for tag in self.stored:
            self.tally(self.desk, f"CHECKOUT ann {tag}")
            self.tally(self.desk, f"CANCEL ann {tag}")

    def take_job_over(self):
        self.job = self.tally(self.scanners[1], f"TAKE {self.job[2]}")
        self.scanners.reverse()

    def leave_job_and_ask_again(self):
        _, number, tag, _, label = self.job
        self.tally(self.scanners[0], f"LEAVE {number} {tag} {label}")
        self.job = None
        self.job = self.tally(self.scanners[0], "NEXT")

    def lose_set_and_find_it(self):
        # Memory in use can dip, so this may run after a LEAVE whose NEXT was refused.
        self.job = self.job or self.tally(self.scanners[0], "NEXT")
        _, number, tag, _, label = self.job
        self.tally(self.scanners[0], f"LOST {number} {tag} {label}")
        self.tally(self.scanners[1], f"FOUND {tag} {label}")
        self.job = self.tally(self.scanners[0], "NEXT")

    def close_slots(self):
        for rack, level, position in itertools.product(self.racks, range(1, 10), range(1, 100)):
            self.tally(self.desk, f"CLOSE R{rack:02}-L{level}-P{position:02}", events=0)
            self.closed += 1
        raise Down  # This one does run out.

    def check_in_another(self):
        tag = f"{self.tags[0]}-{len(self.tags)}-".ljust(64, "x")
        self.tally(self.desk, f"CHECKIN ann {tag}")
        self.tags.append(tag)

    def start_swap(self, outgoing, events):
        tag = f"{self.tags[0]}-{len(self.tags)}"
        self.tally(self.desk, f"SWAP ann {outgoing} {tag}", events)
        self.tags.append(tag)
        self.swaps += 1

    def swap_for_a_new_tag_and_release(self):
        self.start_swap(self.tags[0], events=1)  # It's checked out already.
        self.tally(self.desk, f"RELEASE ann {self.tags[-1]}")
        self.swaps -= 1

    def check_in_another_and_swap_it(self):
        self.check_in_another()
        self.start_swap(self.tags[-1], events=2)


def count_events(client, tag):
    count = 0
    while True:
        page = client.page(f"HISTORY {tag} {count}")
        count += len(page)
        if len(page) < 100:
            return count


def expect_an_event_for_each_change(lanes):
    client = Client("scanner", 0)
    events = sum(count_events(client, tag) for lane in lanes for tag in lane.tags)
    assert events == sum(lane.events for lane in lanes)
    assert len(client.page("CLOSED")) == min(sum(lane.closed for lane in lanes), 100)
    assert len(client.page("SWAPS")) == min(sum(lane.swaps for lane in lanes), 100)


def expect_to_survive(kinds_of_work):
    """Expects each kind to be refused in the end, and look-ups to go on, after restarts too."""
    folder = tempfile.mkdtemp(dir=".")
    with ThreadPoolExecutor(len(LANES)) as pool, running_server(folder):
        lanes = [Lane(number) for number in LANES]
        for work in kinds_of_work:
            list(pool.map(lambda lane: lane.repeat_until_down(work), lanes))
        expect_an_event_for_each_change(lanes)

    # Another build only starts on data that ends in a snapshot.
    with tempfile.TemporaryFile("w+") as log, running_server(folder, log) as server:
        expect_an_event_for_each_change(lanes)
        server.stop()
        log.seek(0)
        assert "couldn't save a last snapshot" not in log.read()

    with running_server(folder):
        expect_an_event_for_each_change(lanes)


def expect_every_swap_to_leave_room_for_its_release():
    # Under this limit, the map of all records has to grow just as new sets are about to be refused.
    with harness.running_server(tempfile.mkdtemp(dir="."), "16M"):
        harness.fill_with_new_tags()


REPEATS = [Lane.check_out_and_cancel, Lane.take_job_over, Lane.leave_job_and_ask_again]
TROUBLE = [Lane.close_slots, Lane.lose_set_and_find_it]
if sys.argv[4:] == ["trouble"]:
    expect_to_survive(TROUBLE)
    expect_to_survive([Lane.check_in_another] + TROUBLE)
elif sys.argv[4:] == ["swaps"]:
    expect_to_survive([Lane.swap_for_a_new_tag_and_release] + REPEATS)
    expect_to_survive([Lane.check_in_another_and_swap_it] + REPEATS)
else:
    expect_to_survive(REPEATS + [Lane.check_in_another] + TROUBLE)  # long histories
    expect_to_survive([Lane.check_in_another] + REPEATS + TROUBLE)  # many sets

if not sys.argv[1:]:
    expect_every_swap_to_leave_room_for_its_release()
