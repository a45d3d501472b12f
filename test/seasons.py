#!/usr/bin/env python3
"""Plays ordinary seasons until the built server's memory is short, and expects it to stop taking
sets in before it stops handing them back.

With the argument `more`, it also plays the larger and slower ones.
"""
import random
import sys
import tempfile
from concurrent.futures import ThreadPoolExecutor

from harness import Client, Server, running_server

pool = ThreadPoolExecutor(16)


class Shop:
    """Has sixteen counters and four scanners, which work at the same time."""

    def __init__(self):
        self.counters = [Client("counter", i) for i in range(16)]
        self.scanners = [Client("scanner", i) for i in range(4)]

    def ask_all(self, requests):
        """Takes a request for each customer, and returns their replies."""
        customers = list(requests)

        def ask_some(i):
            return {c: self.counters[i].ask(requests[c]) for c in customers[i::16]}

        replies = {c: reply for some in pool.map(ask_some, range(16)) for c, reply in some.items()}
        return {c: replies[c] for c in customers}

    def take_in(self, requests):
        """Returns the customers whose requests were accepted."""
        replies = self.ask_all(requests)
        assert all(reply[0] == "OK" or reply == ["ERR", "down"] for reply in replies.values())
        return [c for c, reply in replies.items() if reply[0] == "OK"]

    def do_jobs(self):
        def work(scanner):
            while (job := scanner.ask("NEXT")) != ["ERR", "no_work"]:
                assert job[0] == "OK", f"NEXT got {job}"
                reply = scanner.ask(f"DONE {job[2]} {job[3]} {job[-1]}")
                assert reply == ["OK"], f"DONE got {reply}"

        list(pool.map(work, self.scanners))

    def expect_away(self, tags):
        replies = self.ask_all({c: f"SHOW {tag}" for c, tag in tags.items()})
        assert all(reply[3:] == ["away"] for reply in replies.values())


def swap_until_refused(memory):
    """Returns the first season in which 1,800 customers can't all swap their sets."""
    with running_server(tempfile.mkdtemp(dir="."), memory, layout=(20, 4, 25)):
        shop, everyone = Shop(), list(range(1800))
        assert shop.take_in({c: f"CHECKIN customer{c} W{c}" for c in everyone}) == everyone
        season, stored = 0, everyone
        while stored == everyone:
            season += 1
            old, new = "WS" if season % 2 else "SW"
            swapped = shop.take_in({c: f"SWAP customer{c} {old}{c} {new}{c}" for c in everyone})
            shop.do_jobs()
            shop.expect_away({c: f"{old}{c}" for c in swapped})
            stored = shop.take_in({c: f"CHECKIN customer{c} {new}{c}" for c in swapped})
        return season


def hand_back_whatever_came_in(seed):
    """Draws a shop and its seasons. Even once it's refused a set, it hands back all that it has."""
    draw = random.Random(seed)
    memory, name_size = f"{draw.randint(16, 24)}M", draw.choice([0, 64])
    customers = list(range(draw.choice([1000, 2100, 4200, 8300, 17000, 33000])))
    swapping_share, settle = draw.choice([0, 0.5, 1]), draw.choice(["0s", "10m"])
    print(f"seed {seed}: {memory}, {len(customers)} customers", file=sys.stderr)
    folder = tempfile.mkdtemp(dir=".")
    tags = {c: [f"{kind}{c}-".ljust(name_size, "x") for kind in "WS"] for c in customers}

    def check_out(leaving):
        replies = shop.ask_all({c: f"CHECKOUT c{c} {tags[c][0]}" for c in leaving})
        assert all(reply[:2] == ["OK", "wanted"] for reply in replies.values())

    with running_server(folder, memory, name_size=name_size, settle=settle) as server:
        shop = Shop()
        while True:
            draw.shuffle(customers)
            stored = shop.take_in({c: f"CHECKIN c{c} {tags[c][0]}" for c in customers})
            draw.shuffle(stored)
            asking = stored[: int(len(stored) * swapping_share)]
            swapped = shop.take_in({c: f"SWAP c{c} {tags[c][0]} {tags[c][1]}" for c in asking})
            is_last = len(stored) < len(customers) or swapped != asking
            if is_last and draw.random() < 0.5:
                server.restart(Server.stop if draw.random() < 0.5 else Server.kill)
                shop = Shop()

            # The rest come in two waves. With no settling time, compaction runs in between.
            rest = sorted(set(stored) - set(swapped), key=lambda _: draw.random())
            for wave in [rest[::2], rest[1::2]]:
                check_out(wave)
                shop.do_jobs()
            shop.expect_away({c: tags[c][0] for c in stored})
            if is_last:
                return
            for pair in tags.values():
                pair.reverse()


has_more = sys.argv[1:] == ["more"]
for seed in range(40) if has_more else [2, 3, 5, 10]:
    hand_back_whatever_came_in(seed)

for memory, earliest in [("20M", 10)] + [("44M", 21), ("48M", 21)] * has_more:
    season = swap_until_refused(memory)
    assert season >= earliest, f"at {memory}, sets were refused in season {season}"
