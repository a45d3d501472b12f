#!/usr/bin/env python3
"""Expects the built server to answer look-ups when its memory is full.

Arguments, if any, are the limits to try, such as 16M.
"""
import itertools
import sys
import tempfile
from concurrent.futures import ThreadPoolExecutor

from harness import Client, fill_with_new_tags, running_server

pool = ThreadPoolExecutor(49)


def fill_with_events(desks, tags):
    """Checks ann's stored sets out and cancels that, until no change is accepted."""

    def repeat(desk, own):
        desk.ask(f"CANCEL ann {own[0]}")  # A swap may have left it checked out.
        for tag in itertools.cycle(own):
            if not (desk.change(f"CHECKOUT ann {tag}") and desk.change(f"CANCEL ann {tag}")):
                return

    list(pool.map(repeat, desks, [tags[i :: len(desks)] for i in range(len(desks))]))


def list_a_huge_customers_sets():
    with running_server(tempfile.mkdtemp(dir="."), "16M"):
        desks = [Client("counter", i) for i in range(16)]
        tags = sorted(fill_with_new_tags())
        assert len(tags) > 20_000
        assert [line[0] for line in Client("counter", 0).page("SETS ann")] == tags[:100]

        fill_with_events(desks, [f"out{i}" for i in range(16)])
        for page in pool.map(lambda desk: desk.page("SETS ann"), desks):
            assert [line[0] for line in page] == tags[:100]


def set_up_longest_pages(desk, fleet):
    for i in range(100):
        outgoing, incoming = (f"{kind}{i}-".ljust(64, "x") for kind in ["out", "in"])
        assert desk.change(f"CHECKIN {fleet} {outgoing}")
        assert desk.change(f"SWAP {fleet} {outgoing} {incoming}")
        assert desk.change(f"CLOSE R99-L{1 + i // 99}-P{1 + i % 99:02}")


def ask_everything_at_once(memory, sets):
    """Has 49 connections ask for the longest reply of each kind, with the longest names."""
    with running_server(tempfile.mkdtemp(dir="."), memory, name_size=64):
        desks, fleet = [Client("counter", i) for i in range(16)], "fleet".ljust(64, "x")
        clients = desks + [Client("scanner", i % 32) for i in range(33)]
        tags = [f"{i}-".ljust(64, "x") for i in range(sets)]
        set_up_longest_pages(desks[0], fleet)
        for tag in tags:
            assert desks[0].change(f"CHECKIN ann {tag}")
        for _ in range(50):
            assert all(desks[0].change(f"{verb} ann {tags[0]}") for verb in ["CHECKOUT", "CANCEL"])
        fill_with_events(desks, tags)

        def look_up(client):
            for request in [f"HISTORY {tags[0]}", f"SETS {fleet}", "SWAPS", "CLOSED"] * 5:
                assert len(client.page(request)) == 100
            for request in [f"SHOW {tags[0]}", "SLOT R01-L1-P01", "LAYOUT"]:
                assert client.ask(request)[:1] == ["OK"]

        def look_up_without_waiting(client):
            client.stream.write("SWAPS\n" * 50)
            client.stream.flush()
            assert all(client.stream.readline() for _ in range(50 * 101))

        list(pool.map(look_up_without_waiting, clients))
        list(pool.map(look_up, clients))


list_a_huge_customers_sets()
for memory in sys.argv[1:] or ["16M"]:
    for sets in [16, 976]:
        ask_everything_at_once(memory, sets)
