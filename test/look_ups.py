#!/usr/bin/env python3
"""Expects the built server to answer look-ups when its memory is full."""
import itertools
import tempfile
from concurrent.futures import ThreadPoolExecutor

from harness import Client, fill_with_new_tags, running_server

pool = ThreadPoolExecutor(49)


def fill_with_events(desks, tags):
    """Checks ann's stored sets out and cancels that, until no change is accepted."""

    def repeat(desk, own):
        desk.ask(f"CANCEL ann {own[0]}")  # A swap may have left it checked out.
        for tag in itertools.cycle(own):
            if not (desk.change(f"CHECKOUT ann {tag}") and desk.change(f"CANCEL ann {tag}")):
                return

    list(pool.map(repeat, desks, [tags[i :: len(desks)] for i in range(len(desks))]))


def list_a_huge_customers_sets():
    with running_server(tempfile.mkdtemp(dir="."), "16M"):
        desks = [Client("counter", i) for i in range(16)]
        tags = sorted(fill_with_new_tags())
        assert len(tags) > 25_000
        assert [line[0] for line in Client("counter", 0).page("SETS ann")] == tags[:100]

        fill_with_events(desks, [f"out{i}" for i in range(16)])
        for page in pool.map(lambda desk: desk.page("SETS ann"), desks):
            assert [line[0] for line in page] == tags[:100]


list_a_huge_customers_sets()
