#!/usr/bin/env python3
"""Drives the built server through a busy spring, over real sockets.

The script keeps the physical racks itself, and does to them just what the server tells it to. So it
notices a worker who is sent to the wrong set, or to put one in a slot that's taken.

The test runner sets PROGRAM and PORT. Arguments, if any, are the racks, levels and positions.
"""
import random
import sys
import threading
import time
from concurrent.futures import ThreadPoolExecutor

from harness import Client, Server, running_server

RACKS, LEVELS, POSITIONS = [int(word) for word in sys.argv[1:]] or [20, 4, 25]
COUNTERS, SCANNERS = 8, 16
TAGS = [f"T{i}-".ljust(64, "x") for i in range(RACKS * LEVELS * POSITIONS)]

pool = ThreadPoolExecutor(COUNTERS + SCANNERS)
shelves = {}  # the tag that's physically in each slot
shelves_lock = threading.Lock()


def owner(tag):
    return f"owner-of-{tag}"[:64]


def other_set(tag):
    """The last letter of a tag is too far in to change its owner."""
    return tag[:-1] + "w"


def put(label, tag):
    with shelves_lock:
        assert label not in shelves, f"{tag} was sent to {label}, which holds {shelves[label]}"
        shelves[label] = tag


def pick_up(label, tag):
    with shelves_lock:
        assert shelves.pop(label, None) == tag, f"{tag} isn't in {label}"


def labels_by_tag():
    return {tag: label for label, tag in shelves.items()}


# What one device does


def check_in(client, tags):
    for tag in tags:
        status, label = client.ask(f"CHECKIN {owner(tag)} {tag}")
        assert status == "OK", label
        put(label, tag)


def check_out(client, tags):
    for tag in tags:
        assert client.ask(f"CHECKOUT {owner(tag)} {tag}")[0] == "OK"
        time.sleep(0.01)  # so that workers have time for moves, which check-outs then run into


def start_swaps(client, tags):
    for tag in tags:
        assert client.ask(f"SWAP {owner(tag)} {tag} {other_set(tag)}")[:2] == ["OK", "wanted"]


def put_back(client, sets):
    for tag, label in sets:
        assert client.ask(f"PUTBACK {owner(tag)} {tag}") == ["OK", label]
        put(label, tag)


def tell(client, requests):
    for request in requests:
        assert client.ask(request) == ["OK"], request


def work(client, is_closing=lambda: True):
    """Does jobs until there are none after closing time, and returns the tags that it fetched."""
    fetched = []
    while True:
        is_last_try = is_closing()
        reply = client.ask("NEXT")
        if reply == ["ERR", "no_work"]:
            if is_last_try:
                return fetched
            time.sleep(0.01)
            continue

        _, task, job, tag, customer, *labels = reply
        assert customer == owner(tag)
        pick_up(labels[0], tag)
        if task == "move":
            put(labels[1], tag)
        else:
            fetched.append(tag)
        assert client.ask(f"DONE {job} {tag} {labels[-1]}") == ["OK"]


def lose_every_job(client):
    """Reports each set that it's sent for as lost, and returns their tags."""
    lost = []
    while (reply := client.ask("NEXT")) != ["ERR", "no_work"]:
        _, _, job, tag, _, label = reply
        assert client.ask(f"LOST {job} {tag} {label}") == ["OK"]
        lost.append(tag)
    return lost


# All the devices at once


def start_counters(task, items):
    """Gives each counter its share of the items, and returns their futures."""

    def do_share(i):
        task(Client("counter", i), items[i::COUNTERS])

    return [pool.submit(do_share, i) for i in range(COUNTERS)]


def wait_for(futures):
    for future in futures:
        future.result()


def at_counters(task, items):
    wait_for(start_counters(task, items))


def on_scanners(task):
    """Returns all the tags that the scanners' tasks do, sorted."""
    results = pool.map(lambda i: task(Client("scanner", i)), range(SCANNERS))
    return sorted(tag for tags in results for tag in tags)


# Checks


def list_all(verb):
    """Returns the words of each line, from every page."""
    client, lines = Client("counter", 0), []
    while page := client.page(f"{verb} {lines[-1][0]}" if lines else verb):
        lines += page
    return lines


def expect_server_to_match_shelves():
    client = Client("counter", 0)
    for label, tag in shelves.items():
        assert client.ask(f"SLOT {label}") == ["OK", tag, owner(tag), "stored", label]


def expect_nothing_to_be_given_out():
    assert Client("counter", 0).ask("CHECKIN ann one-more") == ["ERR", "full"]
    assert Client("scanner", 0).ask("NEXT") == ["ERR", "no_work"]


def expect_slots_to_wait(swapping, label_of):
    reserved = [[other_set(tag), owner(tag), "reserved", label_of[tag]] for tag in swapping]
    assert list_all("SWAPS") == sorted(reserved)
    expect_nothing_to_be_given_out()


# The scenes. Each starts with the racks as the one before it left them.


def fill_the_racks(server):
    at_counters(check_in, TAGS)
    expect_nothing_to_be_given_out()
    server.restart(Server.kill)
    expect_server_to_match_shelves()


def hand_sets_back_and_compact(server, leaving):
    counters = start_counters(check_out, leaving)
    is_closing = lambda: all(counter.done() for counter in counters)
    fetched = on_scanners(lambda client: work(client, is_closing))
    wait_for(counters)
    assert fetched == sorted(leaving)

    racks_needed = -(-len(shelves) // (LEVELS * POSITIONS))
    assert max(shelves).startswith(f"R{racks_needed:02}"), "compaction left a gap"
    server.restart(Server.stop)
    expect_server_to_match_shelves()


def close_every_slot_and_lose_sets(server, labels, lost):
    label_of = labels_by_tag()
    at_counters(tell, [f"CLOSE {label}" for label in labels])
    at_counters(check_out, lost)
    assert on_scanners(lose_every_job) == sorted(lost)

    for end in [Server.kill, Server.stop]:
        server.restart(end)
        assert list_all("CLOSED") == [[label] for label in labels]
        expect_nothing_to_be_given_out()
        desk = Client("counter", 0)
        for tag in lost:
            place = ["wanted", label_of[tag], "lost"]
            assert desk.ask(f"SHOW {tag}") == ["OK", tag, owner(tag), *place]


def find_sets_and_open_every_slot(labels, lost):
    scanner, label_of = Client("scanner", 0), labels_by_tag()
    tell(scanner, [f"FOUND {tag} {label_of[tag]}" for tag in lost])
    assert sorted(work(scanner)) == sorted(lost)
    at_counters(tell, [f"OPEN {label}" for label in labels])
    assert list_all("CLOSED") == []
    expect_server_to_match_shelves()


def swap_sets_in_full_racks(server, swapping):
    """Starts a swap of every set, ends all but some, and sees those through."""
    label_of = labels_by_tag()
    at_counters(start_swaps, TAGS)
    expected = [[other_set(tag), owner(tag), "expected", tag] for tag in TAGS]
    assert list_all("SWAPS") == sorted(expected)

    staying = sorted(set(TAGS) - set(swapping))
    at_counters(tell, [f"RELEASE {owner(tag)} {other_set(tag)}" for tag in staying[::2]])
    at_counters(tell, [f"CANCEL {owner(tag)} {tag}" for tag in staying])
    on_scanners(work)
    for end in [Server.kill, Server.stop]:
        server.restart(end)
        expect_slots_to_wait(swapping, label_of)

    at_counters(check_in, [other_set(tag) for tag in swapping])
    assert all(shelves[label_of[tag]] == other_set(tag) for tag in swapping)
    expect_server_to_match_shelves()


def fetch_no_shows_and_put_them_back(server, no_shows):
    label_of = labels_by_tag()
    at_counters(start_swaps, no_shows)
    on_scanners(work)
    expect_slots_to_wait(no_shows, label_of)
    at_counters(put_back, [(tag, label_of[tag]) for tag in no_shows])

    server.restart(Server.kill)
    assert list_all("SWAPS") == []
    expect_server_to_match_shelves()


def main():
    leaving = random.Random(1).sample(TAGS, min(len(TAGS) * 3 // 4, 5000))
    with running_server(layout=(RACKS, LEVELS, POSITIONS), settle="0s") as server:
        fill_the_racks(server)
        labels = sorted(shelves)
        hand_sets_back_and_compact(server, leaving)

        lost = [shelves[label] for label in sorted(shelves)[:500]]
        close_every_slot_and_lose_sets(server, labels, lost)
        find_sets_and_open_every_slot(labels, lost)

        at_counters(check_in, leaving + lost)  # The racks are full again.
        swap_sets_in_full_racks(server, leaving)
        fetch_no_shows_and_put_them_back(server, sorted(set(TAGS) - set(leaving))[:5000])


main()
