#!/usr/bin/env python3
"""Drives the built server through a busy spring, over real sockets.

The script keeps the physical racks itself, and does to them just what the server tells it to. So it
notices a worker who is sent to the wrong set, or to put one in a slot that's taken.

The test runner sets PROGRAM and PORT. Arguments, if any, are the racks, levels and positions.
"""
import os
import random
import socket
import subprocess
import sys
import threading
import time
from concurrent.futures import ThreadPoolExecutor

RACKS, LEVELS, POSITIONS = [int(word) for word in sys.argv[1:]] or [20, 4, 25]
PORT = int(os.environ["PORT"])
COUNTERS = [f"desk{i}" for i in range(8)]
SCANNERS = [f"scanner{i}" for i in range(16)]

shelves = {}  # the tag that's physically in each slot
shelves_lock = threading.Lock()


def token(device):
    return f"{device}-0123456789abcdef"


def owner(tag):
    return f"owner-of-{tag}"[:64]


def other_set(tag):
    """The last letter of a tag is too far in to change its owner."""
    return tag[:-1] + "w"


def start_server():
    env = dict(os.environ)
    env["COUNTER_TOKENS"] = ",".join(f"{name}:{token(name)}" for name in COUNTERS)
    env["SCANNER_TOKENS"] = ",".join(f"{name}:{token(name)}" for name in SCANNERS)
    flags = [f"--racks={RACKS}", f"--levels={LEVELS}", f"--positions={POSITIONS}", "--settle=0s"]
    command = [os.environ["PROGRAM"], f"--listen=127.0.0.1:{PORT}", *flags]
    process = subprocess.Popen(command, env=env, stdout=subprocess.PIPE)
    assert process.stdout.readline().startswith(b"listening"), "the server didn't start"
    return process


class Client:
    def __init__(self, device):
        self.stream = socket.create_connection(("127.0.0.1", PORT), timeout=60).makefile("rw")
        role = "counter" if device in COUNTERS else "scanner"
        assert self.ask(f"HELLO {role} {token(device)}") == ["OK", device]

    def ask(self, request):
        self.stream.write(request + "\n")
        self.stream.flush()
        return self.stream.readline().split()


def put(label, tag):
    with shelves_lock:
        assert label not in shelves, f"{tag} was sent to {label}, which holds {shelves[label]}"
        shelves[label] = tag


def pick_up(label, tag):
    with shelves_lock:
        assert shelves.pop(label, None) == tag, f"{tag} isn't in {label}"


def check_in(device, tags):
    client = Client(device)
    for tag in tags:
        status, label = client.ask(f"CHECKIN {owner(tag)} {tag}")
        assert status == "OK", label
        put(label, tag)


def check_out(device, tags):
    client = Client(device)
    for tag in tags:
        assert client.ask(f"CHECKOUT {owner(tag)} {tag}")[0] == "OK"
        time.sleep(0.01)  # so that workers have time for moves, which check-outs then run into


def work(device, is_closing):
    """Does jobs until there are none after closing time, and returns the tags that it fetched."""
    client, fetched = Client(device), []
    while True:
        is_last_try = is_closing()
        reply = client.ask("NEXT")
        if reply == ["ERR", "no_work"]:
            if is_last_try:
                return fetched
            time.sleep(0.01)
            continue

        _, task, job, tag, customer, *labels = reply
        assert customer == owner(tag)
        pick_up(labels[0], tag)
        if task == "move":
            put(labels[1], tag)
        else:
            fetched.append(tag)
        assert client.ask(f"DONE {job} {tag} {labels[-1]}") == ["OK"]


def tell(device, requests):
    client = Client(device)
    for request in requests:
        assert client.ask(request) == ["OK"], request


def lose_every_job(device):
    """Reports each set that it's sent for as lost, and returns their tags."""
    client, lost = Client(device), []
    while (reply := client.ask("NEXT")) != ["ERR", "no_work"]:
        _, _, job, tag, _, label = reply
        assert client.ask(f"LOST {job} {tag} {label}") == ["OK"]
        lost.append(tag)
    return lost


def list_closed():
    client, labels = Client(COUNTERS[0]), []
    while size := int(client.ask(" ".join(["CLOSED"] + labels[-1:]))[1]):
        labels += [client.stream.readline().strip() for _ in range(size)]
    return labels


def wait_for(futures):
    return [future.result() for future in futures]


def share(pool, task, tags):
    return [pool.submit(task, name, tags[i :: len(COUNTERS)]) for i, name in enumerate(COUNTERS)]


def expect_server_to_match_shelves():
    client = Client(COUNTERS[0])
    for label, tag in shelves.items():
        assert client.ask(f"SLOT {label}") == ["OK", tag, owner(tag), "stored", label]


def close_every_slot_and_lose_sets(pool, labels, lost):
    wait_for(share(pool, tell, [f"CLOSE {label}" for label in labels]))
    wait_for(share(pool, check_out, lost))
    reported = wait_for([pool.submit(lose_every_job, name) for name in SCANNERS])
    assert sorted(tag for tags in reported for tag in tags) == sorted(lost)


def expect_nothing_to_be_given_out(labels, lost):
    client = Client(COUNTERS[0])
    assert list_closed() == labels
    assert client.ask("CHECKIN ann one-more") == ["ERR", "full"]
    assert Client(SCANNERS[0]).ask("NEXT") == ["ERR", "no_work"]
    for tag, label in lost.items():
        assert client.ask(f"SHOW {tag}") == ["OK", tag, owner(tag), "wanted", label, "lost"]


def find_sets_and_open_every_slot(pool, labels, lost):
    tell(SCANNERS[0], [f"FOUND {tag} {label}" for tag, label in lost.items()])
    assert sorted(work(SCANNERS[0], lambda: True)) == sorted(lost)
    wait_for(share(pool, tell, [f"OPEN {label}" for label in labels]))
    assert list_closed() == []


def start_swaps(device, tags):
    client = Client(device)
    for tag in tags:
        assert client.ask(f"SWAP {owner(tag)} {tag} {other_set(tag)}")[:2] == ["OK", "wanted"]


def list_swaps():
    client, sets = Client(COUNTERS[0]), []
    while size := int(client.ask(f"SWAPS {sets[-1][0] if sets else ''}")[1]):
        sets += [client.stream.readline().split() for _ in range(size)]
    return sets


def swap_sets(pool, tags, swapping):
    """Starts a swap of every set, calls off all but some, and fetches those."""
    wait_for(share(pool, start_swaps, tags))
    assert list_swaps() == sorted([other_set(tag), owner(tag), "expected", tag] for tag in tags)

    staying = sorted(set(tags) - set(swapping))
    wait_for(share(pool, tell, [f"RELEASE {owner(tag)} {other_set(tag)}" for tag in staying[::2]]))
    wait_for(share(pool, tell, [f"CANCEL {owner(tag)} {tag}" for tag in staying]))
    wait_for([pool.submit(work, name, lambda: True) for name in SCANNERS])


def expect_slots_to_wait(swapping, label_of):
    reserved = [[other_set(tag), owner(tag), "reserved", label_of[tag]] for tag in swapping]
    assert list_swaps() == sorted(reserved)
    assert Client(COUNTERS[0]).ask("CHECKIN ann one-more") == ["ERR", "full"]
    assert Client(SCANNERS[0]).ask("NEXT") == ["ERR", "no_work"]


def put_back(device, sets):
    client = Client(device)
    for tag, label in sets:
        assert client.ask(f"PUTBACK {owner(tag)} {tag}") == ["OK", label]
        put(label, tag)


def fetch_no_shows_and_put_them_back(pool, no_shows, label_of):
    wait_for(share(pool, start_swaps, no_shows))
    wait_for([pool.submit(work, name, lambda: True) for name in SCANNERS])
    expect_slots_to_wait(no_shows, label_of)
    wait_for(share(pool, put_back, [(tag, label_of[tag]) for tag in no_shows]))


def main():
    tags = [f"T{i}-".ljust(64, "x") for i in range(RACKS * LEVELS * POSITIONS)]
    leaving = random.Random(1).sample(tags, min(len(tags) * 3 // 4, 5000))
    with ThreadPoolExecutor(len(COUNTERS) + len(SCANNERS)) as pool:
        server = start_server()
        try:
            for counter in share(pool, check_in, tags):
                counter.result()
            assert Client(COUNTERS[0]).ask("CHECKIN ann one-more") == ["ERR", "full"]
            labels = sorted(shelves)

            server.kill()
            server.wait()
            server = start_server()
            expect_server_to_match_shelves()

            counters = share(pool, check_out, leaving)
            is_closing = lambda: all(counter.done() for counter in counters)
            workers = [pool.submit(work, name, is_closing) for name in SCANNERS]
            for counter in counters:
                counter.result()
            assert sorted(tag for worker in workers for tag in worker.result()) == sorted(leaving)

            racks_needed = -(-len(shelves) // (LEVELS * POSITIONS))
            assert max(shelves).startswith(f"R{racks_needed:02}"), "compaction left a gap"

            server.terminate()
            assert server.wait(30) == 0, "the server didn't stop cleanly"
            server = start_server()
            expect_server_to_match_shelves()

            lost = {shelves[label]: label for label in sorted(shelves)[:500]}
            close_every_slot_and_lose_sets(pool, labels, list(lost))
            for stop in [subprocess.Popen.kill, subprocess.Popen.terminate]:
                stop(server)
                server.wait(30)
                server = start_server()
                expect_nothing_to_be_given_out(labels, lost)
            find_sets_and_open_every_slot(pool, labels, lost)
            expect_server_to_match_shelves()

            wait_for(share(pool, check_in, leaving + list(lost)))  # The racks are full again.
            label_of = {tag: label for label, tag in shelves.items()}
            swap_sets(pool, tags, leaving)
            for stop in [subprocess.Popen.kill, subprocess.Popen.terminate]:
                stop(server)
                server.wait(30)
                server = start_server()
                expect_slots_to_wait(leaving, label_of)
            wait_for(share(pool, check_in, [other_set(tag) for tag in leaving]))
            assert all(shelves[label_of[tag]] == other_set(tag) for tag in leaving)
            expect_server_to_match_shelves()

            no_shows = sorted(set(tags) - set(leaving))[:5000]
            fetch_no_shows_and_put_them_back(pool, no_shows, label_of)
            server.kill()
            server.wait()
            server = start_server()
            assert list_swaps() == []
            expect_server_to_match_shelves()
        finally:
            server.kill()
            server.wait()


main()
