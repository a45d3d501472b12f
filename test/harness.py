"""Starts the built server under a memory limit, and talks to it. The scripts on memory share this.

The test runner sets PROGRAM and PORT.
"""
import contextlib
import os
import socket
import subprocess
from concurrent.futures import ThreadPoolExecutor

PORT = int(os.environ["PORT"])
DEVICES = {"counter": 16, "scanner": 32}


def device(role, number, name_size):
    return f"{role}{number}".ljust(name_size, "x")


def token(role, number):
    return f"{role}{number}-0123456789abcdef"


@contextlib.contextmanager
def launch(folder, memory, layout=(99, 9, 99), name_size=0, settle="10m", log=None):
    """Gives the process, which may yet fail to start. Every event holds a device's name."""
    env = dict(os.environ, STET_MEMORY=memory)
    for role, count in DEVICES.items():
        pairs = [f"{device(role, i, name_size)}:{token(role, i)}" for i in range(count)]
        env[f"{role.upper()}_TOKENS"] = ",".join(pairs)
    flags = [f"--{name}={size}" for name, size in zip(["racks", "levels", "positions"], layout)]
    flags += [f"--listen=127.0.0.1:{PORT}", f"--data={folder}", f"--settle={settle}"]
    command = [os.environ["PROGRAM"], *flags]
    process = subprocess.Popen(command, env=env, stdout=subprocess.PIPE, stderr=log)
    try:
        yield process
    finally:
        process.kill()
        process.wait()


@contextlib.contextmanager
def running_server(folder, memory, **options):
    with launch(folder, memory, **options) as process:
        assert process.stdout.readline().startswith(b"listening"), "the server didn't start"
        yield process


def stop(process):
    process.terminate()
    assert process.wait(60) == 0, "the server didn't stop cleanly"


class Client:
    def __init__(self, role, number):
        self.stream = socket.create_connection(("127.0.0.1", PORT), timeout=60).makefile("rw")
        status, name = self.ask(f"HELLO {role} {token(role, number)}")
        assert (status, name.rstrip("x")) == ("OK", f"{role}{number}")

    def ask(self, request):
        self.stream.write(request + "\n")
        self.stream.flush()
        return self.stream.readline().split()

    def page(self, request):
        """Returns the words of each line of a listing."""
        reply = self.ask(request)
        assert reply[:1] == ["OK"], f"{request} got {reply}"
        return [self.stream.readline().split() for _ in range(int(reply[1]))]

    def change(self, request):
        """Returns False if the change was refused for lack of memory."""
        reply = self.ask(request)
        assert reply[:1] == ["OK"] or reply == ["ERR", "down"], f"{request} got {reply}"
        return reply[0] == "OK"


def fill_with_new_tags():
    """Gives ann new sets by swaps that are released, until that's refused. Returns their tags."""

    def fill(lane):
        desk, tags = Client("counter", lane), [f"out{lane}"]
        assert desk.change(f"CHECKIN ann out{lane}")
        while True:
            tag = f"{lane}-{len(tags)}".ljust(64, "x")
            if not desk.change(f"SWAP ann out{lane} {tag}"):
                return tags
            tags.append(tag)
            assert desk.change(f"RELEASE ann {tag}"), "a swap left no room for other changes"

    with ThreadPoolExecutor(16) as pool:
        return [tag for tags in pool.map(fill, range(16)) for tag in tags]
