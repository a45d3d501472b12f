"""Starts the built server, and talks to it. The scripts here share this.

The test runner sets PROGRAM and PORT.
"""
import contextlib
import os
import socket
import subprocess
from concurrent.futures import ThreadPoolExecutor

PORT = int(os.environ["PORT"])
DEVICES = {"counter": 16, "scanner": 32}


def device(role, number, name_size):
    return f"{role}{number}".ljust(name_size, "x")


def token(role, number):
    return f"{role}{number}-0123456789abcdef"


class Server:
    """With no folder or memory limit, it uses its defaults. Every event holds a device's name, so
    `name_size` makes events larger."""

    def __init__(self, folder, memory, layout=(99, 9, 99), name_size=0, settle="10m", log=None):
        self.env = dict(os.environ, STET_MEMORY=memory) if memory else dict(os.environ)
        for role, count in DEVICES.items():
            pairs = [f"{device(role, i, name_size)}:{token(role, i)}" for i in range(count)]
            self.env[f"{role.upper()}_TOKENS"] = ",".join(pairs)
        flags = [f"--{name}={size}" for name, size in zip(["racks", "levels", "positions"], layout)]
        flags += [f"--listen=127.0.0.1:{PORT}", f"--settle={settle}"]
        if folder:
            flags.append(f"--data={folder}")
        self.command, self.log = [os.environ["PROGRAM"], *flags], log

    def launch(self):
        self.process = subprocess.Popen(
            self.command, env=self.env, stdout=subprocess.PIPE, stderr=self.log
        )

    def wait_until_listening(self):
        """Returns False if the server exits instead."""
        said = self.process.stdout.readline()
        assert said == b"" or said.startswith(b"listening"), said
        return said != b""

    def kill(self):
        self.process.kill()
        self.process.wait()

    def stop(self):
        self.process.terminate()
        assert self.process.wait(30) == 0, "the server didn't stop cleanly"

    def restart(self, end):
        """`end` is Server.kill or Server.stop."""
        end(self)
        self.launch()
        assert self.wait_until_listening(), "the server didn't start again"


@contextlib.contextmanager
def launched_server(folder, memory, **options):
    """Gives a server that may yet fail to start."""
    server = Server(folder, memory, **options)
    server.launch()
    try:
        yield server
    finally:
        server.kill()


@contextlib.contextmanager
def running_server(folder=None, memory=None, **options):
    with launched_server(folder, memory, **options) as server:
        assert server.wait_until_listening(), "the server didn't start"
        yield server


class Client:
    def __init__(self, role, number):
        self.stream = socket.create_connection(("127.0.0.1", PORT), timeout=60).makefile("rw")
        status, name = self.ask(f"HELLO {role} {token(role, number)}")
        assert (status, name.rstrip("x")) == ("OK", f"{role}{number}")

    def ask(self, request):
        self.stream.write(request + "\n")
        self.stream.flush()
        return self.stream.readline().split()

    def page(self, request):
        """Returns the words of each line of a listing."""
        reply = self.ask(request)
        assert reply[:1] == ["OK"], f"{request} got {reply}"
        return [self.stream.readline().split() for _ in range(int(reply[1]))]

    def change(self, request):
        """Returns the reply, or None if the change was refused for lack of memory."""
        reply = self.ask(request)
        assert reply[:1] == ["OK"] or reply == ["ERR", "down"], f"{request} got {reply}"
        return reply if reply[0] == "OK" else None


def fill_with_new_tags():
    """Gives ann new sets by swaps that are released, until that's refused. Returns their tags."""

    def fill(lane):
        desk, tags = Client("counter", lane), [f"out{lane}"]
        assert desk.change(f"CHECKIN ann out{lane}")
        while True:
            tag = f"{lane}-{len(tags)}".ljust(64, "x")
            if not desk.change(f"SWAP ann out{lane} {tag}"):
                return tags
            tags.append(tag)
            assert desk.change(f"RELEASE ann {tag}"), "a swap left no room for other changes"

    with ThreadPoolExecutor(16) as pool:
        return [tag for tags in pool.map(fill, range(16)) for tag in tags]
