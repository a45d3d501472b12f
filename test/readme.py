#!/usr/bin/env python3
"""Runs the example in README.md, with the test runner's program and port in place of its own."""
import os
import re
import subprocess
from pathlib import Path

readme = (Path(__file__).parent.parent / "README.md").read_text()
blocks = re.findall(r"```\w+\n(.*?)```", readme.replace("7000", os.environ["PORT"]), re.DOTALL)
start, requests, replies = blocks[:3]
start = start.replace("stet build\n", "").replace("tmp/main", 'exec "$PROGRAM"')

env = dict(os.environ, TMPDIR=os.getcwd())
with subprocess.Popen(["bash", "-c", start], env=env, stdout=subprocess.PIPE) as server:
    try:
        assert server.stdout.readline().startswith(b"listening"), "the server didn't start"
        printed = subprocess.check_output(["bash", "-c", requests], text=True, timeout=60)
        assert printed == replies, printed
    finally:
        server.kill()
