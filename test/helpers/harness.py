"""Starts the built server and the client."""
import contextlib
import os
import subprocess
import sys
import time

from helpers import CLIENT
from live_take.connection import Client, parse_range
from live_take.pacing import PacedClient

ADDRESS = ("127.0.0.1", int(os.environ["PORT"]))
KEYS = {"SENDER_KEY": os.urandom(16).hex(), "PRODUCER_KEY": os.urandom(16).hex()}
os.environ["XDG_STATE_HOME"] = os.path.abspath("state")  # where the client keeps its records


@contextlib.contextmanager
def server(log=None):
    """The server is killed at the end of the block, unless it has already stopped."""
    command = [os.environ["PROGRAM"], "--listen", "%s:%d" % ADDRESS]
    environment = os.environ | KEYS
    with subprocess.Popen(command, env=environment, stdout=subprocess.PIPE, stderr=log) as process:
        try:
            assert process.stdout.readline().startswith(b"listening")
            yield process
        finally:
            process.kill()


@contextlib.contextmanager
def client(*arguments, address=ADDRESS, wrapper=()):
    """Starts the client from its command line, by way of `wrapper` if there is one. It's killed at
    the end of the block, unless it has already stopped."""
    command = [sys.executable, *wrapper, CLIENT / "studio.py", "%s:%d" % address, *arguments]
    pipes = {"stdout": subprocess.PIPE, "stderr": subprocess.PIPE, "text": True}
    with subprocess.Popen(command, env=os.environ | KEYS, **pipes) as process:
        try:
            yield process
        finally:
            process.kill()


def outcome(process, timeout=30):
    """Waits for a client to end."""
    stdout, stderr = process.communicate(timeout=timeout)
    return subprocess.CompletedProcess(process.args, process.returncode, stdout, stderr)


def run(*arguments, timeout=30, **options):
    with client(*arguments, **options) as process:
        return outcome(process, timeout)


def sender(kind=Client):
    return kind(ADDRESS, b"S", KEYS["SENDER_KEY"])


def paced_sender(capacity, address=ADDRESS, kind=PacedClient):
    return kind(address, KEYS["SENDER_KEY"], capacity)


def producer(kind=Client):
    return kind(ADDRESS, b"P", KEYS["PRODUCER_KEY"])


def wait_until(is_done, meanwhile=lambda: time.sleep(0.01), why=lambda: "it took too long"):
    deadline = time.monotonic() + 30
    while not is_done():
        assert time.monotonic() < deadline, why()
        meanwhile()


def erasable_runs(sender, take):
    runs = []
    while page := sender.ask_lines(f"erasable {take} {runs[-1].stop if runs else 0}"):
        runs += [parse_range(word) for (word,) in page]
    return runs


def store_exact(take, recording):
    """Begins and ends a take, and supplies all of it, faster than it would be sung."""
    client = sender()
    layout = f"{recording.rate} {recording.channels} {recording.live_bits}"
    client.ask(f"begin {take} {layout} {recording.reserve}")
    client.ask(f"end {take} {recording.frames}")
    while client.ask(f"wanted {take}") != b"0\n":
        for layer, requested, blocks in client.ask_lines("poll 2000000"):
            if int(requested) == take:
                for block in parse_range(blocks):
                    client.send(recording.piece(layer, take, block))
