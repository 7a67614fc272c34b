"""Starts the built server for the scripts beside this file."""
import contextlib
import os
import pathlib
import subprocess
import sys

sys.path.append(str(pathlib.Path(__file__).resolve().parent.parent / "client"))
import studio

ADDRESS = ("127.0.0.1", int(os.environ["PORT"]))
KEYS = {"SENDER_KEY": os.urandom(16).hex(), "PRODUCER_KEY": os.urandom(16).hex()}
os.environ["XDG_STATE_HOME"] = os.path.abspath("state")  # where the client keeps its records


@contextlib.contextmanager
def server(log=None):
    """The server is killed at the end of the block, unless it has already stopped."""
    command = [os.environ["PROGRAM"], "--listen", "%s:%d" % ADDRESS]
    environment = os.environ | KEYS
    with subprocess.Popen(command, env=environment, stdout=subprocess.PIPE, stderr=log) as process:
        try:
            assert process.stdout.readline().startswith(b"listening")
            yield process
        finally:
            process.kill()


def client_command(arguments, address=ADDRESS):
    return [sys.executable, studio.__file__, "%s:%d" % address, *arguments]


def run(*arguments, address=ADDRESS):
    """Runs the client from its command line."""
    command = client_command(arguments, address)
    environment = os.environ | KEYS
    return subprocess.run(command, env=environment, capture_output=True, text=True, timeout=30)


def sender(kind=studio.Client):
    return kind(ADDRESS, b"S", KEYS["SENDER_KEY"])


def producer(kind=studio.Client):
    return kind(ADDRESS, b"P", KEYS["PRODUCER_KEY"])


def erasable_runs(sender, take):
    runs = []
    while page := sender.ask_lines(f"erasable {take} {runs[-1].stop if runs else 0}"):
        runs += [studio.parse_range(word) for (word,) in page]
    return runs


def store_exact(take, recording):
    """Begins and ends a take, and supplies all of it, faster than it would be sung."""
    client = sender()
    layout = f"{recording.rate} {recording.channels} {recording.live_bits}"
    client.ask(f"begin {take} {layout} {recording.reserve}")
    client.ask(f"end {take} {recording.frames}")
    while client.ask(f"wanted {take}") != b"0\n":
        for layer, requested, blocks in client.ask_lines("poll 2000000"):
            if int(requested) == take:
                for block in studio.parse_range(blocks):
                    client.send(recording.piece(layer, take, block))
