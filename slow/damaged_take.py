#!/usr/bin/env python3
"""The disk damages 4 kB of a take's rough audio, just as the next take begins.

Run it in an empty folder on an idle machine, with the built server in PROGRAM and a free port in
PORT. It sings for 100 seconds, so it isn't one of the gate's scripts.
"""
import os
import pathlib
import sys

sys.path.append(str(pathlib.Path(__file__).resolve().parent.parent / "test"))
from helpers import disk, harness
from helpers.links import Relay
from live_take.audio import Audio, Recording
from live_take.wav import save

a = Recording(os.urandom(6 * 192_000 * 40), rate=192_000, channels=2)
save(a, "a.wav")
save(Audio(os.urandom(3 * 48_000 * 60)), "b.wav")
link, producer = Relay(), harness.producer()

with open("server.log", "w") as log, harness.server(log) as server:
    with harness.client("send", "1500000", "a.wav", "b.wav", address=link.address) as client:
        assert "take 2 is live\n" in client.stdout
        disk.overwrite(disk.largest_table(), 0.5, bytes(4096))
        assert "take 2 may be erased\n" in client.stdout, server.poll()

    # Any live piece that wasn't stored would have been sent again.
    assert sum(piece.startswith(b"upper 2 ") for piece in link.pieces()) == 7500
    assert producer.ask("takes").startswith(b"1 stuck ")
    unreadable = disk.unreadable_blocks(1, range(a.blocks))
    assert unreadable and disk.erasable_blocks(1) == set(range(a.blocks)) - unreadable
    logged = pathlib.Path("server.log").read_text()
    assert all(f"take 1 block {block}\n" in logged for block in unreadable)

with open("server.log", "w") as log, harness.server(log) as server:
    resumed = harness.run("resume", "5000000", "1=a.wav")
    assert (resumed.returncode, resumed.stdout) == (1, "take 1 is stuck\n"), resumed
    assert server.poll() is None
    print(f"{len(unreadable)} blocks are damaged, and the rest are exact")
