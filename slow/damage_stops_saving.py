#!/usr/bin/env python3
"""Goes on recording over a damaged file until no audio can be saved, and then mends it as README.md
says.

Run it in an empty folder with 2 GB free, with the built server in PROGRAM and a free port in PORT.
"""
import pathlib
import sys
import time

sys.path.append(str(pathlib.Path(__file__).resolve().parent.parent / "test"))
from helpers import disk, harness
from helpers.repeated import RepeatedBlock
from live_take.connection import parse_range
from live_take.fetching import fetch_master
from live_take.listings import find_take, list_takes

BLOCKS = 100_000

noise = RepeatedBlock()
sender, producer = harness.sender(), harness.producer()


def is_down(request):
    status = b""
    while not status:
        _, status, _ = sender.await_reply([sender.send_request(request)])
    return status == b"down"


def sing(take):
    """Supplies the take before it meanwhile. Returns whether all of it was heard."""
    sender.ask(f"begin {take} 48000 1 12 100000")
    for block in range(BLOCKS):
        sender.send(noise.piece("upper", take, block))
        if take > 1:
            sender.send(noise.piece("lower", take - 1, block))
        if block % 20 == 0:
            time.sleep(0.003)
    time.sleep(1)
    sender.ask(f"end {take} {384 * BLOCKS}")
    return find_take(producer, take).audible > 0.99 * BLOCKS


with open("server.log", "w") as log, harness.server(log) as server:
    assert sing(1)
    table = disk.largest_table()
    backup = table.read_bytes()
    disk.overwrite(table, 0.5, bytes(4096))
    take = next(take for take in range(2, 20) if not sing(take))

    harness.wait_until(
        lambda: is_down("poll 0"), why=lambda: "nothing is being saved, and the server says `ok`"
    )
    assert is_down(f"begin {take + 1} 48000 1 12 100000")
    assert f"{table.name} is damaged" in pathlib.Path("server.log").read_text()
    heard = sum(later.audible for later in list_takes(producer)[1:])
    print(f"saving stopped {heard} blocks after the damage")

    # The producer can still save what's exact.
    producer.ask("passage verse 1 1:0-384")
    assert fetch_master(producer, "verse").pcm == noise.recording.pcm

table.write_bytes(backup)
with harness.server():
    sender.ask("found 1")
    while find_take(producer, 1).progress != "finished":
        for layer, number, blocks in sender.ask_lines("poll 1000000"):
            for block in parse_range(blocks):
                sender.send(noise.piece(layer, int(number), block))
        time.sleep(0.05)
    assert sing(take + 1)
