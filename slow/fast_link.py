#!/usr/bin/env python3
"""Sings a take while an old one is collected over a gigabit link. No live piece may be lost.

Run it in an empty folder on an idle machine, with the built server in PROGRAM and a free port in
PORT. It depends on timing, so it isn't one of the gate's scripts.
"""
import multiprocessing
import pathlib
import sys
import time

sys.path.append(str(pathlib.Path(__file__).resolve().parent.parent / "test"))
from helpers import harness
from helpers.repeated import RepeatedBlock
from live_take.connection import parse_range
from live_take.listings import list_takes
from live_take.sending import POLL_INTERVAL

CAPACITY = 125_000_000
LIVE_BLOCKS = 1250  # ten seconds

noise = RepeatedBlock()
sender = harness.sender()


def sing():
    for block in range(LIVE_BLOCKS):
        sender.send(noise.piece("upper", 2, block))
        time.sleep(1 / noise.recording.blocks_per_second)


with harness.server():
    for request in ["begin 1 48000 1 12 100000", "end 1 400000000", "begin 2 48000 1 12 100000"]:
        sender.ask(request)

    live = multiprocessing.get_context("fork").Process(target=sing)
    live.start()
    while live.is_alive():
        next_poll = time.monotonic() + POLL_INTERVAL
        for layer, _, blocks in sender.ask_lines(f"poll {CAPACITY}"):
            for block in parse_range(blocks):
                sender.send(noise.piece(layer, 1, block))
        time.sleep(max(0, next_poll - time.monotonic()))

    time.sleep(2)
    old_blocks, live_blocks = (take.audible for take in list_takes(sender))
    print(f"{live_blocks} of {LIVE_BLOCKS} live pieces arrived, and {old_blocks} old ones")
    assert live_blocks == LIVE_BLOCKS and old_blocks > 10 * LIVE_BLOCKS
