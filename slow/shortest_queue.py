#!/usr/bin/env python3
"""Collects one take during the next, over the shortest queue that README.md allows. No live piece
may be lost.

Run it in an empty folder on an idle Linux machine, with the built server in PROGRAM and a free port
in PORT. It depends on timing, so it isn't one of the gate's scripts.
"""
import os
import pathlib
import sys

sys.path.append(str(pathlib.Path(__file__).resolve().parent.parent / "test"))
from helpers.two_takes import send_two_takes
from live_take.audio import Recording
from live_take.wav import save

for capacity, rate, channels, round_trip in [
    (25_000, 8000, 1, 0.1),
    (100_000, 48_000, 1, 0.02),
    (130_000, 48_000, 1, 0.1),
    (500_000, 48_000, 2, 0.05),
    (800_000, 192_000, 2, 0.1),
    (2_000_000, 192_000, 2, 0.02),
]:
    recording = Recording(os.urandom(3 * channels * rate * 10), rate, channels)
    for path in ["a.wav", "b.wav"]:
        save(recording, path)
    exact, live = send_two_takes(capacity, max(0.02, 2600 / capacity), round_trip)
    print(f"{capacity}: {live} of {recording.blocks} live pieces arrived, and {exact} old ones")
    assert live == recording.blocks and exact > 0
