#!/usr/bin/env python3
"""Sings at the highest rate while the producer hears and asks as fast as it can, in a studio with
half a million gaps. No live piece may be lost, or be left in the socket while `left` is counted.

Run it in an empty folder on an idle Linux machine, with the built server in PROGRAM and a free port
in PORT. It depends on timing, so it isn't one of the gate's scripts.
"""
import itertools
import multiprocessing
import os
import pathlib
import sys
import time

sys.path.append(str(pathlib.Path(__file__).resolve().parent.parent / "test"))
from helpers import harness
from helpers.repeated import RepeatedBlock
from live_take.audio import Recording
from live_take.listings import find_take
from live_take.pipeline import Pipeline

OLD_TAKES = 500
LIVE_BLOCKS = 4000  # four seconds

noise = RepeatedBlock(rate=192_000, channels=2, live_bits=23)
sender, producer = harness.sender(), harness.producer()


def bytes_in_socket():
    rows = (line.split() for line in open("/proc/net/udp"))
    [queues] = (row[4] for row in rows if row[1].endswith(":%04X" % harness.ADDRESS[1]))
    return int(queues.split(":")[1], 16)


def sing(take, fullest):
    start = time.monotonic()
    for block in range(LIVE_BLOCKS):
        time.sleep(max(0, start + block / noise.recording.blocks_per_second - time.monotonic()))
        sender.send(noise.piece("upper", take, block))
        if block % 10 == 0:
            fullest.value = max(fullest.value, bytes_in_socket())


with harness.server():
    harness.store_exact(1, Recording(os.urandom(3 * 48_000)))
    cuts = " ~6 ".join(f"1:{1500 * at + 100}-{1500 * at + 112}" for at in range(32))
    producer.ask(f"passage choppy 1 {cuts}")
    for take in range(2, 2 + OLD_TAKES):
        sender.ask(f"begin {take} 48000 1 12 100000")
        sender.ask(f"end {take} 48000000")
        for frame in range(0, 1024 * 10_000, 10_000):
            producer.ask(f"reject {take} {frame}-{frame + 5000}")

    requests = ["listen 1 0", "audition choppy 1 0", "cuts choppy", "left choppy", "left"]
    for take, request in enumerate(requests, 2 + OLD_TAKES):
        sender.ask(f"begin {take} 192000 2 23 {noise.recording.reserve}")
        fullest = multiprocessing.Value("q")
        live = multiprocessing.get_context("fork").Process(target=sing, args=(take, fullest))
        live.start()
        asking = itertools.takewhile(lambda _: live.is_alive(), itertools.repeat(request))
        replies = sum(1 for _ in Pipeline(producer, asking))

        time.sleep(1)
        sender.ask(f"end {take} {192 * LIVE_BLOCKS}")
        arrived = find_take(sender, take).audible
        print(f"{request}: {replies} replies, {arrived} live pieces, {fullest.value} bytes waiting")
        assert arrived == LIVE_BLOCKS
        assert fullest.value < 128 * 1024  # Linux gives a socket 208 kB by default.
