#!/usr/bin/env python3
"""Collects the longest take, which lost one live piece in 50, in a studio that has 9,999 takes.
Then the producer saves it in each of the three ways.

Run it in an empty folder with 7 GB free, with the built server in PROGRAM and a free port in PORT.
"""
import os
import pathlib
import sys
import time

sys.path.append(str(pathlib.Path(__file__).resolve().parent.parent / "test"))
from helpers import harness
from helpers.repeated import RepeatedBlock
from live_take.connection import parse_range
from live_take.listings import find_take
from live_take.wav import read_whole

BLOCKS = 1 << 20

noise = RepeatedBlock()
sender, producer = harness.sender(), harness.producer()
start = time.monotonic()


def show(stage):
    asked = time.monotonic()
    sender.ask("poll 0")
    now = time.monotonic()
    progress = producer.ask("takes 9998").decode().strip()
    print(f"{now - start:.0f} s, {stage}: {progress} (a poll takes {1000 * (now - asked):.0f} ms)")


with harness.server():
    for take in range(1, 9999):
        sender.ask(f"begin {take} 48000 1 12 100000")
        sender.ask(f"end {take} 0")
    sender.ask("begin 9999 48000 1 12 100000")
    show("begun")

    for block in range(BLOCKS):
        if block % 50:
            sender.send(noise.piece("upper", 9999, block))
        else:
            time.sleep(0.002)
    sender.ask(f"end 9999 {384 * BLOCKS}")
    show("sung")

    while find_take(producer, 9999).progress != "finished":
        for layer, _, blocks in sender.ask_lines("poll 12500000"):
            for block in parse_range(blocks):
                sender.send(noise.piece(layer, 9999, block))
    show("collected")

with harness.server():
    assert sender.ask("erasable 9999 0") == b"0-%d\n" % BLOCKS
    for block in range(0, BLOCKS, 101):
        assert producer.ask(f"listen 9999 {block}") == b"exact\n" + noise.recording.pcm
    show("checked after a kill")

    producer.ask(f"passage all 1 9999:0-{384 * BLOCKS}")
    for command, source in [("hear", "9999"), ("audition", "all"), ("master", "all")]:
        done = harness.run(command, source, "all.wav", timeout=None)
        printed = "" if command == "master" else f"0-{384 * BLOCKS} exact\n"
        assert (done.returncode, done.stdout) == (0, printed), done
        saved = read_whole("all.wav")
        assert saved.blocks == BLOCKS
        assert all(saved.block_pcm(block) == noise.recording.pcm for block in range(BLOCKS))
        os.remove("all.wav")
        show(f"saved by {command}")
