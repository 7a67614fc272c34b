#!/usr/bin/env python3
"""Whatever the disk does to an old take's audio, for good or for a while, all of the live take is
stored, and so is every old block that can be read. The others are logged, and count as lost."""
import os
import pathlib
import random
import shutil
import threading
import time

from helpers import disk, harness
from live_take.audio import Recording
from live_take.connection import parse_range
from live_take.listings import find_take
from live_take.sending import Singer

dice = random.Random(1)
old = Recording(dice.randbytes(1152 * 30_000))  # enough to reach a table file
live = Recording(dice.randbytes(3 * 48_000 * 2))
producer = harness.producer()


def store_rough():
    sender = harness.sender()
    sender.ask(f"begin 1 48000 1 12 {old.reserve}")
    sender.ask(f"end 1 {old.frames}")
    while not list(pathlib.Path("data/store").glob("*.table")):
        for layer, _, blocks in sender.ask_lines("poll 5000000"):
            for block in parse_range(blocks) if layer == "upper" else []:
                sender.send(old.piece(layer, 1, block))
        time.sleep(0.05)
    time.sleep(2)  # The file is still being written.


def keep_only(blocks):
    """This saves collecting all the rest."""
    for start, end in [(0, blocks.start), (blocks.stop, old.blocks)]:
        if start < end:
            producer.ask(f"reject 1 {384 * start}-{384 * end}")


def collect_until(sender, is_done):
    harness.wait_until(is_done, meanwhile=sender.poll, why=lambda: producer.ask("takes"))


def expect_borne(server, share, damage, seconds):
    """The damage lasts that long, or for good if that's None."""
    table = disk.largest_table()
    replaced = disk.overwrite(table, share, damage)
    unreadable = disk.unreadable_blocks(1, range(old.blocks))
    kept = range(max(min(unreadable) - 200, 0), min(max(unreadable) + 200, old.blocks))
    keep_only(kept)
    if seconds:
        threading.Timer(seconds, disk.overwrite, (table, share, replaced)).start()

    sender = Singer(harness.paced_sender(1_500_000))
    sender.kept[1] = old
    sender.sing(2, live)
    assert server.poll() is None, "the server has stopped"

    # Nothing is requested without a poll, so these are the pieces that came live.
    harness.wait_until(
        lambda: find_take(producer, 2).audible >= live.blocks,
        why=lambda: "the live take lost audio",
    )

    lost = set() if seconds else unreadable
    collect_until(sender, lambda: disk.erasable_blocks(2) == set(range(live.blocks)))
    collect_until(sender, lambda: sender.client.ask("wanted 1") == b"0\n")
    collect_until(sender, lambda: disk.erasable_blocks(1) == set(range(old.blocks)) - lost)
    assert find_take(producer, 1).progress == ("stuck" if lost else "finished")
    for block in set(kept) - lost:
        assert producer.ask(f"listen 1 {block}") == b"exact\n" + old.block_pcm(block)
    logged = pathlib.Path("server.log").read_text()
    assert all(f"take 1 block {block}\n" in logged for block in lost)


with harness.server():
    store_rough()
os.rename("data", "undamaged")

for size, seconds in [(4096, None), (4, None), (100_000, None), (4096, 1.5), (100_000, 3)]:
    shutil.rmtree("data", ignore_errors=True)
    shutil.copytree("undamaged", "data")
    with open("server.log", "w") as log, harness.server(log) as server:
        damage = dice.choice([bytes, dice.randbytes])(size)
        expect_borne(server, dice.uniform(0, 0.9), damage, seconds)
