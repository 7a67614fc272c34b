#!/usr/bin/env python3
"""Takes the built server to the protocol's limits. Every reply still has to fit in a datagram."""
import os
import time

from helpers import harness
from helpers.harness import erasable_runs
from helpers.repeated import RepeatedBlock
from live_take.connection import Refused
from live_take.fetching import fetch_master
from live_take.listings import list_takes

MAX_BLOCKS = 1 << 20
MAX_FRAMES = 384 * MAX_BLOCKS


def is_refused(client, request, reason):
    try:
        client.ask(request)
    except Refused as refusal:
        return str(refusal) == f"refused {reason}"
    return False


with harness.server():
    sender, producer = harness.sender(), harness.producer()
    for take in range(9950, 10_000):
        sender.ask(f"begin {take} 192000 1 23 125000000")
        assert is_refused(sender, f"end {take} {MAX_FRAMES + 1}", "malformed")
        sender.ask(f"end {take} {MAX_FRAMES}")
    assert [take.number for take in list_takes(producer)] == list(range(9950, 10_000))

    names = [f"{number:032}" for number in range(256)]
    cuts = " ~9999999 ".join(f"{take}:100000000-300000000" for take in range(9960, 9992))
    for name in names:
        producer.ask(f"passage {name} 9999 {cuts}")
    assert is_refused(producer, "passage another 1 9960:0-1", "too_many")
    assert [line[0] for line in producer.ask_pages("report")] == names

    # Nothing has arrived, and the passages ahead need just the same blocks.
    both_layers = 48 * 24 + 2 * 111
    needed = sum(
        len(range((100_000_000 - before) // 384, (300_000_000 + after - 1) // 384 + 1))
        for before, after in [(0, 9_999_999), *[(9_999_999, 9_999_999)] * 30, (9_999_999, 0)]
    )
    for request, blocks in [(f"left {names[-1]}", needed), ("left", 50 * MAX_BLOCKS)]:
        assert producer.ask(request) == b"%d 0 0 %d 0\n" % (blocks, blocks * both_layers)

    longest = " ~10000000 ".join(f"{take}:100000000-300000000" for take in range(9960, 9992))
    producer.ask(f"passage {names[-1]} 9999 {longest}")
    assert producer.ask(f"cuts {names[-1]}").decode() == longest + "\n"

    too_long = harness.run("master", names[-1], "long.wav")
    assert too_long.returncode == 1 and "too long for a WAV file" in too_long.stderr
    assert not os.path.exists("long.wav")

    for frame in range(0, 2048, 2):
        producer.ask(f"reject 9950 {frame}-{frame + 1}")
    assert is_refused(producer, "reject 9950 5000-9000", "too_many")
    assert erasable_runs(sender, 9950) == []

    # The largest pieces, for every other block at the very end of a take.
    noise = RepeatedBlock(live_bits=23)
    blocks = range(MAX_BLOCKS - 400, MAX_BLOCKS, 2)
    for block in blocks:
        for layer in ["upper", "lower"]:
            sender.send(noise.piece(layer, 9999, block))
        sender.ask("poll 0")  # This keeps the pieces from overflowing the socket's buffer.
    sent_runs = [range(block, block + 1) for block in blocks]
    harness.wait_until(lambda: erasable_runs(sender, 9999) == sent_runs)

    assert int(sender.ask("wanted 9999")) == MAX_BLOCKS - len(blocks)

    producer.ask(f"passage {names[0]} 0 9999:{384 * blocks[0]}-{MAX_FRAMES}")
    producer.ask(f"passage {names[1]} 0 9999:{384 * blocks[-1]}-{384 * blocks[-1] + 384}")
    assert fetch_master(producer, names[1]).pcm == noise.recording.pcm
    time.sleep(0.1)
    assert len(sender.ask_lines("poll 125000000")) == 40

    for size in [*range(1300), 65_000] * 20:
        sender.transmit(b"S"[:size] + os.urandom(max(size - 1, 0)))
    assert producer.ask(f"listen 9999 {blocks[0]}") == b"exact\n" + noise.recording.pcm
