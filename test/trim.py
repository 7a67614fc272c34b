#!/usr/bin/env python3
"""Trims the longest take from the client's command line, with as many cuts as the list can hold."""
from helpers import harness
from helpers.harness import run

MAX_BLOCKS = 1 << 20
STRIDE = 384 * MAX_BLOCKS // 8192  # Each cut has a stretch of 128 blocks.


def list_passages(producer, cut_size):
    """`cut_size` says how many frames to take from the start of each stretch, by its number."""
    stretches = range(8191, -1, -1)  # Each cut goes ahead of all the others, which is the slowest.
    cuts = [f"1:{at * STRIDE}-{at * STRIDE + cut_size(at)}" for at in stretches]
    for number in range(256):
        producer.ask(f"passage {number:03} 1 {' '.join(cuts[32 * number : 32 * number + 32])}")


sender, producer = harness.sender(), harness.producer()
with harness.server():
    sender.ask("begin 1 48000 1 12 100000")
    sender.ask(f"end 1 {384 * MAX_BLOCKS}")

    list_passages(producer, lambda _: 1)
    refused = run("ask", "trim 1")
    assert refused.returncode == 1 and "refused too_many" in refused.stderr
    assert harness.erasable_runs(sender, 1) == []

    # The cuts now touch in eights, which leaves 1,024 gaps.
    list_passages(producer, lambda at: 1 if at % 8 == 7 else STRIDE)
    assert run("ask", "trim 1").returncode == 0

# The server has been killed.
with harness.server():
    gaps = [range(128 * at + 1, 128 * (at + 1)) for at in range(7, 8192, 8)]
    assert harness.erasable_runs(sender, 1) == gaps
    assert int(sender.ask("wanted 1")) == MAX_BLOCKS - 1024 * 127
