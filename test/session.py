#!/usr/bin/env python3
"""A whole session with the built server, over a link that loses, repeats and reorders datagrams."""
import random
import time

from helpers import harness
from live_take.audio import Recording
from live_take.connection import Client
from live_take.fetching import fetch_master
from live_take.pacing import PacedClient
from live_take.sending import Singer

CAPACITY = 130_000  # Full quality would take 144,000 before any headers.
dice = random.Random(1)


class BadLink(Client):
    reply_timeout = 0.1

    def __init__(self, *arguments):
        super().__init__(*arguments)
        self.delayed, self.bytes_of_take_1 = [], 0

    def transmit(self, datagram):
        if datagram[17:].startswith((b"upper 1 ", b"lower 1 ")):
            self.bytes_of_take_1 += len(datagram) + 48
        luck = dice.random()
        if luck < 0.1:
            return
        if luck < 0.2:
            return self.delayed.append(datagram)
        late, self.delayed = self.delayed, []
        for each in [datagram] * (2 if luck < 0.3 else 1) + late:
            super().transmit(each)


class PacedBadLink(PacedClient, BadLink):
    """The sender paces what it sends, and can't see what then becomes of it."""


def sample(recording, frame):
    return int.from_bytes(recording.pcm[3 * frame : 3 * frame + 3], "little", signed=True)


first, second = (Recording(dice.randbytes(3 * 96_100)) for _ in range(2))
link, producer = harness.paced_sender(CAPACITY, kind=PacedBadLink), harness.producer()
sender = Singer(link)

with harness.server():
    sender.sing(1, first)
    link.bytes_of_take_1, start = 0, time.monotonic()
    sender.sing(2, second)
    assert 0 < link.bytes_of_take_1 <= (CAPACITY - second.reserve) * (time.monotonic() - start)

    producer.ask("passage verse 1 1:0-48000 ~480 2:47000-96100")
    producer.ask("reject 1 48480-96100")
    assert producer.ask("report") == b"verse collecting 1 1 48000 1 97100\n"

with harness.server() as process:
    assert sorted(sender.finish()) == [1, 2]
    assert process.stdout.readline() == b"finished: verse, revision 1\n"

# The sender has erased everything, and the server has been killed twice.
with harness.server() as process:
    master = fetch_master(producer, "verse")
    assert master.pcm[: 3 * 47_520] == first.pcm[: 3 * 47_520]
    assert master.pcm[3 * 48_480 :] == second.pcm[3 * 47_480 :]
    for step in range(960):
        gain = 2 * step + 1  # in 1920ths
        total = sample(first, 47_520 + step) * (1920 - gain) + sample(second, 46_520 + step) * gain
        assert sample(master, 47_520 + step) == (total + 960) // 1920

    # All of the second take was kept, though the passage uses only half.
    for block in range(second.blocks):
        pcm = second.pcm[1152 * block : 1152 * (block + 1)].ljust(1152, b"\0")
        assert producer.ask(f"listen 2 {block}") == b"exact\n" + pcm

    process.terminate()
    assert process.wait(20) == 0
