#!/usr/bin/env python3
"""Whatever the link and the takes, old material leaves half of the shortest queue that README.md
allows to the live take. That's measured against the same link without the old material, so it holds
even if this machine is too busy to sing evenly."""
import math
import random

from helpers import harness
from helpers.links import NarrowLink, Queue
from live_take.audio import Recording
from live_take.sending import Singer

dice = random.Random(1)


class Compared(NarrowLink):
    def __init__(self, capacity, round_trip, old_take):
        self.old_starts = (b"upper %d " % old_take, b"lower %d " % old_take)
        self.without_old, self.old_pieces, self.most_taken = Queue(capacity), 0, 0
        super().__init__(capacity, math.inf, round_trip)

    def admits(self, datagram, now):
        if datagram[17:].startswith(self.old_starts):
            self.old_pieces += 1
        else:
            taken = self.queue.seconds(now) - self.without_old.seconds(now)
            self.most_taken = max(self.most_taken, taken)
            self.without_old.add(datagram, now)
        return True


with harness.server():
    old = Recording(dice.randbytes(1152) * 20_000)
    for at, spare in enumerate([10_000, 40_000, 160_000, 410_000, 1_250_000, 5_000_000] * 2):
        rate, channels = dice.choice([(8000, 1), (44_100, 1), (48_000, 2), (192_000, 2)])
        live = Recording(dice.randbytes(3 * channels * rate * 3 // 2), rate, channels)
        capacity, take = live.reserve + spare, 2 * at + 1
        link = Compared(capacity, dice.choice([0, 0.02, 0.1, 0.2]), take)

        for request in [f"begin {take} 48000 1 12 {old.reserve}", f"end {take} {old.frames}"]:
            harness.sender().ask(request)
        sender = Singer(harness.paced_sender(capacity, link.address))
        sender.kept[take] = old
        sender.sing(take + 1, live)

        shortest_queue = max(0.02, 2600 / capacity)
        drawn = f"{rate} Hz, {channels} channels, {capacity} bytes a second"
        assert link.most_taken <= shortest_queue / 2, f"{drawn}: {link.most_taken * 1000:.0f} ms"
        assert link.old_pieces > 0, drawn
        for rejected in [f"{take} 0-{old.frames}", f"{take + 1} 0-{live.frames}"]:
            harness.producer().ask(f"reject {rejected}")
