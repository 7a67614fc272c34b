#!/usr/bin/env python3
"""Collects one take during the next, over an uplink that has just the capacity that was named."""
import os

from helpers.two_takes import send_two_takes
from live_take.audio import Audio
from live_take.wav import save

for path in ["a.wav", "b.wav"]:
    save(Audio(os.urandom(3 * 480_000)), path)

for capacity in [500_000, 250_000]:
    exact, live = send_two_takes(capacity, limit=0.05)
    assert live == 1250 and exact >= 1000, (capacity, live, exact)
