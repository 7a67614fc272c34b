#!/usr/bin/env python3
"""Makes first.wav and second.wav for README.md's example. Each is a tone of three seconds."""
import math
import os
import wave

RATE = 48_000

for path, pitch in [("first.wav", 440), ("second.wav", 660)]:
    if os.path.exists(path):
        continue  # It may be a real recording.
    samples = (round(2e6 * math.sin(math.tau * pitch * at / RATE)) for at in range(3 * RATE))
    with wave.open(path, "wb") as file:
        file.setparams((1, 3, RATE, 0, "NONE", ""))
        file.writeframes(b"".join(sample.to_bytes(3, "little", signed=True) for sample in samples))
