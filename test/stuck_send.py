#!/usr/bin/env python3
"""`send` waits for a take of its own that's stuck, where `resume` would give up."""
import os
import time

from helpers import harness
from helpers.wavs import write_wav

write_wav("a.wav", os.urandom(3 * 96_000))
producer = harness.producer()

with harness.server(), harness.client("send", "2000000", "a.wav") as client:
    harness.wait_until(lambda: producer.ask("takes"))
    harness.sender().ask("lost 1 200-250")
    time.sleep(7)
    harness.wait_until(lambda: producer.ask("takes") == b"1 stuck 48000 1 12 96000 250 200\n")
    assert client.poll() is None

    producer.ask("reject 1 76800-96000")
    sent = harness.outcome(client)
    assert (sent.returncode, sent.stdout) == (0, "take 1 is live\ntake 1 may be erased\n"), sent
    assert producer.ask("takes") == b"1 finished 48000 1 12 96000 250 200\n"
