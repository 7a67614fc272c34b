#!/usr/bin/env python3
"""Sending fails with "Network is unreachable" for a moment, two seconds into a take."""
import os
import shutil
import time

from helpers import broken_network, harness
from helpers.links import Relay
from live_take.audio import Audio, Recording
from live_take.wav import read_whole, save

a = Recording(os.urandom(3 * 8 * 48_000))
save(a, "a.wav")
save(Audio(os.urandom(3 * 48_000)), "b.wav")

for seconds in [0.012, 0.2, 3]:
    shutil.rmtree("data", ignore_errors=True)
    with harness.server():
        link, started = Relay(), time.monotonic()
        arguments = ["send", "500000", "a.wav", "b.wav"]
        broken = broken_network.wrapper(seconds, "upper 1 250 ")
        with harness.client(*arguments, address=link.address, wrapper=broken) as client:
            printed = [client.stdout.readline(), client.stdout.readline()]
            assert printed == ["take 1 is live\n", "take 2 is live\n"], client.communicate()
            assert time.monotonic() - started >= 8, "the take ended early"
            sent = harness.outcome(client)
        assert (sent.returncode, sent.stderr) == (0, ""), sent
        assert sorted(sent.stdout.splitlines()) == ["take 1 may be erased", "take 2 may be erased"]

        while_live = set(link.sent[: link.sent.index(b"end 1 384000")])
        assert a.piece("upper", 1, 250) not in while_live
        assert all(a.piece("upper", 1, block) in while_live for block in range(6 * 125, 8 * 125))
        assert harness.run("hear", "1", "heard.wav").stdout == "0-384000 exact\n"
        assert read_whole("heard.wav").pcm == a.pcm
