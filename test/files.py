#!/usr/bin/env python3
"""The client's command line, given the WAV files that a user might have."""
import os

from helpers import harness
from helpers.harness import run
from helpers.wavs import PCM_GUID, chunk, write_wav
from live_take.listings import list_takes
from live_take.wav import read_whole


def expect_exact_master(pcm, **layout):
    write_wav("take.wav", pcm, **layout)
    sent = run("send", "2000000", "take.wav")
    assert sent.returncode == 0, sent.stderr
    take = list_takes(harness.producer())[-1]
    assert run("ask", f"passage all 1 {take.number}:0-{take.frames}").returncode == 0
    assert run("master", "all", "master.wav").returncode == 0
    master = read_whole("master.wav")
    assert (master.pcm, master.rate, master.channels) == (pcm, layout["rate"], layout["channels"])


def expect_nothing_sung(**layout):
    """A bad file has to be found at once, or the takes before it would never be collected."""
    write_wav("good.wav", bytes(3))
    write_wav("bad.wav", bytes(18), **layout)
    before = harness.producer().ask_pages("takes")
    sent = run("send", "2000000", "good.wav", "bad.wav")
    assert sent.returncode == 1 and sent.stderr.startswith("bad.wav "), sent.stderr
    assert harness.producer().ask_pages("takes") == before


def an_unfinished_header_is_refused():
    noise = os.urandom(3 * 96_000)
    for pcm, size in [(noise, 0), (bytes(len(noise)), 0), (noise, 3 * 24_000)]:
        write_wav("a.wav", pcm, size=size)
        sent = run("send", "2000000", "a.wav")
        assert (sent.returncode, sent.stdout) == (1, "") and sent.stderr.startswith("a.wav "), sent
        assert harness.producer().ask("takes") == b""


def expect_sung_whole(take, blocks=250, **layout):
    write_wav("a.wav", os.urandom(1152 * blocks), **layout)
    sent = run("send", "2000000", "a.wav")
    assert sent.returncode == 0, sent.stderr
    assert sent.stdout == f"take {take} is live\ntake {take} may be erased\n"
    line = harness.producer().ask(f"takes {take - 1}")
    assert line == b"%d finished 48000 1 12 %d %d %d\n" % (take, 384 * blocks, blocks, blocks)


with harness.server():
    an_unfinished_header_is_refused()
    expect_sung_whole(1, blocks=0)
    expect_sung_whole(2, after=chunk(b"LIST", b"INFO" + chunk(b"INAM", b"verse")))
    expect_sung_whole(3, size=4_294_967_295)

    for guid in [None, PCM_GUID]:
        for rate, channels in [(8000, 1), (192_000, 2)]:
            pcm = os.urandom(3 * channels * 501)
            expect_exact_master(pcm, rate=rate, channels=channels, guid=guid)

    write_wav("cut.wav", bytes(1152 + 1))
    assert run("send", "2000000", "cut.wav").stdout.endswith("may be erased\n")

    for layout in [
        {"bits": 16},
        {"guid": b"\3" + PCM_GUID[1:]},
        {"rate": 7999},
        {"rate": 192_001},
        {"channels": 0},
        {"channels": 3},
        {"width": 4},
        {"silence": 1152 * (1 << 20) - 15},  # one frame over the limit
    ]:
        expect_nothing_sung(**layout)
