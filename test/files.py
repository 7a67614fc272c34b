#!/usr/bin/env python3
"""The client's command line, given the WAV files that a user might have."""
import os
import struct

import harness
from harness import run, studio

PCM_GUID = bytes.fromhex("0100000000001000800000aa00389b71")


def chunk(name, body):
    return name + struct.pack("<I", len(body)) + body + bytes(len(body) % 2)


def write_wav(path, pcm, rate=48000, channels=1, bits=24, guid=None, silence=0):
    """With a guid, the header is the extensible kind. `silence` adds that many bytes, sparsely."""
    frame = channels * bits // 8
    kind = 0xFFFE if guid else 1
    layout = struct.pack("<HHIIHH", kind, channels, rate, rate * frame, frame, bits)
    if guid:
        layout += struct.pack("<HHI", 22, bits, 0) + guid
    start = b"WAVE" + chunk(b"bext", b"odd") + chunk(b"fmt ", layout)
    start += b"data" + struct.pack("<I", len(pcm) + silence) + pcm
    with open(path, "wb") as file:
        file.write(b"RIFF" + struct.pack("<I", len(start) + silence) + start)
        file.truncate(file.tell() + silence)


def expect_exact_master(pcm, **layout):
    write_wav("take.wav", pcm, **layout)
    sent = run("send", "2000000", "take.wav")
    assert sent.returncode == 0, sent.stderr
    take, _, _, _, _, frames, _, _ = harness.producer().ask_pages("takes")[-1]
    assert run("ask", f"passage all 1 {take}:0-{frames}").returncode == 0
    assert run("master", "all", "master.wav").returncode == 0
    master = studio.Recording.read("master.wav")
    assert (master.pcm, master.rate, master.channels) == (pcm, layout["rate"], layout["channels"])


def expect_nothing_sung(**layout):
    """A bad file has to be found at once, or the takes before it would never be collected."""
    write_wav("good.wav", bytes(3))
    write_wav("bad.wav", bytes(18), **layout)
    before = harness.producer().ask_pages("takes")
    sent = run("send", "2000000", "good.wav", "bad.wav")
    assert sent.returncode == 1 and sent.stderr.startswith("bad.wav "), sent.stderr
    assert harness.producer().ask_pages("takes") == before


with harness.server():
    for guid in [None, PCM_GUID]:
        for rate, channels in [(8000, 1), (192_000, 2)]:
            pcm = os.urandom(3 * channels * 501)
            expect_exact_master(pcm, rate=rate, channels=channels, guid=guid)

    write_wav("cut.wav", bytes(1152 + 1))
    assert run("send", "2000000", "cut.wav").stdout.endswith("may be erased\n")

    for layout in [
        {"bits": 16},
        {"guid": b"\3" + PCM_GUID[1:]},
        {"rate": 7999},
        {"rate": 192_001},
        {"channels": 0},
        {"channels": 3},
        {"silence": 1152 * (1 << 20) - 15},  # one frame over the limit
    ]:
        expect_nothing_sung(**layout)
