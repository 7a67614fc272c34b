#!/usr/bin/env python3
"""A data folder and a record that an earlier version wrote still work.

The sample has what was left when `send 89875 a.wav` was killed one second in and the server was
stopped, apart from the files that only hold room on the disk. It's not to be made again."""
import pathlib
import shutil

from helpers import harness
from live_take.audio import Recording
from live_take.wav import read_whole, save

shutil.unpack_archive(pathlib.Path(__file__).parent / "samples" / "interrupted_take.tar.xz")
harness.KEYS.update(SENDER_KEY="the-sender's-own-key", PRODUCER_KEY="the-producer's-own-key")
a = Recording((bytes(range(255)) * 1200)[: 3 * 96_000])
save(a, "a.wav")
[record] = pathlib.Path("state").glob("live-take/*/1@*")
assert record.stat().st_size == 8042

with harness.server():
    assert harness.producer().ask("takes") == b"1 live 48000 1 12 48000 125 0\n"
    resumed = harness.run("resume", "2000000", "1=a.wav")
    assert (resumed.returncode, resumed.stdout) == (0, "take 1 may be erased\n"), resumed
    assert harness.run("hear", "1", "h.wav").stdout == "0-96000 exact\n"
    assert read_whole("h.wav").pcm == a.pcm

    # The same file still gets the same record.
    assert harness.run("send", "2000000", "a.wav").returncode == 0
    [new_record] = record.parent.glob("2@*")
    assert new_record.read_bytes() == record.read_bytes()
