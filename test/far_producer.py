#!/usr/bin/env python3
"""The producer saves audio from far away, while the edit changes or the server restarts."""
import contextlib
import itertools
import os
import pathlib
import time

from helpers import harness
from helpers.links import FarLink
from live_take.audio import Recording
from live_take.fetching import fetch_master
from live_take.wav import read_whole

FRAMES = 480_000
song = Recording(os.urandom(6 * FRAMES), channels=2)
producer = harness.producer()
wav = pathlib.Path("v.wav")


def expect_saved(pcm):
    saved = read_whole(wav)
    assert (saved.rate, saved.channels) == (48000, 2) and saved.pcm == pcm
    wav.unlink()


@contextlib.contextmanager
def fetching(command, source):
    """The block begins once the client has had its first samples."""
    link = FarLink()
    with harness.client(command, source, wav, address=link.address) as process:
        assert link.has_carried_samples.wait(30)
        yield process


def saves_faster_than_it_plays(command, source, printed):
    start = time.monotonic()
    result = harness.run(command, source, wav, address=FarLink().address)
    seconds = time.monotonic() - start
    assert (result.returncode, result.stdout) == (0, printed), result
    assert seconds < 10, seconds
    expect_saved(song.pcm)


def saves_over(link):
    producer.ask("passage start 1 1:0-20000")
    result = harness.run("master", "start", wav, address=link.address)
    assert result.returncode == 0, result
    expect_saved(song.pcm[: 6 * 20_000])


def saves_nothing_after(change, command, reason, existing=None):
    producer.ask(f"passage song 1 1:0-{FRAMES}")
    if existing:
        wav.write_bytes(existing)
    with fetching(command, "song") as process:
        producer.ask(change)
        done = harness.outcome(process)
    assert (done.returncode, done.stdout, done.stderr) == (1, "", f"refused {reason}\n"), done
    assert (wav.read_bytes() if wav.exists() else None) == existing
    wav.unlink(missing_ok=True)


def carries_on_through_a_restart(command, source, printed, pcm):
    with harness.server() as first_server, fetching(command, source) as process:
        first_server.kill()
        first_server.wait()
        time.sleep(1)
        assert process.poll() is None
        with harness.server():
            done = harness.outcome(process)
    assert (done.returncode, done.stdout, done.stderr) == (0, printed, ""), done
    expect_saved(pcm)


def finds_any_name_in_one_page():
    names = ["".join(word) for size in [1, 2, 3] for word in itertools.product('!"}~', repeat=size)]
    names += [stem + last for stem in ["}" + "~" * 30, "~" * 31] for last in "!uvwxyz{|}~"]
    for frames, name in enumerate(names, 1):
        producer.ask(f"passage {name} 1 1:0-{frames}")
    for frames, name in enumerate(names, 1):
        assert fetch_master(producer, name).pcm == song.pcm[: 6 * frames], name
    for name in ["", "#", "a b", "é", "~" * 33]:
        result = harness.run("master", name, wav)
        assert (result.returncode, result.stderr) == (1, "refused no_such_passage\n"), result


EDIT = "passage song 1 1:96000-192000 1:0-96000"
edited = song.pcm[6 * 96_000 : 6 * 192_000] + song.pcm[: 6 * 96_000]

with harness.server():
    harness.store_exact(1, song)
    producer.ask(f"passage song 1 1:0-{FRAMES}")
    saves_faster_than_it_plays("master", "song", "")
    saves_faster_than_it_plays("audition", "song", "0-480000 exact\n")
    saves_faster_than_it_plays("hear", "1", "0-480000 exact\n")

    saves_over(FarLink(delay=0.005, loss=0.2, jitter=0.01, repeats=0.2))
    saves_over(FarLink(delay=0.35, loss=0))  # The client repeats itself before any reply can come.

    finds_any_name_in_one_page()

    for command in ["master", "audition"]:
        saves_nothing_after("drop song", command, "no_such_passage", existing=b"an older file")
        saves_nothing_after(EDIT, command, "changed")

carries_on_through_a_restart("master", "song", "", edited)
carries_on_through_a_restart("audition", "song", "0-192000 exact\n", edited)
carries_on_through_a_restart("hear", "1", "0-480000 exact\n", song.pcm)
