#!/usr/bin/env python3
"""The client's `resume`, after a `send` that was interrupted."""
import random
import shutil

import harness
from harness import studio
from relay import Relay

dice = random.Random(1)
link = Relay()
a, b = (studio.Recording(dice.randbytes(3 * 96_000)) for _ in range(2))
ENDED, ONE_SECOND_IN = "end 1 ", "upper 1 124 "


def takes():
    return harness.producer().ask("takes").decode()


def resume(*files):
    done = link.run("resume", "400000", *files)
    return done.returncode, done.stdout + done.stderr


def expect_master(recording):
    producer = harness.producer()
    producer.ask(f"passage verse 1 1:0-{recording.frames}")
    assert studio.fetch_master(producer, "verse").pcm == recording.pcm


def expect_finished():
    assert (outcome := resume("1=a.wav")) == (0, "take 1 may be erased\n"), outcome
    assert takes() == "1 finished 48000 1 12 96000 250 250\n"
    expect_master(a)


def an_ended_take_is_finished_after_a_restart():
    with harness.server():
        link.interrupt("send", "89875", "a.wav", after=ENDED)
        harness.producer().ask("passage verse 1 1:0-96000")
    with harness.server():
        expect_finished()


def a_live_take_is_ended_only_if_every_take_exists():
    with harness.server():
        link.interrupt("send", "89875", "a.wav", after=ONE_SECOND_IN)
        code, output = resume("1=a.wav", "7=a.wav")
        assert code == 1 and output.startswith("take 7 "), output
        assert takes().startswith("1 live ")
        expect_finished()


def another_file_is_not_sent():
    with harness.server():
        link.interrupt("send", "89875", "a.wav", after=ONE_SECOND_IN)
        assert resume("1=b.wav") == (1, "take 1 is stuck\n")
        assert link.pieces() == []
        expect_finished()


def one_changed_bit_leaves_one_block_stuck():
    with harness.server():
        link.interrupt("send", "89875", "a.wav", after=ENDED)
        changed = bytearray(a.pcm)
        changed[-3] ^= 1
        studio.save(studio.Recording(changed), "a.wav")
        assert resume("1=a.wav") == (1, "take 1 is stuck\n")
        assert takes() == "1 stuck 48000 1 12 96000 250 249\n"
        studio.save(a, "a.wav")
        expect_finished()


for case in [
    an_ended_take_is_finished_after_a_restart,
    a_live_take_is_ended_only_if_every_take_exists,
    another_file_is_not_sent,
    one_changed_bit_leaves_one_block_stuck,
]:
    shutil.rmtree("data", ignore_errors=True)
    studio.save(a, "a.wav")
    studio.save(b, "b.wav")
    case()
