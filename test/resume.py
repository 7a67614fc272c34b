#!/usr/bin/env python3
"""The client's `resume`, after a `send` that was interrupted."""
import os
import pathlib
import random
import shutil

from helpers import harness
from helpers.links import Relay
from helpers.wavs import write_wav
from live_take.audio import Audio, Recording
from live_take.fetching import fetch_master
from live_take.records import write_record
from live_take.wav import save

dice = random.Random(1)
link = Relay()
a, b = (Recording(dice.randbytes(3 * 96_000)) for _ in range(2))
ENDED, ONE_SECOND_IN = "end 1 ", "upper 1 124 "


def takes():
    return harness.producer().ask("takes").decode()


def resume(*files, capacity=400_000, through=link):
    done = through.run("resume", str(capacity), *files)
    return done.returncode, done.stdout + done.stderr


def expect_master(recording):
    producer = harness.producer()
    producer.ask(f"passage verse 1 1:0-{recording.frames}")
    assert fetch_master(producer, "verse").pcm == recording.pcm


def expect_finished():
    assert (outcome := resume("1=a.wav")) == (0, "take 1 may be erased\n"), outcome
    assert takes() == "1 finished 48000 1 12 96000 250 250\n"
    expect_master(a)


def an_ended_take_is_finished_after_a_restart():
    with harness.server():
        link.interrupt("send", "89875", "a.wav", after=ENDED)
        harness.producer().ask("passage verse 1 1:0-96000")
    with harness.server():
        expect_finished()


def a_live_take_is_ended_only_if_every_take_exists():
    with harness.server():
        link.interrupt("send", "89875", "a.wav", after=ONE_SECOND_IN)
        code, output = resume("1=a.wav", "7=a.wav")
        assert code == 1 and output.startswith("take 7 "), output
        assert takes().startswith("1 live ")
        expect_finished()


def interrupt_ten_seconds():
    """Kills `send` two seconds into a ten-second a.wav."""
    save(Audio(dice.randbytes(3 * 480_000)), "a.wav")
    link.interrupt("send", "2000000", "a.wav", after="upper 1 249 ")


def a_send_that_refuses_a_file_leaves_the_take_live():
    with harness.server():
        interrupt_ten_seconds()
        write_wav("c.wav", a.pcm, size=0)
        for files in [["typo.wav"], ["b.wav", "c.wav"]]:
            sent = link.run("send", "2000000", *files)
            assert sent.returncode == 1 and files[-1] in sent.stderr, sent
            assert takes().startswith("1 live ") and takes().count("\n") == 1, takes()
        assert resume("1=a.wav", capacity=2_000_000) == (0, "take 1 may be erased\n")
        assert takes() == "1 finished 48000 1 12 480000 1250 1250\n"


def the_file_of_a_take_that_was_cut_short_is_kept():
    with harness.server():
        interrupt_ten_seconds()
        assert link.run("send", "2000000", "b.wav").returncode == 0
        frames = takes().split()[5]
        outcome = resume("1=a.wav", capacity=2_000_000)
        assert outcome == (1, "take 1 is finished, but keep a.wav\n"), outcome
        assert takes().startswith(f"1 finished 48000 1 12 {frames} ") and int(frames) <= 96_000


def the_wrong_file_for_a_finished_take_is_kept():
    with harness.server():
        assert link.run("send", "2000000", "a.wav").returncode == 0
        link.interrupt("send", "2000000", "b.wav", after="upper 2 124 ")
        outcome = resume("1=b.wav")
        assert outcome == (1, "take 1 is finished, but keep b.wav\n"), outcome
        assert takes().splitlines()[1].startswith("2 live ")
        code, output = resume("1=a.wav", "2=b.wav")
        assert (code, output) == (0, "take 1 may be erased\ntake 2 may be erased\n"), output


def another_file_is_not_sent():
    with harness.server():
        link.interrupt("send", "89875", "a.wav", after=ONE_SECOND_IN)
        assert resume("1=b.wav") == (1, "take 1 is stuck\n")
        assert link.pieces() == []
        expect_finished()


def one_changed_bit_leaves_one_block_stuck():
    with harness.server():
        link.interrupt("send", "89875", "a.wav", after=ENDED)
        changed = bytearray(a.pcm)
        changed[-3] ^= 1
        save(Audio(changed), "a.wav")
        assert resume("1=a.wav") == (1, "take 1 is stuck\n")
        assert takes() == "1 stuck 48000 1 12 96000 250 249\n"
        save(a, "a.wav")
        expect_finished()


def expect_refused(files, start, through=link):
    code, output = resume(*files, through=through)
    assert code == 1 and output.startswith(start), output
    assert all(body.startswith(b"takes") for body in through.sent), through.sent


def nothing_changes_unless_every_file_can_be_checked():
    with harness.server():
        link.interrupt("send", "89875", "a.wav", after="poll ")
        save(Audio(a.pcm, rate=44_100), "slower.wav")
        pathlib.Path("text.wav").write_text("no audio")
        for path in ["missing.wav", "text.wav", "slower.wav", "."]:
            expect_refused([f"1={path}"], f"take 1 can't be resumed from {path}: ")
        expect_refused(["1=a.wav", "01=b.wav"], "take 1 is named twice")
        for argument in ["a.wav", "1=", "one=a.wav"]:
            expect_refused(["1=a.wav", argument], f"{argument} isn't TAKE=WAV")

        [record] = pathlib.Path("state").glob("live-take/*/1@*")
        saved = record.read_bytes()
        for damaged in [b"", saved[:-32], saved[:8] + b"\1" + saved[9:]]:
            record.write_bytes(damaged)
            expect_refused(["1=a.wav"], "take 1 can't")
        record.unlink()
        expect_refused(["1=a.wav"], "take 1 can't")
        record.write_bytes(saved)

    # That record is of an earlier data folder's take.
    for rate, frames in [(44_100, 96_000), (48_000, 96_001)]:
        shutil.rmtree("data")
        with harness.server():
            for request in [f"begin 1 {rate} 1 12 100000", f"end 1 {frames}"]:
                harness.sender().ask(request)
            expect_refused(["1=a.wav"], "take 1 can't")


def a_record_is_for_one_take_in_one_studio():
    with harness.server():
        link.interrupt("send", "89875", "a.wav", after="poll ")
    os.rename("data", "first")
    with harness.server():
        Relay().interrupt("send", "89875", "b.wav", after="poll ")
    shutil.rmtree("data")
    os.rename("first", "data")
    with harness.server():
        expect_refused(["1=b.wav"], "take 1 can't", through=Relay())
        assert resume("1=b.wav") == (1, "take 1 is stuck\n") and link.pieces() == []
        expect_finished()


def the_file_and_the_server_may_move():
    with harness.server():
        link.interrupt("send", "89875", "a.wav", after="poll ")
        os.rename("a.wav", "x=y.wav")
        assert resume("1=x=y.wav", through=Relay()) == (0, "take 1 may be erased\n")
        expect_master(a)


def sing_short_takes(count):
    """Each has three blocks, of which none has arrived."""
    sender = harness.sender()
    for take in range(1, count + 1):
        recording = Recording(dice.randbytes(3 * 1000))
        save(recording, f"{take}.wav")
        write_record(sender, take, recording)
        for request in [f"begin {take} 48000 1 12 89875", f"end {take} 1000"]:
            sender.ask(request)


def other_takes_are_left_alone():
    with harness.server():
        sing_short_takes(3)
        harness.sender().ask("begin 4 48000 1 12 89875")
        assert resume("2=1.wav", "3=3.wav") == (1, "take 3 may be erased\ntake 2 is stuck\n")
        progress = [line.split()[1] for line in takes().splitlines()]
        assert progress == ["stuck", "stuck", "finished", "live"]

        # What's exact or rejected needn't be in the file, but only a take's own may be erased.
        harness.producer().ask("reject 2 0-1000")
        kept = "take 2 is finished, but keep 1.wav\n"
        assert resume("2=1.wav", "3=1.wav") == (1, kept + "take 3 is finished, but keep 1.wav\n")
        assert resume("2=1.wav", "3=3.wav") == (1, kept + "take 3 may be erased\n")
        assert resume("2=2.wav", "3=3.wav") == (0, "take 2 may be erased\ntake 3 may be erased\n")


def a_wrong_first_piece_is_stuck_but_the_rest_is_collected():
    """So little is spare that most polls request nothing."""
    with harness.server():
        sing_short_takes(1)
        sender = harness.sender()
        sender.ask("begin 2 48000 1 12 100000")
        while not takes().startswith("1 collecting 48000 1 12 1000 1 0"):
            sender.send(b.piece("upper", 1, 0))
        assert resume("1=1.wav", capacity=101_000) == (1, "take 1 is stuck\n")
        assert takes().startswith("1 stuck 48000 1 12 1000 3 2\n")


def a_take_is_sung_even_if_its_record_can_not_be_saved():
    with harness.server():
        pathlib.Path("state").touch()
        save(Audio(bytes(3)), "a.wav")
        sent = link.run("send", "400000", "a.wav")
        assert (sent.returncode, sent.stdout) == (0, "take 1 is live\ntake 1 may be erased\n")
        assert sent.stderr.startswith("take 1 won't be resumable")
        os.remove("state")


for case in [
    an_ended_take_is_finished_after_a_restart,
    a_live_take_is_ended_only_if_every_take_exists,
    a_send_that_refuses_a_file_leaves_the_take_live,
    the_file_of_a_take_that_was_cut_short_is_kept,
    the_wrong_file_for_a_finished_take_is_kept,
    another_file_is_not_sent,
    one_changed_bit_leaves_one_block_stuck,
    nothing_changes_unless_every_file_can_be_checked,
    a_record_is_for_one_take_in_one_studio,
    the_file_and_the_server_may_move,
    other_takes_are_left_alone,
    a_wrong_first_piece_is_stuck_but_the_rest_is_collected,
    a_take_is_sung_even_if_its_record_can_not_be_saved,
]:
    for folder in ["data", "state"]:
        shutil.rmtree(folder, ignore_errors=True)
    save(a, "a.wav")
    save(b, "b.wav")
    case()
