#!/usr/bin/env python3
"""The client's `audition` and `hear`, on takes that are missing, rough and exact in places."""
import pathlib

from helpers import harness
from helpers.harness import run
from live_take.audio import Recording
from live_take.wav import read_whole

sender, producer = harness.sender(), harness.producer()
wav = pathlib.Path("t.wav")


def pcm_of(*runs):
    """Each run is a number of samples, and their value."""
    return b"".join(count * sample.to_bytes(3, "little") for count, sample in runs)


def sing(take, recording, pieces, until):
    """`until` is how the take's line of `takes` ends once the pieces are stored."""
    layout = f"{recording.rate} {recording.channels} {recording.live_bits}"
    sender.ask(f"begin {take} {layout} {recording.reserve}")
    for layer, block in pieces:
        sender.send(recording.piece(layer, take, block))
    harness.wait_until(lambda: sender.ask(f"takes {take - 1}").decode().endswith(f" {until}\n"))


def expect_saved(command, source, lines, pcm, rate=48000, channels=1):
    result = run(command, source, wav)
    assert (result.returncode, result.stdout.splitlines()) == (0, lines), result
    saved = read_whole(wav)
    assert (saved.pcm, saved.rate, saved.channels) == (pcm, rate, channels)


def expect_refused(command, source, reason):
    before = wav.read_bytes()
    for path in [wav, "new.wav"]:
        result = run(command, source, path)
        assert (result.returncode, result.stdout, result.stderr) == (1, "", f"refused {reason}\n")
    assert wav.read_bytes() == before and not pathlib.Path("new.wav").exists()


with harness.server():
    first = Recording(pcm_of((1152, 0x123456)))
    sing(1, first, [("lower", 0), ("upper", 0), ("upper", 1), ("upper", 2)], until="1152 3 1")
    sender.ask("end 1 1152")
    second = Recording(pcm_of((1152, 0x20FFFF)), live_bits=8)
    sing(2, second, [("lower", 1), ("upper", 2)], until="1152 1 0")
    sender.ask("end 2 1152")
    producer.ask("passage verse 1 1:0-768 ~2 2:768-1152")

    crossfade = [(1, 0x0FEA00), (1, 0x0B5E00), (1, 0x1AD200), (1, 0x1E4600)]
    verse = pcm_of((384, 0x123456), (382, 0x123000), *crossfade, (382, 0x200000))
    expect_saved("audition", "verse", ["0-384 exact", "384-768 missing", "768-1152 rough"], verse)
    second_heard = ["0-768 missing", "768-1152 rough"], pcm_of((768, 0), (384, 0x200000))
    expect_saved("hear", "2", *second_heard)

    for take in ["9", "0", "-1", "10000", "verse", ""]:
        expect_refused("hear", take, "no_such_take")
    expect_refused("master", "verse", "unfinished")
    expect_refused("audition", "chorus", "no_such_passage")

    # A passage may start and end within blocks.
    producer.ask("passage word 1 1:100-500")
    word = pcm_of((284, 0x123456), (116, 0x123000))
    expect_saved("audition", "word", ["0-400 rough"], word)

    # Rejected audio can still be heard.
    for request in ["drop verse", "reject 2 0-1152"]:
        producer.ask(request)
    expect_saved("hear", "2", *second_heard)

    # A live take goes as far as it has got, and an ended one has its true length.
    third = Recording(pcm_of((1152, 0x123456)), channels=2)
    sing(3, third, [("upper", 0), ("upper", 2)], until="576 2 0")
    heard = pcm_of((384, 0x123000), (384, 0), (384, 0x123000))
    lines = ["0-192 rough", "192-384 missing"]
    expect_saved("hear", "3", lines + ["384-576 rough"], heard, channels=2)
    sender.ask("end 3 500")
    expect_saved("hear", "3", lines + ["384-500 rough"], heard[: 6 * 500], channels=2)

    # Nothing has arrived of this take, and no take has the number before it.
    sing(5, Recording(b"", rate=8000), [], until="0 0 0")
    expect_saved("hear", "5", [], b"", rate=8000)
    sender.ask("end 5 385")
    expect_saved("hear", "5", ["0-385 missing"], pcm_of((385, 0)), rate=8000)
    expect_refused("hear", "4", "no_such_take")
