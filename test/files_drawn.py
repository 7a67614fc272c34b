#!/usr/bin/env python3
"""However a recorder left its file, `send` either refuses it and changes nothing, or the studio has
every sample that was recorded. A file that was finished properly is always sung."""
import pathlib
import random

from helpers import harness
from helpers.wavs import PCM_GUID, chunk, write_wav
from live_take.listings import list_takes

dice = random.Random(1)
wav = pathlib.Path("take.wav")
sender, producer = harness.sender(), harness.producer()
LABELS = [chunk(b"LIST", b"INFO"), chunk(b"cue ", bytes(4)), chunk(b"id3 ", b"odd")]
SOUNDS = [
    dice.randbytes,
    bytes,
    lambda size: b"U" * size,
    lambda size: chunk(b"LIST", bytes(size - 8))[:size] if size >= 8 else bytes(size),
]


def finished(start, rest, **layout):
    write_wav(wav, start + rest, **layout)


def labelled(start, rest, **layout):
    labels = b"".join(dice.sample(LABELS, dice.randint(1, 3)))
    write_wav(wav, start + rest, after=labels, **layout)


def streamed(start, rest, **layout):
    write_wav(wav, start + rest, size=dice.choice([(1 << 32) - 1, (1 << 31) - 1]), **layout)


def crashed(start, rest, **layout):
    write_wav(wav, start, **layout)
    wav.write_bytes(wav.read_bytes() + rest)


def crashed_between_sizes(start, rest, **layout):
    """The header has the file's size right, but not the audio's."""
    if rest.startswith(b"LIST"):  # That would be a finished file with a label, byte for byte.
        return crashed(start, rest, **layout)
    write_wav(wav, start + rest, size=len(start), **layout)


def in_two_chunks(start, rest, **layout):
    write_wav(wav, start, after=dice.choice([b"", *LABELS]) + chunk(b"data", rest), **layout)


def in_two_files_joined(start, rest, **layout):
    write_wav(wav, rest, **layout)
    second = wav.read_bytes()
    write_wav(wav, start, **layout)
    wav.write_bytes(wav.read_bytes() + bytes(len(start) % 2) + second)


def in_wide_samples(start, rest, **layout):
    pcm = start + rest
    wide = b"".join(pcm[at : at + 3] + b"\0" for at in range(0, len(pcm), 3))
    write_wav(wav, wide, width=4, **layout)


PROPER = [finished, labelled, streamed]
OTHERS = [crashed, crashed_between_sizes, in_two_chunks, in_two_files_joined, in_wide_samples]


def expect_safe(record, sound):
    channels = dice.randint(1, 2)
    start = sound(3 * channels * dice.choice([0, 1, 2, 501]))
    rest = sound(3 * channels * dice.choice([1, 2, 3, 400]))
    record(start, rest, channels=channels, guid=dice.choice([None, PCM_GUID]))

    take = len(producer.ask_pages("takes")) + 2
    sender.ask(f"begin {take - 1} 48000 1 12 100000")  # An earlier `send` was interrupted.
    before = producer.ask_pages("takes")
    sent = harness.run("send", "2000000", wav)
    if sent.returncode == 0 or record in PROPER:
        assert sent.stdout.endswith(f"take {take} may be erased\n"), (record, sent)
        pcm = start + rest
        frames = list_takes(producer)[-1].frames
        assert 3 * channels * frames == len(pcm), (record, frames)
        for block, at in enumerate(range(0, len(pcm), 1152)):
            heard = producer.ask(f"listen {take} {block}")
            assert heard.startswith(b"exact\n" + pcm[at : at + 1152]), record
    else:
        assert (sent.returncode, sent.stdout) == (1, "") and sent.stderr.startswith(f"{wav} "), sent
        assert producer.ask_pages("takes") == before
        sender.ask(f"end {take - 1} 0")


with harness.server():
    for record in PROPER + OTHERS * 2:
        for sound in SOUNDS:
            expect_safe(record, sound)
