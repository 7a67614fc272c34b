"""Fetches audio for the producer. It's all held in memory, so that a failure saves none of it."""
import itertools
import wave
from collections import namedtuple

from .audio import BLOCK_BYTES, BLOCK_SAMPLES, Audio, count_blocks
from .listings import find_passage, find_take
from .pipeline import Pipeline
from .wav import MAX_WAV_BYTES

# Some frames that are all `missing`, `rough` or `exact`.
Run = namedtuple("Run", "start end quality")


def fetch_master(producer, name):
    passage = find_passage(producer, name)
    replies = ask_for_frames(producer, "master", passage)
    return Audio(b"".join(replies), passage.rate, passage.channels)


def fetch_audition(producer, name):
    """Returns the audio and its runs."""
    passage = find_passage(producer, name)
    return join_as_heard(ask_for_frames(producer, "audition", passage), passage)


def fetch_take(producer, number):
    """Returns the audio and its runs."""
    take = find_take(producer, number)
    blocks = range(count_blocks(take.frames, take.channels))
    return join_as_heard(Pipeline(producer, (f"listen {number} {block}" for block in blocks)), take)


def ask_for_frames(producer, verb, passage):
    """Every request names the same revision, so the replies can't mix two edits."""
    if 3 * passage.channels * passage.frames > MAX_WAV_BYTES:
        raise wave.Error(f"{passage.name} is too long for a WAV file")
    request = f"{verb} {passage.name} {passage.revision}"
    starts = range(0, passage.frames, BLOCK_SAMPLES // passage.channels)
    return Pipeline(producer, (f"{request} {start}" for start in starts))


def join_as_heard(replies, source):
    """`source` is the take or passage. Each reply has a line for its quality, and then its samples,
    if it has any."""
    pcm, runs, frame_size = bytearray(), [], 3 * source.channels
    parts = (reply.split(b"\n", 1) for reply in replies)
    for quality, run in itertools.groupby(parts, lambda part: part[0]):
        start = len(pcm) // frame_size
        for _, samples in run:
            pcm += samples or bytes(BLOCK_BYTES)
        del pcm[frame_size * source.frames :]  # A take's last block is padded.
        runs.append(Run(start, len(pcm) // frame_size, quality.decode()))
    return Audio(pcm, source.rate, source.channels), runs
