"""Reads and writes 24-bit WAV files."""
import os
import re
import struct
import wave

from .audio import BLOCK_BYTES, MAX_BLOCKS, Audio

MAX_WAV_BYTES = (1 << 32) - 1 - 36  # Its header gives the size in 32 bits.
EXTENSIBLE_PCM = (0xFFFE, bytes.fromhex("0100000000001000800000aa00389b71"))


def seek_chunk(file, name):
    """Moves to the contents of a WAV file's chunk, and returns how many bytes of it are there."""
    file.seek(0)
    start = file.read(12)
    while start[:4] + start[8:] == b"RIFFWAVE" and len(header := file.read(8)) == 8:
        size = int.from_bytes(header[4:], "little")
        if header[:4] == name:
            return min(size, os.path.getsize(file.name) - file.tell())
        file.seek(size + size % 2, os.SEEK_CUR)
    raise wave.Error(f"{file.name} isn't a WAV file")


def has_no_more_audio(file, at):
    """Whether all that follows `at` is whole chunks of other things, which the header counts."""
    size = os.path.getsize(file.name)
    file.seek(4)
    counted = 8 + int.from_bytes(file.read(4), "little")
    while (at := at + at % 2) < size:
        file.seek(at)
        name = file.read(4)
        at += 8 + int.from_bytes(file.read(4), "little")
        if name == b"data" or not re.fullmatch(b"[ -~]{4}", name) or at > min(size, counted):
            return False
    return True


def read_format(file):
    """Returns the rate and channels. Before Python 3.12, the wave module can't read an extensible
    header."""
    layout = file.read(seek_chunk(file, b"fmt ")).ljust(16, b"\0")
    kind, channels, rate, _, frame_size, bits = struct.unpack("<HHIIHH", layout[:16])
    if bits != 24 or (kind != 1 and (kind, layout[24:40]) != EXTENSIBLE_PCM):
        raise wave.Error(f"{file.name} isn't 24-bit")
    if not (8000 <= rate <= 192_000 and channels in (1, 2)):
        raise wave.Error(f"{file.name} isn't mono or stereo at 8 to 192 kHz")
    if frame_size > 3 * channels:
        raise wave.Error(f"{file.name} has more than three bytes for each sample")
    return rate, channels


def read_declared(path):
    """Returns the audio that the header declares, and whether that's surely all the file holds."""
    with open(path, "rb") as file:
        rate, channels = read_format(file)
        size = seek_chunk(file, b"data")
        end = file.tell() + size
        size -= size % (3 * channels)  # A file that was cut short may end within a frame.
        if size > MAX_BLOCKS * BLOCK_BYTES:
            raise wave.Error(f"{path} is too long for one take")
        return Audio(file.read(size), rate, channels), has_no_more_audio(file, end)


def read_whole(path):
    audio, is_all_of_file = read_declared(path)
    if not is_all_of_file:
        raise wave.Error(f"{path} may hold more audio than its header says")
    return audio


def save(audio, path):
    with wave.open(path, "wb") as file:
        file.setparams((audio.channels, 3, audio.rate, audio.frames, "NONE", ""))
        file.writeframes(audio.pcm)
