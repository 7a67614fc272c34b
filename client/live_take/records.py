"""What `send` notes about each take, so that `resume` can tell whether its file has changed."""
import hashlib
import os
import pathlib
import struct
import sys

from .audio import Recording, count_blocks
from .wav import read_declared

RECORD_HEADER = struct.Struct(">IBBI")  # rate, channels, live bits and frames
DIGEST_BYTES = 32


class Unchecked(Exception):
    """There's no telling whether a file is as it was sung."""


class Record:
    """A take as it was sung."""

    def __init__(self, contents):
        self.rate, self.channels, self.live_bits, self.frames = RECORD_HEADER.unpack_from(contents)
        self.digests = contents[RECORD_HEADER.size :]

    def digest_of(self, block):
        return self.digests[block * DIGEST_BYTES : (block + 1) * DIGEST_BYTES]

    def fits(self, take):
        sung_format = self.rate, self.channels, self.live_bits
        if (take.rate, take.channels, take.live_bits) != sung_format:
            return False
        return count_blocks(take.frames, take.channels) <= len(self.digests) // DIGEST_BYTES


def digest(data):
    return hashlib.sha256(data).digest()


def record_path(client, take):
    """Every studio numbers its takes from 1, so the key and the address say whose this is."""
    state = os.environ.get("XDG_STATE_HOME") or os.path.expanduser("~/.local/state")
    host, port = client.peer[:2]
    return pathlib.Path(state, "live-take", client.tag(b"folder").hex(), f"{take}@{host}:{port}")


def write_record(client, take, recording):
    """A record is a header, the digest of each block, and the digest of all that."""
    record = RECORD_HEADER.pack(
        recording.rate, recording.channels, recording.live_bits, recording.frames
    )
    record += b"".join(digest(recording.block_pcm(block)) for block in range(recording.blocks))
    path = record_path(client, take)
    try:
        path.parent.mkdir(parents=True, exist_ok=True)
        with open(path, "wb") as file:
            file.write(record + digest(record))
            file.flush()
            os.fsync(file.fileno())
    except OSError as error:
        if os.path.exists(path):  # An older record mustn't pass for this take's.
            path.unlink()
        print(f"take {take} won't be resumable: {error}", file=sys.stderr)


def read_record(client, take):
    path = record_path(client, take)
    if len(records := list(path.parent.glob(f"{take}@*"))) == 1:
        [path] = records  # The studio may have another address by now.
    if not path.exists():
        raise Unchecked(f"there's no record of it at {path}")
    contents = path.read_bytes()
    record = contents[:-DIGEST_BYTES]
    if len(record) < RECORD_HEADER.size or digest(record) != contents[-DIGEST_BYTES:]:
        raise Unchecked(f"{path} is damaged")
    return Record(record)


class Copy:
    """An earlier take's file, which may have changed since it was sung. `recording` is what's in
    the file, while `frames` and `blocks` are the take's length, however much is left of it."""

    def __init__(self, path, record, take):
        if not record.fits(take):
            raise Unchecked("its record is of some other take")
        found, is_all_of_file = read_declared(path)
        if (found.rate, found.channels) != (take.rate, take.channels):
            raise Unchecked(f"{path} isn't in the format that was sung")

        self.path, self.record = path, record
        pcm = found.pcm[: 3 * take.channels * record.frames]
        self.recording = Recording(pcm, take.rate, take.channels, take.live_bits)
        self.frames = record.frames if take.progress == "live" else take.frames
        self.blocks = count_blocks(self.frames, take.channels)
        self.fits_take = is_all_of_file and found.frames == record.frames <= self.frames

    def is_as_sung(self, block):
        return digest(self.recording.block_pcm(block)) == self.record.digest_of(block)

    def is_all_in_take(self):
        """Whether the file's audio is just what was sung, and the take reaches its end."""
        return self.fits_take and all(map(self.is_as_sung, range(self.blocks)))
