#!/usr/bin/env python3
"""A small client for the server, written from PROTOCOL.md.

  studio.py HOST:PORT send CAPACITY WAV...         play 24-bit files as live takes
  studio.py HOST:PORT resume CAPACITY TAKE=WAV...  supply earlier takes from their files
  studio.py HOST:PORT ask REQUEST                  make a producer's request
  studio.py HOST:PORT master NAME WAV              save a finished passage
  studio.py HOST:PORT audition NAME WAV            save a listed passage as it sounds now
  studio.py HOST:PORT hear TAKE WAV                save a take as it sounds now

The first two need SENDER_KEY, and the others PRODUCER_KEY.
"""
import hashlib
import itertools
import math
import os
import pathlib
import queue
import re
import struct
import sys
import threading
import time
import wave
import zlib

# Python doesn't look beside this file if it's run with -P, or by another program.
sys.path.insert(0, os.path.dirname(os.path.realpath(__file__)))
from live_take.connection import Client, Refused, parse_range
from live_take.pacing import PacedClient
from live_take.pipeline import Pipeline

BLOCK_SAMPLES = 384
BLOCK_BYTES = 3 * BLOCK_SAMPLES
MAX_BLOCKS = 1 << 20
PIECE_OVERHEAD = 111
CONTROL_RATE = 4000
POLL_INTERVAL = 0.05
MAX_UNSENT = 512  # Polls wait for any more pieces than this, or they'd be requested twice.
MAX_WAV_BYTES = (1 << 32) - 1 - 36  # Its header gives the size in 32 bits.
RECORD_HEADER = struct.Struct(">IBBI")  # rate, channels, live bits and frames
DIGEST_BYTES = 32
EXTENSIBLE_PCM = (0xFFFE, bytes.fromhex("0100000000001000800000aa00389b71"))


class Unchecked(Exception):
    """There's no telling whether a file is as it was sung."""


def seek_chunk(file, name):
    """Moves to the contents of a WAV file's chunk, and returns how many bytes of it are there."""
    file.seek(0)
    start = file.read(12)
    while start[:4] + start[8:] == b"RIFFWAVE" and len(header := file.read(8)) == 8:
        size = int.from_bytes(header[4:], "little")
        if header[:4] == name:
            return min(size, os.path.getsize(file.name) - file.tell())
        file.seek(size + size % 2, os.SEEK_CUR)
    raise wave.Error(f"{file.name} isn't a WAV file")


def has_no_more_audio(file, at):
    """Whether all that follows `at` is whole chunks of other things, which the header counts."""
    size = os.path.getsize(file.name)
    file.seek(4)
    counted = 8 + int.from_bytes(file.read(4), "little")
    while (at := at + at % 2) < size:
        file.seek(at)
        name = file.read(4)
        at += 8 + int.from_bytes(file.read(4), "little")
        if name == b"data" or not re.fullmatch(b"[ -~]{4}", name) or at > min(size, counted):
            return False
    return True


class Recording:
    is_all_of_file = True  # It's false if the file may hold more audio than its header says.

    def __init__(self, pcm, rate=48000, channels=1, live_bits=12):
        self.pcm, self.rate, self.channels, self.live_bits = pcm, rate, channels, live_bits
        self.frames = len(pcm) // (3 * channels)
        self.blocks = math.ceil(len(pcm) / BLOCK_BYTES)
        self.blocks_per_second = rate * channels / BLOCK_SAMPLES
        piece_cost = BLOCK_SAMPLES // 8 * live_bits + PIECE_OVERHEAD
        self.reserve = math.ceil(piece_cost * self.blocks_per_second) + CONTROL_RATE

    @staticmethod
    def read(path):
        """Before Python 3.12, the wave module can't read an extensible header."""
        with open(path, "rb") as file:
            layout = file.read(seek_chunk(file, b"fmt ")).ljust(16, b"\0")
            kind, channels, rate, _, frame_size, bits = struct.unpack("<HHIIHH", layout[:16])
            if bits != 24 or (kind != 1 and (kind, layout[24:40]) != EXTENSIBLE_PCM):
                raise wave.Error(f"{path} isn't 24-bit")
            if not (8000 <= rate <= 192_000 and channels in (1, 2)):
                raise wave.Error(f"{path} isn't mono or stereo at 8 to 192 kHz")
            if frame_size > 3 * channels:
                raise wave.Error(f"{path} has more than three bytes for each sample")
            size = seek_chunk(file, b"data")
            end = file.tell() + size
            size -= size % (3 * channels)  # A file that was cut short may end within a frame.
            if size > MAX_BLOCKS * BLOCK_BYTES:
                raise wave.Error(f"{path} is too long for one take")
            recording = Recording(file.read(size), rate, channels)
            recording.is_all_of_file = has_no_more_audio(file, end)
            return recording

    def block_pcm(self, block):
        return self.pcm[block * BLOCK_BYTES : (block + 1) * BLOCK_BYTES].ljust(BLOCK_BYTES, b"\0")

    def is_as_sung(self, block):
        return True

    def piece(self, layer, take, block):
        pcm = self.block_pcm(block)
        bits = slice(self.live_bits) if layer == "upper" else slice(self.live_bits, 24)
        samples = (int.from_bytes(pcm[at : at + 3], "little") for at in range(0, BLOCK_BYTES, 3))
        digits = "".join(f"{sample:024b}"[bits] for sample in samples)
        packed = int(digits, 2).to_bytes(len(digits) // 8, "big")
        return f"{layer} {take} {block} {zlib.crc32(pcm)}\n".encode() + packed


def digest(data):
    return hashlib.sha256(data).digest()


def record_path(client, take):
    """Every studio numbers its takes from 1, so the key and the address say whose this is."""
    state = os.environ.get("XDG_STATE_HOME") or os.path.expanduser("~/.local/state")
    host, port = client.peer[:2]
    return pathlib.Path(state, "live-take", client.tag(b"folder").hex(), f"{take}@{host}:{port}")


def write_record(client, take, recording):
    """A record is a header, the digest of each block, and the digest of all that."""
    record = RECORD_HEADER.pack(
        recording.rate, recording.channels, recording.live_bits, recording.frames
    )
    record += b"".join(digest(recording.block_pcm(block)) for block in range(recording.blocks))
    path = record_path(client, take)
    try:
        path.parent.mkdir(parents=True, exist_ok=True)
        with open(path, "wb") as file:
            file.write(record + digest(record))
            file.flush()
            os.fsync(file.fileno())
    except OSError as error:
        if os.path.exists(path):  # An older record mustn't pass for this take's.
            path.unlink()
        print(f"take {take} won't be resumable: {error}", file=sys.stderr)


def read_record(client, take):
    """Returns the fields of the header, and the blocks' digests."""
    path = record_path(client, take)
    if len(records := list(path.parent.glob(f"{take}@*"))) == 1:
        [path] = records  # The studio may have another address by now.
    if not path.exists():
        raise Unchecked(f"there's no record of it at {path}")
    contents = path.read_bytes()
    record = contents[:-DIGEST_BYTES]
    if len(record) < RECORD_HEADER.size or digest(record) != contents[-DIGEST_BYTES:]:
        raise Unchecked(f"{path} is damaged")
    return RECORD_HEADER.unpack_from(record), record[RECORD_HEADER.size :]


class Copy(Recording):
    """An earlier take, from a file that may have changed since it was sung."""

    def __init__(self, path, record, line):
        """`line` is what `takes` says of the take."""
        (rate, channels, live_bits, sung_frames), self.digests = record
        *take_format, take_frames = map(int, line[2:6])
        sung_blocks = len(self.digests) // DIGEST_BYTES
        take_blocks = math.ceil(take_frames * channels / BLOCK_SAMPLES)
        if take_format != [rate, channels, live_bits] or take_blocks > sung_blocks:
            raise Unchecked("its record is of some other take")
        found = Recording.read(path)
        if (found.rate, found.channels) != (rate, channels):
            raise Unchecked(f"{path} isn't in the format that was sung")
        super().__init__(found.pcm[: 3 * channels * sung_frames], rate, channels, live_bits)

        # The length is the take's, however much is left of the file.
        if line[1] == "live":
            self.frames, self.blocks = sung_frames, sung_blocks
        else:
            self.frames, self.blocks = take_frames, take_blocks
        self.path = path
        self.fits_take = found.is_all_of_file and found.frames == sung_frames <= self.frames

    def is_as_sung(self, block):
        sung = self.digests[block * DIGEST_BYTES : (block + 1) * DIGEST_BYTES]
        return digest(self.block_pcm(block)) == sung

    def is_all_in_take(self):
        """Whether the file's audio is just what was sung, and the take reaches its end."""
        return self.fits_take and all(map(self.is_as_sung, range(self.blocks)))


class Sender:
    """Keeps each recording until the server says that all of it may be erased."""

    def __init__(self, client):
        self.client, self.kept = client, {}

        # A poll asks for more at once than the link may queue, so a thread spreads that out while
        # the next poll is on its way.
        self.requested = queue.Queue()
        threading.Thread(target=self.send_requested, daemon=True).start()

    def sing(self, take, recording):
        self.requested.join()  # What was requested between takes mustn't use the reserve.
        self.client.ask(
            f"begin {take} {recording.rate} {recording.channels}"
            f" {recording.live_bits} {recording.reserve}"
        )
        self.kept[take] = recording

        # The live stream has a thread of its own, so that it never waits for a poll.
        live = threading.Thread(target=self.stream, args=(take, recording), daemon=True)
        live.start()
        while live.is_alive():
            self.poll()
        self.client.ask(f"end {take} {recording.frames}")

    def resume(self, take, copy):
        self.client.ask(f"end {take} {copy.frames}")  # This changes nothing if it has ended.
        self.client.ask(f"found {take}")
        self.kept[take] = copy

    def stream(self, take, recording):
        start = time.monotonic()
        for block in range(recording.blocks):
            time.sleep(max(0, start + block / recording.blocks_per_second - time.monotonic()))
            self.client.send(recording.piece("upper", take, block))

    def send_requested(self):
        while True:
            recording, layer, take, block = self.requested.get()
            piece = recording.piece(layer, take, block)
            self.client.await_room_for_old()
            self.client.send(piece)
            self.requested.task_done()

    def poll(self):
        next_poll = time.monotonic() + POLL_INTERVAL
        for layer, take, blocks in self.client.ask_lines(f"poll {self.client.capacity}"):
            if recording := self.kept.get(int(take)):
                self.supply(recording, layer, take, parse_range(blocks))
            else:
                self.client.ask(f"lost {take} {blocks}")
        time.sleep(max(0, next_poll - time.monotonic()))
        while self.requested.qsize() > MAX_UNSENT:
            time.sleep(0.01)

    def supply(self, recording, layer, take, blocks):
        for is_as_sung, run in itertools.groupby(blocks, recording.is_as_sung):
            if is_as_sung:
                for block in run:
                    self.requested.put((recording, layer, take, block))
            else:
                lost = list(run)
                self.client.ask(f"lost {take} {lost[0]}-{lost[-1] + 1}")

    def finish(self, stops_if_stuck=False):
        """Supplies old material, and yields each take as it becomes erasable. With
        `stops_if_stuck`, it returns once only lost blocks remain, and their takes stay kept."""
        is_stuck = False
        while self.kept and not is_stuck:
            is_stuck = stops_if_stuck
            for take, recording in list(self.kept.items()):
                for _ in range(4):
                    self.poll()
                if stops_if_stuck and int(self.client.ask(f"wanted {take}")) > 0:
                    is_stuck = False
                    continue
                runs = self.client.ask_lines(f"erasable {take} 0")
                if sum(len(parse_range(run)) for (run,) in runs) == recording.blocks:
                    del self.kept[take]
                    yield take


def find_passage(producer, name):
    """Returns its revision, rate, channels and frames."""
    if re.fullmatch("[!-~]{1,32}", name):
        # No name can come between this and the passage's, so one page is enough.
        before = name[:-1] + ("" if name[-1] == "!" else chr(ord(name[-1]) - 1) + "~" * 32)
        for line in producer.ask_lines(f"report {before}"):
            if line[0] == name:
                return map(int, line[3:])
    raise Refused("refused no_such_passage")


def fetch_passage(producer, verb, name):
    """Returns the replies to `master` or `audition`, and then the rate, channels and frames. Every
    request names the same revision, so they can't mix two edits."""
    revision, rate, channels, frames = find_passage(producer, name)
    if 3 * channels * frames > MAX_WAV_BYTES:
        raise wave.Error(f"{name} is too long for a WAV file")
    starts = range(0, frames, BLOCK_SAMPLES // channels)
    replies = Pipeline(producer, (f"{verb} {name} {revision} {start}" for start in starts))
    return replies, rate, channels, frames


def fetch_take(producer, number):
    """Returns the replies to `listen`, and then the rate, channels and frames."""
    take = int(number) if re.fullmatch("0*[0-9]{1,4}", number) else 0
    page = producer.ask_lines(f"takes {take - 1}") if take else []
    if not page or int(page[0][0]) != take:
        raise Refused("refused no_such_take")
    rate, channels, _, frames = map(int, page[0][2:6])
    blocks = range(math.ceil(frames * channels / BLOCK_SAMPLES))
    replies = Pipeline(producer, (f"listen {take} {block}" for block in blocks))
    return replies, rate, channels, frames


def fetch_master(producer, name):
    replies, rate, channels, _ = fetch_passage(producer, "master", name)
    return Recording(b"".join(replies), rate, channels)


def save(recording, path):
    with wave.open(path, "wb") as file:
        file.setparams((recording.channels, 3, recording.rate, recording.frames, "NONE", ""))
        file.writeframes(recording.pcm)


def save_as_heard(path, replies, rate, channels, frames):
    """Each reply has a line for its quality, and then its samples, if it has any."""
    pcm, runs = bytearray(), []
    parts = (reply.split(b"\n", 1) for reply in replies)
    for quality, run in itertools.groupby(parts, lambda part: part[0]):
        start = len(pcm) // (3 * channels)
        for _, samples in run:
            pcm += samples or bytes(BLOCK_BYTES)
        del pcm[3 * channels * frames :]  # A take's last block is padded.
        runs.append(f"{start}-{len(pcm) // (3 * channels)} {quality.decode()}")
    save(Recording(pcm, rate, channels), path)
    for run in runs:
        print(run)


def read_key(name):
    return os.environ.get(name) or sys.exit(f"{name} isn't set")


def parse_address(address):
    host, _, port = address.rpartition(":")
    return host.strip("[]"), int(port)


def sender_at(address, capacity):
    key = read_key("SENDER_KEY")
    return PacedClient(parse_address(address), key, int(capacity))


def producer_at(address):
    key = read_key("PRODUCER_KEY")
    return Client(parse_address(address), b"P", key)


def read_whole(path):
    recording = Recording.read(path)
    if not recording.is_all_of_file:
        raise wave.Error(f"{path} may hold more audio than its header says")
    return recording


def send_files(client, paths):
    recordings = [read_whole(path) for path in paths]  # Nothing changes unless all can be sung.
    sender = Sender(client)
    latest = 0
    for take, progress, _, _, _, frames, _, _ in client.ask_pages("takes"):
        latest = int(take)
        if progress == "live":  # An earlier run was interrupted.
            client.ask(f"end {take} {frames}")
    for take, recording in enumerate(recordings, latest + 1):
        write_record(client, take, recording)
        print(f"take {take} is live", flush=True)
        sender.sing(take, recording)
    for take in sender.finish():
        print(f"take {take} may be erased", flush=True)


def open_copies(client, arguments):
    """Checks each TAKE=WAV, and changes nothing."""
    lines = {int(line[0]): line for line in client.ask_pages("takes")}
    copies = {}
    for argument in arguments:
        number, _, path = argument.partition("=")
        if not (number.isdecimal() and path):
            sys.exit(f"{argument} isn't TAKE=WAV")
        take = int(number)
        if take not in lines:
            sys.exit(f"take {take} doesn't exist")
        if take in copies:
            sys.exit(f"take {take} is named twice")
        try:
            copies[take] = Copy(path, read_record(client, take), lines[take])
        except (Unchecked, OSError, wave.Error) as error:
            sys.exit(f"take {take} can't be resumed from {path}: {error}")
    return copies


def resume_files(client, arguments):
    sender = Sender(client)
    copies = open_copies(client, arguments)
    for take, copy in copies.items():
        sender.resume(take, copy)
    for take in sender.finish(stops_if_stuck=True):
        if copies[take].is_all_in_take():
            del copies[take]
            print(f"take {take} may be erased", flush=True)
        else:
            print(f"take {take} is finished, but keep {copies[take].path}", flush=True)
    for take in sender.kept:
        print(f"take {take} is stuck")
    sys.exit(1 if copies else 0)


def main(arguments):
    match arguments:
        case [address, "send", capacity, *paths]:
            send_files(sender_at(address, capacity), paths)
        case [address, "resume", capacity, *files] if files:
            resume_files(sender_at(address, capacity), files)
        case [address, "ask", request]:
            sys.stdout.buffer.write(producer_at(address).ask(request))
        case [address, "master", name, path]:
            save(fetch_master(producer_at(address), name), path)
        case [address, "audition", name, path]:
            fetched = fetch_passage(producer_at(address), "audition", name)
            save_as_heard(path, *fetched)
        case [address, "hear", take, path]:
            save_as_heard(path, *fetch_take(producer_at(address), take))
        case _:
            sys.exit(__doc__)


if __name__ == "__main__":
    try:
        main(sys.argv[1:])
    except (Refused, OSError, wave.Error) as error:
        sys.exit(str(error))
