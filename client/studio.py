#!/usr/bin/env python3
"""A small client for the server, written from PROTOCOL.md.

  studio.py HOST:PORT send CAPACITY WAV...         play 24-bit files as live takes
  studio.py HOST:PORT resume CAPACITY TAKE=WAV...  supply earlier takes from their files
  studio.py HOST:PORT ask REQUEST                  make a producer's request
  studio.py HOST:PORT master NAME WAV              save a finished passage
  studio.py HOST:PORT audition NAME WAV            save a listed passage as it sounds now
  studio.py HOST:PORT hear TAKE WAV                save a take as it sounds now

The first two need SENDER_KEY, and the others PRODUCER_KEY.
"""
import hashlib
import itertools
import os
import pathlib
import queue
import re
import struct
import sys
import threading
import time
import wave

# Python doesn't look beside this file if it's run with -P, or by another program.
sys.path.insert(0, os.path.dirname(os.path.realpath(__file__)))
from live_take.audio import Recording, count_blocks
from live_take.connection import Client, Refused, parse_range
from live_take.fetching import fetch_audition, fetch_master, fetch_take
from live_take.listings import list_takes
from live_take.pacing import PacedClient
from live_take.wav import read_declared, read_whole, save

POLL_INTERVAL = 0.05
MAX_UNSENT = 512  # Polls wait for any more pieces than this, or they'd be requested twice.
RECORD_HEADER = struct.Struct(">IBBI")  # rate, channels, live bits and frames
DIGEST_BYTES = 32


class Unchecked(Exception):
    """There's no telling whether a file is as it was sung."""


def digest(data):
    return hashlib.sha256(data).digest()


def record_path(client, take):
    """Every studio numbers its takes from 1, so the key and the address say whose this is."""
    state = os.environ.get("XDG_STATE_HOME") or os.path.expanduser("~/.local/state")
    host, port = client.peer[:2]
    return pathlib.Path(state, "live-take", client.tag(b"folder").hex(), f"{take}@{host}:{port}")


def write_record(client, take, recording):
    """A record is a header, the digest of each block, and the digest of all that."""
    record = RECORD_HEADER.pack(
        recording.rate, recording.channels, recording.live_bits, recording.frames
    )
    record += b"".join(digest(recording.block_pcm(block)) for block in range(recording.blocks))
    path = record_path(client, take)
    try:
        path.parent.mkdir(parents=True, exist_ok=True)
        with open(path, "wb") as file:
            file.write(record + digest(record))
            file.flush()
            os.fsync(file.fileno())
    except OSError as error:
        if os.path.exists(path):  # An older record mustn't pass for this take's.
            path.unlink()
        print(f"take {take} won't be resumable: {error}", file=sys.stderr)


def read_record(client, take):
    """Returns the fields of the header, and the blocks' digests."""
    path = record_path(client, take)
    if len(records := list(path.parent.glob(f"{take}@*"))) == 1:
        [path] = records  # The studio may have another address by now.
    if not path.exists():
        raise Unchecked(f"there's no record of it at {path}")
    contents = path.read_bytes()
    record = contents[:-DIGEST_BYTES]
    if len(record) < RECORD_HEADER.size or digest(record) != contents[-DIGEST_BYTES:]:
        raise Unchecked(f"{path} is damaged")
    return RECORD_HEADER.unpack_from(record), record[RECORD_HEADER.size :]


class Copy(Recording):
    """An earlier take, from a file that may have changed since it was sung."""

    def __init__(self, path, record, take):
        (rate, channels, live_bits, sung_frames), self.digests = record
        take_format = [take.rate, take.channels, take.live_bits]
        sung_blocks = len(self.digests) // DIGEST_BYTES
        take_blocks = count_blocks(take.frames, channels)
        if take_format != [rate, channels, live_bits] or take_blocks > sung_blocks:
            raise Unchecked("its record is of some other take")
        found, is_all_of_file = read_declared(path)
        if (found.rate, found.channels) != (rate, channels):
            raise Unchecked(f"{path} isn't in the format that was sung")
        super().__init__(found.pcm[: 3 * channels * sung_frames], rate, channels, live_bits)

        # The length is the take's, however much is left of the file.
        if take.progress == "live":
            self.frames, self.blocks = sung_frames, sung_blocks
        else:
            self.frames, self.blocks = take.frames, take_blocks
        self.path = path
        self.fits_take = is_all_of_file and found.frames == sung_frames <= self.frames

    def is_as_sung(self, block):
        sung = self.digests[block * DIGEST_BYTES : (block + 1) * DIGEST_BYTES]
        return digest(self.block_pcm(block)) == sung

    def is_all_in_take(self):
        """Whether the file's audio is just what was sung, and the take reaches its end."""
        return self.fits_take and all(map(self.is_as_sung, range(self.blocks)))


class Sender:
    """Keeps each recording until the server says that all of it may be erased."""

    def __init__(self, client):
        self.client, self.kept = client, {}

        # A poll asks for more at once than the link may queue, so a thread spreads that out while
        # the next poll is on its way.
        self.requested = queue.Queue()
        threading.Thread(target=self.send_requested, daemon=True).start()

    def sing(self, take, recording):
        self.requested.join()  # What was requested between takes mustn't use the reserve.
        self.client.ask(
            f"begin {take} {recording.rate} {recording.channels}"
            f" {recording.live_bits} {recording.reserve}"
        )
        self.kept[take] = recording

        # The live stream has a thread of its own, so that it never waits for a poll.
        live = threading.Thread(target=self.stream, args=(take, recording), daemon=True)
        live.start()
        while live.is_alive():
            self.poll()
        self.client.ask(f"end {take} {recording.frames}")

    def resume(self, take, copy):
        self.client.ask(f"end {take} {copy.frames}")  # This changes nothing if it has ended.
        self.client.ask(f"found {take}")
        self.kept[take] = copy

    def stream(self, take, recording):
        start = time.monotonic()
        for block in range(recording.blocks):
            time.sleep(max(0, start + block / recording.blocks_per_second - time.monotonic()))
            self.client.send(recording.piece("upper", take, block))

    def send_requested(self):
        while True:
            recording, layer, take, block = self.requested.get()
            piece = recording.piece(layer, take, block)
            self.client.await_room_for_old()
            self.client.send(piece)
            self.requested.task_done()

    def poll(self):
        next_poll = time.monotonic() + POLL_INTERVAL
        for layer, take, blocks in self.client.ask_lines(f"poll {self.client.capacity}"):
            if recording := self.kept.get(int(take)):
                self.supply(recording, layer, take, parse_range(blocks))
            else:
                self.client.ask(f"lost {take} {blocks}")
        time.sleep(max(0, next_poll - time.monotonic()))
        while self.requested.qsize() > MAX_UNSENT:
            time.sleep(0.01)

    def supply(self, recording, layer, take, blocks):
        for is_as_sung, run in itertools.groupby(blocks, recording.is_as_sung):
            if is_as_sung:
                for block in run:
                    self.requested.put((recording, layer, take, block))
            else:
                lost = list(run)
                self.client.ask(f"lost {take} {lost[0]}-{lost[-1] + 1}")

    def finish(self, stops_if_stuck=False):
        """Supplies old material, and yields each take as it becomes erasable. With
        `stops_if_stuck`, it returns once only lost blocks remain, and their takes stay kept."""
        is_stuck = False
        while self.kept and not is_stuck:
            is_stuck = stops_if_stuck
            for take, recording in list(self.kept.items()):
                for _ in range(4):
                    self.poll()
                if stops_if_stuck and int(self.client.ask(f"wanted {take}")) > 0:
                    is_stuck = False
                    continue
                runs = self.client.ask_lines(f"erasable {take} 0")
                if sum(len(parse_range(run)) for (run,) in runs) == recording.blocks:
                    del self.kept[take]
                    yield take


def save_as_heard(audio, runs, path):
    save(audio, path)
    for run in runs:
        print(f"{run.start}-{run.end} {run.quality}")


def read_key(name):
    return os.environ.get(name) or sys.exit(f"{name} isn't set")


def parse_address(address):
    host, _, port = address.rpartition(":")
    return host.strip("[]"), int(port)


def sender_at(address, capacity):
    key = read_key("SENDER_KEY")
    return PacedClient(parse_address(address), key, int(capacity))


def producer_at(address):
    key = read_key("PRODUCER_KEY")
    return Client(parse_address(address), b"P", key)


def send_files(client, paths):
    files = [read_whole(path) for path in paths]  # Nothing changes unless all can be sung.
    recordings = [Recording(audio.pcm, audio.rate, audio.channels) for audio in files]
    sender = Sender(client)
    latest = 0
    for earlier in list_takes(client):
        latest = earlier.number
        if earlier.progress == "live":  # An earlier run was interrupted.
            client.ask(f"end {earlier.number} {earlier.frames}")
    for take, recording in enumerate(recordings, latest + 1):
        write_record(client, take, recording)
        print(f"take {take} is live", flush=True)
        sender.sing(take, recording)
    for take in sender.finish():
        print(f"take {take} may be erased", flush=True)


def open_copies(client, arguments):
    """Checks each TAKE=WAV, and changes nothing."""
    takes = {take.number: take for take in list_takes(client)}
    copies = {}
    for argument in arguments:
        number, _, path = argument.partition("=")
        if not (number.isdecimal() and path):
            sys.exit(f"{argument} isn't TAKE=WAV")
        take = int(number)
        if take not in takes:
            sys.exit(f"take {take} doesn't exist")
        if take in copies:
            sys.exit(f"take {take} is named twice")
        try:
            copies[take] = Copy(path, read_record(client, take), takes[take])
        except (Unchecked, OSError, wave.Error) as error:
            sys.exit(f"take {take} can't be resumed from {path}: {error}")
    return copies


def resume_files(client, arguments):
    sender = Sender(client)
    copies = open_copies(client, arguments)
    for take, copy in copies.items():
        sender.resume(take, copy)
    for take in sender.finish(stops_if_stuck=True):
        if copies[take].is_all_in_take():
            del copies[take]
            print(f"take {take} may be erased", flush=True)
        else:
            print(f"take {take} is finished, but keep {copies[take].path}", flush=True)
    for take in sender.kept:
        print(f"take {take} is stuck")
    sys.exit(1 if copies else 0)


def main(arguments):
    match arguments:
        case [address, "send", capacity, *paths]:
            send_files(sender_at(address, capacity), paths)
        case [address, "resume", capacity, *files] if files:
            resume_files(sender_at(address, capacity), files)
        case [address, "ask", request]:
            sys.stdout.buffer.write(producer_at(address).ask(request))
        case [address, "master", name, path]:
            save(fetch_master(producer_at(address), name), path)
        case [address, "audition", name, path]:
            save_as_heard(*fetch_audition(producer_at(address), name), path)
        case [address, "hear", take, path]:
            number = int(take) if re.fullmatch("0*[0-9]{1,4}", take) else 0  # No take has that.
            save_as_heard(*fetch_take(producer_at(address), number), path)
        case _:
            sys.exit(__doc__)


if __name__ == "__main__":
    try:
        main(sys.argv[1:])
    except (Refused, OSError, wave.Error) as error:
        sys.exit(str(error))
