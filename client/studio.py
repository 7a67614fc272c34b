#!/usr/bin/env python3
"""A small client for the server, written from PROTOCOL.md.

  studio.py HOST:PORT send CAPACITY WAV...   play 24-bit files as live takes (needs SENDER_KEY)
  studio.py HOST:PORT ask REQUEST            make a producer's request (needs PRODUCER_KEY)
  studio.py HOST:PORT master NAME WAV        save a finished passage (needs PRODUCER_KEY)
"""
import hmac
import math
import os
import select
import socket
import struct
import sys
import threading
import time
import wave
import zlib

BLOCK_SAMPLES = 384
BLOCK_BYTES = 3 * BLOCK_SAMPLES
MAX_BLOCKS = 1 << 20
PIECE_OVERHEAD = 111
CONTROL_RATE = 4000
POLL_INTERVAL = 0.05
EXTENSIBLE_PCM = (0xFFFE, bytes.fromhex("0100000000001000800000aa00389b71"))


class Refused(Exception):
    pass


class Client:
    """Signs datagrams, and repeats each request until it's answered. The role is b"S" or b"P"."""

    reply_timeout = 0.5
    patience = 30

    def __init__(self, address, role, key):
        family, kind, _, _, peer = socket.getaddrinfo(*address, type=socket.SOCK_DGRAM)[0]
        self.socket, self.peer = socket.socket(family, kind), peer
        self.socket.settimeout(self.reply_timeout)
        self.role, self.key = role, key.encode()
        self.epoch = self.sequence = 0

    def tag(self, message):
        return hmac.digest(self.key, message, "sha256")[:16]

    def transmit(self, datagram):
        self.socket.sendto(datagram, self.peer)

    def send(self, body):
        message = self.role + struct.pack(">QQ", self.epoch, self.sequence) + body
        tag = self.tag(message)
        self.transmit(message + tag)
        return tag

    def await_reply(self, request_tags):
        """Returns the reply's body, which is empty if the request was stale or no reply came."""
        deadline = time.monotonic() + self.reply_timeout
        while (time_left := deadline - time.monotonic()) > 0:
            if not select.select([self.socket], [], [], time_left)[0]:
                break
            reply = self.socket.recv(1232)
            expected = (self.tag(reply[:-16] + tag) for tag in request_tags)
            if any(hmac.compare_digest(reply[-16:], tag) for tag in expected):
                self.epoch, highest = struct.unpack(">QQ", reply[1:17])
                self.sequence = max(self.sequence, highest)
                return reply[17:-16]
        return b""

    def ask(self, request):
        """Returns what follows `ok`."""
        deadline = time.monotonic() + self.patience
        tries = []  # On a slow link, the reply may be to an earlier one.
        while time.monotonic() < deadline:
            # The clock keeps this above the numbers that earlier runs used, answered or not.
            self.sequence = max(self.sequence + 1, time.time_ns())
            tries.append(self.send(request.encode()))
            status, _, details = self.await_reply(tries).partition(b"\n")
            if status == b"ok":
                return details
            if status == b"down":
                time.sleep(self.reply_timeout)
            elif status:
                raise Refused(status.decode())
        raise TimeoutError("the server is down or unreachable, or the key is wrong")

    def ask_lines(self, request):
        return [line.split() for line in self.ask(request).decode().splitlines()]

    def ask_pages(self, request):
        """Returns every line of `report` or `takes`."""
        lines = []
        while page := self.ask_lines(f"{request} {lines[-1][0] if lines else ''}"):
            lines += page
        return lines


def parse_range(word):
    return range(*map(int, word.split("-")))


def seek_chunk(file, name):
    """Moves to the contents of a WAV file's chunk, and returns how many bytes of it are there."""
    file.seek(0)
    start = file.read(12)
    while start[:4] + start[8:] == b"RIFFWAVE" and len(header := file.read(8)) == 8:
        size = int.from_bytes(header[4:], "little")
        if header[:4] == name:
            return min(size, os.path.getsize(file.name) - file.tell())
        file.seek(size + size % 2, os.SEEK_CUR)
    raise wave.Error(f"{file.name} isn't a WAV file")


class Recording:
    def __init__(self, pcm, rate=48000, channels=1, live_bits=12):
        self.pcm, self.rate, self.channels, self.live_bits = pcm, rate, channels, live_bits
        self.frames = len(pcm) // (3 * channels)
        self.blocks = math.ceil(len(pcm) / BLOCK_BYTES)
        self.blocks_per_second = rate * channels / BLOCK_SAMPLES
        piece_cost = BLOCK_SAMPLES // 8 * live_bits + PIECE_OVERHEAD
        self.reserve = math.ceil(piece_cost * self.blocks_per_second) + CONTROL_RATE

    @staticmethod
    def read(path):
        """Before Python 3.12, the wave module can't read an extensible header."""
        with open(path, "rb") as file:
            layout = file.read(seek_chunk(file, b"fmt ")).ljust(16, b"\0")
            kind, channels, rate, _, _, bits = struct.unpack("<HHIIHH", layout[:16])
            if bits != 24 or (kind != 1 and (kind, layout[24:40]) != EXTENSIBLE_PCM):
                raise wave.Error(f"{path} isn't 24-bit")
            if not (8000 <= rate <= 192_000 and channels in (1, 2)):
                raise wave.Error(f"{path} isn't mono or stereo at 8 to 192 kHz")
            size = seek_chunk(file, b"data")
            size -= size % (3 * channels)  # A file that was cut short may end within a frame.
            if size > MAX_BLOCKS * BLOCK_BYTES:
                raise wave.Error(f"{path} is too long for one take")
            return Recording(file.read(size), rate, channels)

    def piece(self, layer, take, block):
        pcm = self.pcm[block * BLOCK_BYTES : (block + 1) * BLOCK_BYTES].ljust(BLOCK_BYTES, b"\0")
        bits = slice(self.live_bits) if layer == "upper" else slice(self.live_bits, 24)
        samples = (int.from_bytes(pcm[at : at + 3], "little") for at in range(0, BLOCK_BYTES, 3))
        digits = "".join(f"{sample:024b}"[bits] for sample in samples)
        packed = int(digits, 2).to_bytes(len(digits) // 8, "big")
        return f"{layer} {take} {block} {zlib.crc32(pcm)}\n".encode() + packed


class Sender:
    """Keeps each recording until the server says that all of it may be erased."""

    def __init__(self, client, capacity):
        self.client, self.capacity, self.kept = client, capacity, {}

    def sing(self, take, recording):
        self.client.ask(
            f"begin {take} {recording.rate} {recording.channels}"
            f" {recording.live_bits} {recording.reserve}"
        )
        self.kept[take] = recording

        # The live stream has a thread of its own, so that it never waits for a poll.
        live = threading.Thread(target=self.stream, args=(take, recording), daemon=True)
        live.start()
        while live.is_alive():
            self.poll()
        self.client.ask(f"end {take} {recording.frames}")

    def stream(self, take, recording):
        start = time.monotonic()
        for block in range(recording.blocks):
            time.sleep(max(0, start + block / recording.blocks_per_second - time.monotonic()))
            self.client.send(recording.piece("upper", take, block))

    def poll(self):
        next_poll = time.monotonic() + POLL_INTERVAL
        for layer, take, blocks in self.client.ask_lines(f"poll {self.capacity}"):
            if recording := self.kept.get(int(take)):
                for block in parse_range(blocks):
                    self.client.send(recording.piece(layer, take, block))
            else:
                self.client.ask(f"lost {take} {blocks}")
        time.sleep(max(0, next_poll - time.monotonic()))

    def finish(self):
        """Supplies old material, and yields each take as it becomes erasable."""
        while self.kept:
            for take, recording in list(self.kept.items()):
                for _ in range(4):
                    self.poll()
                runs = self.client.ask_lines(f"erasable {take} 0")
                if sum(len(parse_range(run)) for (run,) in runs) == recording.blocks:
                    del self.kept[take]
                    yield take


def fetch_master(producer, name):
    listed = {line[0]: line for line in producer.ask_pages("report")}
    if name not in listed:
        raise Refused("refused no_such_passage")
    revision, rate, channels, frames = map(int, listed[name][3:])
    starts = range(0, frames, BLOCK_SAMPLES // channels)
    pcm = b"".join(producer.ask(f"master {name} {revision} {start}") for start in starts)
    return Recording(pcm, rate, channels)


def save(recording, path):
    with wave.open(path, "wb") as file:
        file.setparams((recording.channels, 3, recording.rate, recording.frames, "NONE", ""))
        file.writeframes(recording.pcm)


def connect(address, role, key_name):
    host, _, port = address.rpartition(":")
    key = os.environ.get(key_name) or sys.exit(f"{key_name} isn't set")
    return Client((host.strip("[]"), int(port)), role, key)


def send_files(client, capacity, paths):
    sender = Sender(client, capacity)
    latest = 0
    for take, progress, _, _, _, frames, _, _ in client.ask_pages("takes"):
        latest = int(take)
        if progress == "live":  # An earlier run was interrupted.
            client.ask(f"end {take} {frames}")
    for take, recording in enumerate([Recording.read(path) for path in paths], latest + 1):
        print(f"take {take} is live", flush=True)
        sender.sing(take, recording)
    for take in sender.finish():
        print(f"take {take} may be erased", flush=True)


def main(arguments):
    match arguments:
        case [address, "send", capacity, *paths]:
            send_files(connect(address, b"S", "SENDER_KEY"), int(capacity), paths)
        case [address, "ask", request]:
            sys.stdout.buffer.write(connect(address, b"P", "PRODUCER_KEY").ask(request))
        case [address, "master", name, path]:
            save(fetch_master(connect(address, b"P", "PRODUCER_KEY"), name), path)
        case _:
            sys.exit(__doc__)


if __name__ == "__main__":
    try:
        main(sys.argv[1:])
    except (Refused, OSError, wave.Error) as error:
        sys.exit(str(error))
