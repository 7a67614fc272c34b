"""Talks to the server, in the envelope that PROTOCOL.md describes."""
import contextlib
import hmac
import math
import select
import socket
import struct
import time


class Refused(Exception):
    pass


class Unanswered(TimeoutError):
    def __init__(self):
        super().__init__("the server is down or unreachable, or the key is wrong")


class Client:
    """Signs datagrams, and repeats each request until it's answered. The role is b"S" or b"P"."""

    reply_timeout = 0.5
    patience = 32  # After a break of 30 seconds, there has to be time to ask again.

    def __init__(self, address, role, key):
        family, kind, _, _, peer = self.look_up(address)
        self.socket, self.peer = socket.socket(family, kind), peer
        self.socket.settimeout(self.reply_timeout)
        self.role, self.key = role, key.encode()
        self.epoch = self.sequence = 0
        self.last_asked, self.round_trip = -math.inf, math.inf  # That's the shortest yet seen.

    def look_up(self, address):
        deadline = time.monotonic() + self.patience
        while time.monotonic() < deadline:
            try:
                return socket.getaddrinfo(*address, type=socket.SOCK_DGRAM)[0]
            except socket.gaierror as error:
                if error.errno != socket.EAI_AGAIN:
                    raise
            time.sleep(self.reply_timeout)
        raise Unanswered

    def tag(self, message):
        return hmac.digest(self.key, message, "sha256")[:16]

    def transmit(self, datagram):
        """A datagram that can't be sent, as when Wi-Fi drops, is lost like any other."""
        with contextlib.suppress(OSError):
            self.socket.sendto(datagram, self.peer)

    def send(self, body):
        message = self.role + struct.pack(">QQ", self.epoch, self.sequence) + body
        tag = self.tag(message)
        self.transmit(message + tag)
        return tag

    def send_request(self, request):
        # The clock keeps this above the numbers that earlier runs used, answered or not.
        self.sequence = max(self.sequence + 1, time.time_ns())
        self.last_asked = time.monotonic()
        return self.send(request.encode())

    def await_reply(self, request_tags):
        """Returns the tag of the request that was answered, or None, and then the reply's status
        and details. Those are empty if the request was stale or no reply came."""
        deadline = time.monotonic() + self.reply_timeout
        while (time_left := deadline - time.monotonic()) > 0:
            if not select.select([self.socket], [], [], time_left)[0]:
                break
            reply = self.socket.recv(1232)
            for tag in request_tags:
                if hmac.compare_digest(reply[-16:], self.tag(reply[:-16] + tag)):
                    self.epoch, highest = struct.unpack(">QQ", reply[1:17])
                    self.sequence = max(self.sequence, highest)
                    status, _, details = reply[17:-16].partition(b"\n")
                    if status not in (b"ok", b"down", b""):
                        raise Refused(status.decode())
                    return tag, status, details
        return None, b"", b""

    def ask(self, request):
        """Returns what follows `ok`."""
        deadline = time.monotonic() + self.patience
        tries = []  # On a slow link, the reply may be to an earlier one.
        while time.monotonic() < deadline:
            tries.append(self.send_request(request))
            _, status, details = self.await_reply(tries)
            self.round_trip = min(self.round_trip, time.monotonic() - self.last_asked)
            if status == b"ok":
                return details
            if status == b"down":
                time.sleep(self.reply_timeout)
        raise Unanswered

    def ask_lines(self, request):
        return [line.split() for line in self.ask(request).decode().splitlines()]

    def ask_pages(self, request):
        """Returns every line of `report` or `takes`."""
        lines = []
        while page := self.ask_lines(f"{request} {lines[-1][0] if lines else ''}"):
            lines += page
        return lines


def parse_range(word):
    return range(*map(int, word.split("-")))
