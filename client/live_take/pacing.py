"""Keeps old material from filling the queue of the sender's uplink."""
import threading
import time

from .connection import Client

IP_AND_UDP_HEADERS = 48


class PacedClient(Client):
    """A sender's client, on a link that carries `capacity` bytes a second. It works out how much of
    what it has sent is still queued there."""

    # Old material may queue for this long. That keeps the link busy if its thread wakes late.
    old_seconds = 0.004

    def __init__(self, address, key, capacity):
        super().__init__(address, b"S", key)
        self.capacity, self.lock = capacity, threading.Lock()
        self.bytes, self.since = 0, time.monotonic()

    def queued(self):
        now = time.monotonic()
        self.bytes, self.since = max(0, self.bytes - self.capacity * (now - self.since)), now
        return self.bytes

    def transmit(self, datagram):
        with self.lock:
            super().transmit(datagram)
            self.bytes = self.queued() + len(datagram) + IP_AND_UDP_HEADERS

    def await_room_for_old(self):
        while True:
            with self.lock:
                wait = self.queued() / self.capacity - self.old_seconds
            if wait <= 0:
                return
            time.sleep(wait)
