"""Stands between the client and the server, as an uplink with a limited rate and a short queue."""
import heapq
import itertools
import select
import shutil
import socket
import struct
import threading
import time

from helpers import harness

SO_TIMESTAMP = 29  # The system notes when each datagram came, so this thread may run late.


class Queue:
    def __init__(self, capacity):
        self.capacity, self.empty_at = capacity, 0

    def seconds(self, now):
        return max(0, self.empty_at - now)

    def add(self, datagram, now):
        self.empty_at = max(self.empty_at, now) + (len(datagram) + 48) / self.capacity


class NarrowLink:
    def __init__(self, capacity, limit, round_trip=0.1, last=None):
        """It drops what arrives while `limit` seconds are queued, and carries nothing more once a
        body starts with `last`."""
        self.limit, self.delay, self.last = limit, round_trip / 2, last
        self.queue, self.was_cut = Queue(capacity), threading.Event()
        self.socket = socket.socket(type=socket.SOCK_DGRAM)
        self.socket.setsockopt(socket.SOL_SOCKET, socket.SO_RCVBUF, 1 << 22)
        self.socket.setsockopt(socket.SOL_SOCKET, SO_TIMESTAMP, 1)
        self.socket.bind(("127.0.0.1", 0))
        self.address = self.socket.getsockname()
        threading.Thread(target=self.forward, daemon=True).start()

    def admits(self, datagram, now):
        if self.last and datagram[17:].startswith(self.last):
            self.was_cut.set()
        return not self.was_cut.is_set() and self.queue.seconds(now) < self.limit

    def forward(self):
        on_the_way, order = [], itertools.count()
        while True:
            wait = max(0, on_the_way[0][0] - time.time()) if on_the_way else None
            if select.select([self.socket], [], [], wait)[0]:
                datagram, [(_, _, stamp)], _, source = self.socket.recvmsg(1232, 64)
                seconds, microseconds = struct.unpack("ll", stamp)
                now = seconds + microseconds / 1e6
                if source == harness.ADDRESS:
                    heapq.heappush(on_the_way, (now + self.delay, next(order), datagram, client))
                elif self.admits(datagram, now):
                    client = source
                    self.queue.add(datagram, now)
                    due = self.queue.empty_at + self.delay
                    heapq.heappush(on_the_way, (due, next(order), datagram, harness.ADDRESS))
            while on_the_way and on_the_way[0][0] <= time.time():
                self.socket.sendto(*heapq.heappop(on_the_way)[2:])


def send_two_takes(capacity, limit, round_trip=0.1):
    """Sings a.wav and b.wav on a new server. As the second ends, returns how many blocks of the
    first are exact, and how many of the second have arrived."""
    link = NarrowLink(capacity, limit, round_trip, last=b"end 2 ")
    with harness.server():
        with harness.client("send", str(capacity), "a.wav", "b.wav", address=link.address):
            assert link.was_cut.wait(120)
        time.sleep(2)  # What's on its way is saved.
        first, second = harness.producer().ask_lines("takes")
    shutil.rmtree("data")
    return int(first[7]), int(second[6])
