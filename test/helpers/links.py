"""Links that stand between the client and the server. They share no code with the client."""
import heapq
import itertools
import random
import select
import socket
import struct
import threading
import time

from helpers import harness

SO_TIMESTAMP = 29  # The system notes when each datagram came, so a link's thread may run late.
AT_ONCE = 0


def body_of(datagram):
    return datagram[17:-16]


class Link:
    """Forwards datagrams between the server and whichever client last sent to `address`. Each kind
    of link has `to_server` and `to_client`, which list the times at which a datagram arrives."""

    def __init__(self):
        self.socket = socket.socket(type=socket.SOCK_DGRAM)
        self.socket.setsockopt(socket.SOL_SOCKET, socket.SO_RCVBUF, 1 << 22)
        self.socket.setsockopt(socket.SOL_SOCKET, SO_TIMESTAMP, 1)
        self.socket.bind(("127.0.0.1", 0))
        self.address = self.socket.getsockname()
        threading.Thread(target=self.forward, daemon=True).start()

    def receive(self):
        datagram, [(_, _, stamp)], _, source = self.socket.recvmsg(1232, 64)
        seconds, microseconds = struct.unpack("ll", stamp)
        return datagram, source, seconds + microseconds / 1e6

    def deliver(self, datagram, target):
        self.socket.sendto(datagram, target)

    def forward(self):
        on_the_way, order, client = [], itertools.count(), None
        while True:
            wait = max(0, on_the_way[0][0] - time.time()) if on_the_way else None
            if select.select([self.socket], [], [], wait)[0]:
                datagram, source, now = self.receive()
                if source == harness.ADDRESS:
                    arrivals, target = self.to_client(datagram, now), client
                elif arrivals := self.to_server(datagram, now):
                    client, target = source, harness.ADDRESS
                for due in arrivals:
                    heapq.heappush(on_the_way, (due, next(order), datagram, target))
            while on_the_way and on_the_way[0][0] <= time.time():
                self.deliver(*heapq.heappop(on_the_way)[2:])


class Relay(Link):
    """Notes what the client sends, and can interrupt it."""

    def __init__(self):
        self.sent, self.last, self.was_cut = [], None, threading.Event()
        super().__init__()

    def to_server(self, datagram, now):
        if not datagram:
            self.last = None
            self.was_cut.clear()
            return []
        if self.was_cut.is_set():
            return []
        self.sent.append(body_of(datagram))
        return [AT_ONCE]

    def to_client(self, datagram, now):
        return [AT_ONCE]

    def deliver(self, datagram, target):
        super().deliver(datagram, target)
        if target == harness.ADDRESS and self.last and body_of(datagram).startswith(self.last):
            self.was_cut.set()

    def pieces(self):
        """The pieces that the latest run of the client sent."""
        return [body for body in self.sent if body.startswith((b"upper ", b"lower "))]

    def run(self, *arguments):
        self.sent = []
        return harness.run(*arguments, address=self.address)

    def interrupt(self, *arguments, after):
        """Runs the client until it sends a body that starts with `after`, and then kills it."""
        self.sent, self.last = [], after.encode()
        with harness.client(*arguments, address=self.address):
            assert self.was_cut.wait(30), after

        # An empty datagram mends the link, after whatever else the client sent has been dropped.
        self.socket.sendto(b"", self.address)
        harness.wait_until(lambda: not self.was_cut.is_set())


class FarLink(Link):
    """By default, it has a 100 ms round trip and loses 2%."""

    def __init__(self, delay=0.05, loss=0.02, jitter=0, repeats=0):
        """Each way, a datagram takes `delay` and up to `jitter` more, so it may be overtaken."""
        self.delay, self.loss, self.jitter, self.repeats = delay, loss, jitter, repeats
        self.dice, self.has_carried_samples = random.Random(1), threading.Event()
        super().__init__()

    def to_server(self, datagram, now):
        luck = self.dice.random()
        copies = 0 if luck < self.loss else 2 if luck > 1 - self.repeats else 1
        return [now + self.delay + self.dice.uniform(0, self.jitter) for _ in range(copies)]

    to_client = to_server

    def deliver(self, datagram, target):
        super().deliver(datagram, target)
        if len(datagram) > 1152:
            self.has_carried_samples.set()


class Queue:
    def __init__(self, capacity):
        self.capacity, self.empty_at = capacity, 0

    def seconds(self, now):
        return max(0, self.empty_at - now)

    def add(self, datagram, now):
        self.empty_at = max(self.empty_at, now) + (len(datagram) + 48) / self.capacity


class NarrowLink(Link):
    """An uplink with a limited rate and a short queue."""

    def __init__(self, capacity, limit, round_trip=0.1, last=None):
        """It drops what arrives while `limit` seconds are queued, and carries nothing more once a
        body starts with `last`."""
        self.limit, self.delay, self.last = limit, round_trip / 2, last
        self.queue, self.was_cut = Queue(capacity), threading.Event()
        super().__init__()

    def admits(self, datagram, now):
        if self.last and body_of(datagram).startswith(self.last):
            self.was_cut.set()
        return not self.was_cut.is_set() and self.queue.seconds(now) < self.limit

    def to_server(self, datagram, now):
        if not self.admits(datagram, now):
            return []
        self.queue.add(datagram, now)
        return [self.queue.empty_at + self.delay]

    def to_client(self, datagram, now):
        return [now + self.delay]
