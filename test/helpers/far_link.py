"""Stands between the client and the server, as a link with a 100 ms round trip that loses 2%."""
import heapq
import random
import select
import socket
import threading
import time

from helpers import harness


class FarLink:
    def __init__(self, delay=0.05, loss=0.02, jitter=0, repeats=0):
        """Each way, a datagram takes `delay` and up to `jitter` more, so it may be overtaken."""
        self.delay, self.loss, self.jitter, self.repeats = delay, loss, jitter, repeats
        self.dice = random.Random(1)
        self.socket = socket.socket(type=socket.SOCK_DGRAM)
        self.socket.setsockopt(socket.SOL_SOCKET, socket.SO_RCVBUF, 1 << 22)
        self.socket.bind(("127.0.0.1", 0))
        self.address = self.socket.getsockname()
        self.has_carried_samples = threading.Event()
        threading.Thread(target=self.forward, daemon=True).start()

    def forward(self):
        on_the_way = []
        while True:
            wait = max(0, on_the_way[0][0] - time.monotonic()) if on_the_way else None
            if select.select([self.socket], [], [], wait)[0]:
                datagram, source = self.socket.recvfrom(1232)
                if source != harness.ADDRESS:
                    client = source
                target = client if source == harness.ADDRESS else harness.ADDRESS
                luck = self.dice.random()
                for _ in range(0 if luck < self.loss else 2 if luck > 1 - self.repeats else 1):
                    due = time.monotonic() + self.delay + self.dice.uniform(0, self.jitter)
                    heapq.heappush(on_the_way, (due, datagram, target))
            while on_the_way and on_the_way[0][0] <= time.monotonic():
                _, datagram, target = heapq.heappop(on_the_way)
                self.socket.sendto(datagram, target)
                if len(datagram) > harness.studio.BLOCK_BYTES:
                    self.has_carried_samples.set()
