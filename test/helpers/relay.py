"""Stands between the client and the server, to see what it sends and to interrupt it."""
import socket
import threading
import time

from helpers import harness


class Relay:
    def __init__(self):
        self.socket = socket.socket(type=socket.SOCK_DGRAM)
        self.socket.setsockopt(socket.SOL_SOCKET, socket.SO_RCVBUF, 1 << 22)
        self.socket.bind(("127.0.0.1", 0))
        self.address = self.socket.getsockname()
        self.sent, self.last, self.was_cut = [], None, threading.Event()
        threading.Thread(target=self.forward, daemon=True).start()

    def forward(self):
        while True:
            datagram, source = self.socket.recvfrom(1232)
            if source == harness.ADDRESS:
                self.socket.sendto(datagram, client)
            elif not datagram:
                self.last = None
                self.was_cut.clear()
            elif not self.was_cut.is_set():
                client, body = source, datagram[17:-16]
                self.sent.append(body)
                self.socket.sendto(datagram, harness.ADDRESS)
                if self.last and body.startswith(self.last):
                    self.was_cut.set()

    def pieces(self):
        """The pieces that the latest run of the client sent."""
        return [body for body in self.sent if body.startswith((b"upper ", b"lower "))]

    def run(self, *arguments):
        self.sent = []
        return harness.run(*arguments, address=self.address)

    def interrupt(self, *arguments, after):
        """Runs the client until it sends a body that starts with `after`, and then kills it."""
        self.sent, self.last = [], after.encode()
        with harness.client(*arguments, address=self.address):
            assert self.was_cut.wait(30), after

        # An empty datagram mends the link, after whatever else the client sent has been dropped.
        self.socket.sendto(b"", self.address)
        while self.was_cut.is_set():
            time.sleep(0.01)
