#!/usr/bin/env python3
"""The client, on a link where a stranger can record, hold back and insert datagrams."""
import random
import socket
import threading
import time

from helpers import harness
from live_take.audio import Recording
from live_take.connection import Client

dice = random.Random(1)


class Tapped(Client):
    """Notes the reply to each request. `to_server` and `to_client` send as the stranger."""

    reply_timeout = 0.02
    tape = {}

    def __init__(self, *arguments):
        super().__init__(*arguments)
        self.socket.bind(("127.0.0.1", 0))

    def to_server(self, request):
        with socket.socket(type=socket.SOCK_DGRAM) as tap:
            tap.settimeout(30)
            tap.sendto(request, self.peer)
            self.tape[request] = tap.recv(1232)
        return self.tape[request]

    def to_client(self, reply):
        self.socket.sendto(reply, self.socket.getsockname())

    def transmit(self, datagram):
        self.to_client(self.to_server(datagram))


class Replayed(Tapped):
    """The stranger answers from the tape whenever it can."""

    def transmit(self, datagram):
        self.to_client(self.tape.get(datagram) or self.to_server(datagram))


class Delayed(Tapped):
    """A request is sent `tries` times before the first one gets through. The rest are held back."""

    tries = 1
    held = []

    def ask(self, request):
        self.pending = []
        return super().ask(request)

    def transmit(self, datagram):
        self.pending.append(datagram)
        if len(self.pending) == self.tries:
            super().transmit(self.pending[0])
            self.held += self.pending[1:]
            self.pending = []

    def release(self):
        while self.held:
            self.to_server(self.held.pop(0))


def a_late_drop_does_not_undo_a_later_passage():
    producer = harness.producer(Delayed)
    producer.ask("report")
    producer.tries = 3
    producer.ask("drop verse")
    producer.tries = 1
    producer.ask("passage verse 1 1:0-384")
    producer.release()
    assert producer.ask("report").startswith(b"verse finished")


def the_last_change_to_be_answered_always_stands():
    """Each change comes from the same client or a new one, as with the command line."""
    producer = harness.producer(Delayed)
    for priority in range(40):
        if dice.random() < 0.5:
            producer = harness.producer(Delayed)
        producer.tries = dice.randint(1, 4)
        producer.ask(f"passage verse {priority} 1:0-384")
        if producer.tries == 1:  # Otherwise, its own repeats would put things right.
            producer.release()
            assert harness.producer().ask_lines("report")[0][2] == str(priority)


def an_old_report_is_not_believed():
    producer = harness.producer()
    producer.ask("passage verse 1 1:0-384")
    assert harness.producer(Tapped).ask("report").startswith(b"verse finished")
    producer.ask("passage verse 1 1:0-768")
    assert harness.producer(Replayed).ask("report").startswith(b"verse collecting")


def no_recorded_reply_ever_fits():
    """A reply is signed for one datagram, so it's enough that none is ever sent twice."""

    class Watched(Tapped):
        def transmit(self, datagram):
            assert datagram not in self.tape, datagram
            super().transmit(datagram)

    for role, requests in [
        (harness.sender, ["takes", "erasable 1 0", "poll 0"]),
        (harness.producer, ["takes", "report", "listen 1 0", "drop chorus"]),
    ]:
        clients = []
        for _ in range(100):
            if not clients or dice.random() < 0.3:
                clients.append(role(Watched))
            dice.choice(clients).ask(dice.choice(requests))


def noise_does_not_stop_a_lost_request_from_being_repeated():
    class Noisy(Tapped):
        reply_timeout = 0.5
        noise = None

        def transmit(self, datagram):
            if self.noise:
                self.was_repeated.set()
                return super().transmit(datagram)
            self.was_repeated = threading.Event()
            self.noise = threading.Thread(target=self.make_noise)
            self.noise.start()

        def make_noise(self):
            give_up = time.monotonic() + 10
            while not self.was_repeated.wait(0.01) and time.monotonic() < give_up:
                self.to_client(dice.randbytes(dice.randrange(100)))
            self.repeated_during_noise = self.was_repeated.is_set()

    sender = harness.sender(Noisy)
    sender.ask("poll 0")
    sender.noise.join()
    assert sender.repeated_during_noise


with harness.server():
    # Only the first block of this take is exact.
    sender = harness.sender()
    sender.ask("begin 1 48000 1 12 100000")
    sender.ask("end 1 768")
    while not sender.ask("erasable 1 0"):
        for layer in ["upper", "lower"]:
            sender.send(Recording(bytes(1152)).piece(layer, 1, 0))

    the_last_change_to_be_answered_always_stands()
    a_late_drop_does_not_undo_a_later_passage()
    no_recorded_reply_ever_fits()
    an_old_report_is_not_believed()
    noise_does_not_stop_a_lost_request_from_being_repeated()
