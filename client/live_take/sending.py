"""The sender's two jobs: singing new takes, and supplying earlier ones from their files."""
import itertools
import queue
import threading
import time

from .connection import parse_range

POLL_INTERVAL = 0.05
MAX_UNSENT = 512  # Polls wait for any more pieces than this, or they'd be requested twice.


class Sender:
    """Keeps each take until the server says that all of it may be erased. Each kind of sender has
    a `supply`, which is given what's requested of a take that's kept."""

    def __init__(self, client):
        self.client, self.kept = client, {}

        # A poll asks for more at once than the link may queue, so a thread spreads that out while
        # the next poll is on its way.
        self.requested = queue.Queue()
        threading.Thread(target=self.send_requested, daemon=True).start()

    def poll(self):
        next_poll = time.monotonic() + POLL_INTERVAL
        for layer, take, blocks in self.client.ask_lines(f"poll {self.client.capacity}"):
            if int(take) in self.kept:
                self.supply(layer, int(take), parse_range(blocks))
            else:
                self.client.ask(f"lost {take} {blocks}")
        time.sleep(max(0, next_poll - time.monotonic()))
        while self.requested.qsize() > MAX_UNSENT:
            time.sleep(0.01)

    def send_later(self, recording, layer, take, blocks):
        for block in blocks:
            self.requested.put((recording, layer, take, block))

    def send_requested(self):
        while True:
            recording, layer, take, block = self.requested.get()
            piece = recording.piece(layer, take, block)
            self.client.await_room_for_old()
            self.client.send(piece)
            self.requested.task_done()

    def each_after_polling(self):
        """Yields each take that's kept, with a few polls before it."""
        for take in list(self.kept):
            for _ in range(4):
                self.poll()
            yield take

    def is_erasable(self, take):
        runs = self.client.ask_lines(f"erasable {take} 0")
        return sum(len(parse_range(run)) for (run,) in runs) == self.kept[take].blocks


class Singer(Sender):
    """It keeps a Recording of each take."""

    def sing(self, take, recording):
        self.requested.join()  # What was requested between takes mustn't use the reserve.
        self.client.ask(
            f"begin {take} {recording.rate} {recording.channels}"
            f" {recording.live_bits} {recording.reserve}"
        )
        self.kept[take] = recording

        # The live stream has a thread of its own, so that it never waits for a poll.
        live = threading.Thread(target=self.stream, args=(take, recording), daemon=True)
        live.start()
        while live.is_alive():
            self.poll()
        self.client.ask(f"end {take} {recording.frames}")

    def stream(self, take, recording):
        start = time.monotonic()
        for block in range(recording.blocks):
            time.sleep(max(0, start + block / recording.blocks_per_second - time.monotonic()))
            self.client.send(recording.piece("upper", take, block))

    def supply(self, layer, take, blocks):
        self.send_later(self.kept[take], layer, take, blocks)

    def finish(self):
        """Yields each take as it becomes erasable. It waits for one that's stuck."""
        while self.kept:
            for take in self.each_after_polling():
                if self.is_erasable(take):
                    del self.kept[take]
                    yield take


class Resumer(Sender):
    """It keeps a Copy of each take, and sends only the blocks that are as they were sung."""

    def resume(self, take, copy):
        self.client.ask(f"end {take} {copy.frames}")  # This changes nothing if it has ended.
        self.client.ask(f"found {take}")
        self.kept[take] = copy

    def supply(self, layer, take, blocks):
        copy = self.kept[take]
        for is_as_sung, run in itertools.groupby(blocks, copy.is_as_sung):
            if is_as_sung:
                self.send_later(copy.recording, layer, take, run)
            else:
                lost = list(run)
                self.client.ask(f"lost {take} {lost[0]}-{lost[-1] + 1}")

    def finish(self):
        """Yields each take as it becomes erasable, until the server wants nothing more. Any that
        are still kept then are stuck."""
        is_any_wanted = True
        while is_any_wanted:
            is_any_wanted = False
            for take in self.each_after_polling():
                if int(self.client.ask(f"wanted {take}")) > 0:
                    is_any_wanted = True
                elif self.is_erasable(take):
                    del self.kept[take]
                    yield take
