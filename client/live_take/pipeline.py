"""Fetches quickly from far away."""
import itertools
import time

from .connection import Unanswered


class Pipeline:
    """Yields what follows `ok` for each request in turn, with many on their way at once. They may
    be carried out in any order, so they must only read."""

    # Over a 100 ms round trip, this is 2.5 times what 48 kHz stereo needs. Many more could overflow
    # the server's socket, which would drop live pieces too.
    window = 64

    def __init__(self, client, requests):
        self.client, self.unsent = client, enumerate(requests)
        self.awaited = {}  # each place's request and its tries' tags, in the order last sent
        self.answers = {}

    def __iter__(self):
        for place in itertools.count():
            deadline = time.monotonic() + self.client.patience
            while place not in self.answers:
                self.fill_window()
                if not self.awaited:
                    return
                if time.monotonic() >= deadline:
                    raise Unanswered
                self.take_reply()
            yield self.answers.pop(place)

    def send(self, request):
        """Requests are spread out, since those in a burst can overtake each other and be stale."""
        spacing = min(self.client.round_trip, 0.1) / self.window
        if (wait := self.client.last_asked + spacing - time.monotonic()) > 0:
            time.sleep(wait)
        return self.client.send_request(request)

    def fill_window(self):
        for place, request in itertools.islice(self.unsent, self.window - len(self.awaited)):
            self.awaited[place] = request, [self.send(request)]

    def repeat(self, place):
        request, tags = self.awaited.pop(place)
        self.awaited[place] = request, tags + [self.send(request)]

    def take_reply(self):
        places = {tag: place for place, (_, tags) in self.awaited.items() for tag in tags}
        tag, status, details = self.client.await_reply(places)
        if tag is None:
            # The server or the link may be struggling, so only one is repeated until it's answered.
            return self.repeat(next(iter(self.awaited)))
        if status == b"down":
            return  # It's repeated as if it had been lost.

        # The server answers in order, so whatever was sent before this has probably been lost.
        place = places[tag]
        is_latest_try = tag == self.awaited[place][1][-1]
        while is_latest_try and (earlier := next(iter(self.awaited))) != place:
            self.repeat(earlier)
        if status == b"ok":
            del self.awaited[place]
            self.answers[place] = details
        elif is_latest_try:
            self.repeat(place)
