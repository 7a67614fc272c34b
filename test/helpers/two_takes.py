"""Collects one take during the next, over a narrow link."""
import shutil
import time

from helpers import harness
from helpers.links import NarrowLink
from live_take.listings import list_takes


def send_two_takes(capacity, limit, round_trip=0.1):
    """Sings a.wav and b.wav on a new server. As the second ends, returns how many blocks of the
    first are exact, and how many of the second have arrived."""
    link = NarrowLink(capacity, limit, round_trip, last=b"end 2 ")
    with harness.server():
        with harness.client("send", str(capacity), "a.wav", "b.wav", address=link.address):
            assert link.was_cut.wait(120)
        time.sleep(2)  # What's on its way is saved.
        first, second = list_takes(harness.producer())
    shutil.rmtree("data")
    return first.exact, second.audible
