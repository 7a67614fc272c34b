"""What `takes` and `report` say. PROTOCOL.md explains each field."""
import re
from collections import namedtuple

from .connection import Refused

Take = namedtuple("Take", "number progress rate channels live_bits frames audible exact")
Passage = namedtuple("Passage", "name progress priority revision rate channels frames")


def parse_take(line):
    number, progress, *numbers = line
    return Take(int(number), progress, *map(int, numbers))


def parse_passage(line):
    name, progress, *numbers = line
    return Passage(name, progress, *map(int, numbers))


def list_takes(client):
    return [parse_take(line) for line in client.ask_pages("takes")]


def find_take(client, number):
    page = client.ask_lines(f"takes {number - 1}") if number else []
    for take in map(parse_take, page):
        if take.number == number:
            return take
    raise Refused("refused no_such_take")


def find_passage(producer, name):
    if re.fullmatch("[!-~]{1,32}", name):
        # No name can come between this and the passage's, so one page is enough.
        before = name[:-1] + ("" if name[-1] == "!" else chr(ord(name[-1]) - 1) + "~" * 32)
        for passage in map(parse_passage, producer.ask_lines(f"report {before}")):
            if passage.name == name:
                return passage
    raise Refused("refused no_such_passage")
