#!/usr/bin/env python3
"""A small client for the server, written from PROTOCOL.md.

  studio.py HOST:PORT send CAPACITY WAV...         play 24-bit files as live takes
  studio.py HOST:PORT resume CAPACITY TAKE=WAV...  supply earlier takes from their files
  studio.py HOST:PORT ask REQUEST                  make a producer's request
  studio.py HOST:PORT master NAME WAV              save a finished passage
  studio.py HOST:PORT audition NAME WAV            save a listed passage as it sounds now
  studio.py HOST:PORT hear TAKE WAV                save a take as it sounds now

The first two need SENDER_KEY, and the others PRODUCER_KEY.
"""
import os
import re
import sys
import wave

# Python doesn't look beside this file if it's run with -P, or by another program.
sys.path.insert(0, os.path.dirname(os.path.realpath(__file__)))
from live_take.audio import Recording
from live_take.connection import Client, Refused
from live_take.fetching import fetch_audition, fetch_master, fetch_take
from live_take.listings import list_takes
from live_take.pacing import PacedClient
from live_take.records import Copy, Unchecked, read_record, write_record
from live_take.sending import Resumer, Singer
from live_take.wav import read_whole, save


def read_key(name):
    return os.environ.get(name) or sys.exit(f"{name} isn't set")


def parse_address(address):
    host, _, port = address.rpartition(":")
    return host.strip("[]"), int(port)


def sender_at(address, capacity):
    key = read_key("SENDER_KEY")
    return PacedClient(parse_address(address), key, int(capacity))


def producer_at(address):
    key = read_key("PRODUCER_KEY")
    return Client(parse_address(address), b"P", key)


def send_files(client, paths):
    files = [read_whole(path) for path in paths]  # Nothing changes unless all can be sung.
    recordings = [Recording(audio.pcm, audio.rate, audio.channels) for audio in files]
    sender = Singer(client)
    latest = 0
    for earlier in list_takes(client):
        latest = earlier.number
        if earlier.progress == "live":  # An earlier run was interrupted.
            client.ask(f"end {earlier.number} {earlier.frames}")
    for take, recording in enumerate(recordings, latest + 1):
        write_record(client, take, recording)
        print(f"take {take} is live", flush=True)
        sender.sing(take, recording)
    for take in sender.finish():
        print(f"take {take} may be erased", flush=True)


def open_copies(client, arguments):
    """Checks each TAKE=WAV, and changes nothing."""
    takes = {take.number: take for take in list_takes(client)}
    copies = {}
    for argument in arguments:
        number, _, path = argument.partition("=")
        if not (number.isdecimal() and path):
            sys.exit(f"{argument} isn't TAKE=WAV")
        take = int(number)
        if take not in takes:
            sys.exit(f"take {take} doesn't exist")
        if take in copies:
            sys.exit(f"take {take} is named twice")
        try:
            copies[take] = Copy(path, read_record(client, take), takes[take])
        except (Unchecked, OSError, wave.Error) as error:
            sys.exit(f"take {take} can't be resumed from {path}: {error}")
    return copies


def resume_files(client, arguments):
    sender = Resumer(client)
    copies = open_copies(client, arguments)
    for take, copy in copies.items():
        sender.resume(take, copy)
    for take in sender.finish():
        if copies[take].is_all_in_take():
            del copies[take]
            print(f"take {take} may be erased", flush=True)
        else:
            print(f"take {take} is finished, but keep {copies[take].path}", flush=True)
    for take in sender.kept:
        print(f"take {take} is stuck")
    sys.exit(1 if copies else 0)


def save_as_heard(audio, runs, path):
    save(audio, path)
    for run in runs:
        print(f"{run.start}-{run.end} {run.quality}")


def main(arguments):
    match arguments:
        case [address, "send", capacity, *paths]:
            send_files(sender_at(address, capacity), paths)
        case [address, "resume", capacity, *files] if files:
            resume_files(sender_at(address, capacity), files)
        case [address, "ask", request]:
            sys.stdout.buffer.write(producer_at(address).ask(request))
        case [address, "master", name, path]:
            save(fetch_master(producer_at(address), name), path)
        case [address, "audition", name, path]:
            save_as_heard(*fetch_audition(producer_at(address), name), path)
        case [address, "hear", take, path]:
            number = int(take) if re.fullmatch("0*[0-9]{1,4}", take) else 0  # No take has that.
            save_as_heard(*fetch_take(producer_at(address), number), path)
        case _:
            sys.exit(__doc__)


if __name__ == "__main__":
    try:
        main(sys.argv[1:])
    except (Refused, OSError, wave.Error) as error:
        sys.exit(str(error))
