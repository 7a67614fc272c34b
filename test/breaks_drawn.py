#!/usr/bin/env python3
"""Wherever a break of under 30 seconds falls, and whatever error it gives, each command ends as it
would have without it. A command gives up only after a longer one."""
import os
import random
import time
from concurrent.futures import ThreadPoolExecutor

from helpers import broken_network, harness
from live_take.audio import Recording
from live_take.records import write_record
from live_take.wav import read_whole, save

dice = random.Random(1)
ERRORS = ["ENETUNREACH", "EHOSTUNREACH", "ENETDOWN", "EADDRNOTAVAIL", "ENOBUFS", "EPERM", "EINVAL"]
short = Recording(dice.randbytes(3 * 4000))
long = Recording(dice.randbytes(3 * 8000 * 32), rate=8000)
save(short, "short.wav")
save(long, "long.wav")
sender, producer = harness.sender(), harness.producer()


def expect_printed(arguments, broken, printed):
    done = harness.run(*arguments, wrapper=broken, timeout=60)
    assert (done.returncode, done.stdout, done.stderr) == (0, printed, ""), done


def expect_saved(path, recording):
    assert read_whole(path).pcm == recording.pcm
    os.remove(path)


def expect_borne(arguments, printed, datagrams):
    """The break begins at once, or with one of the command's first few datagrams."""
    count, seconds = dice.randint(0, datagrams), dice.choice([0.001, 0.012, 0.2, 0.7])
    broken = broken_network.wrapper(seconds, count=count, error=dice.choice(ERRORS))
    expect_printed(arguments, broken, printed)


def every_command_bears_a_short_break(take):
    erased = f"take {take} may be erased\n"
    if take % 2:
        expect_borne(["send", "2000000", "short.wav"], f"take {take} is live\n" + erased, 30)
    else:
        write_record(sender, take, short)
        sender.ask(f"begin {take} 48000 1 12 {short.reserve}")
        expect_borne(["resume", "2000000", f"{take}=short.wav"], erased, 30)
    expect_borne(["ask", f"passage all 1 {take}:0-4000"], "", 2)
    command, source, printed = [
        ("master", "all", ""),
        ("audition", "all", "0-4000 exact\n"),
        ("hear", str(take), "0-4000 exact\n"),
    ][take % 3]
    expect_borne([command, source, "saved.wav"], printed, 13)
    expect_saved("saved.wav", short)


def a_take_outlasts_the_longest_break(take):
    broken = broken_network.wrapper(29.95, "poll ", count=3)
    printed = f"take {take} is live\ntake {take} may be erased\n"
    expect_printed(["send", "2000000", "long.wav"], broken, printed)
    assert harness.run("hear", str(take), "heard.wav").returncode == 0
    expect_saved("heard.wav", long)


def a_save_outlasts_the_longest_break():
    broken = broken_network.wrapper(29.95, "listen ", count=3)
    expect_printed(["hear", "1", "saved.wav"], broken, "0-4000 exact\n")
    expect_saved("saved.wav", short)


def a_command_gives_up_in_the_end(count):
    started = time.monotonic()
    broken = broken_network.wrapper(1000, count=count)
    done = harness.run("ask", "report", wrapper=broken, timeout=45)
    assert (done.returncode, done.stdout) == (1, ""), done
    assert done.stderr == "the server is down or unreachable, or the key is wrong\n", done
    assert time.monotonic() - started >= 30


with harness.server(), ThreadPoolExecutor() as pool:
    for take in range(1, 10):
        every_command_bears_a_short_break(take)
    for waiting in [
        pool.submit(a_take_outlasts_the_longest_break, 10),
        pool.submit(a_save_outlasts_the_longest_break),
        pool.submit(a_command_gives_up_in_the_end, 0),
        pool.submit(a_command_gives_up_in_the_end, 1),
    ]:
        waiting.result()
