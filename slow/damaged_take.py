#!/usr/bin/env python3
"""The disk damages 4 kB of a take's rough audio, just as the next take begins.

Run it in an empty folder on an idle machine, with the built server in PROGRAM and a free port in
PORT. It sings for 100 seconds, so it isn't one of the gate's scripts.
"""
import os
import pathlib
import subprocess
import sys
import time

sys.path.append(str(pathlib.Path(__file__).resolve().parent.parent / "test"))
import disk
import harness
from harness import studio

a = studio.Recording(os.urandom(6 * 192_000 * 40), rate=192_000, channels=2)
studio.save(a, "a.wav")
studio.save(studio.Recording(os.urandom(3 * 48_000 * 60)), "b.wav")
producer = harness.producer()


def await_take(take, is_ready):
    while True:
        assert server.poll() is None, "the server has stopped"
        if (lines := producer.ask_lines(f"takes {take - 1}")) and is_ready(lines[0]):
            return lines[0]
        time.sleep(0.002)


with open("server.log", "w") as log, harness.server(log) as server:
    command = harness.client_command(["send", "1500000", "a.wav", "b.wav"])
    environment = os.environ | harness.KEYS
    with subprocess.Popen(command, env=environment, stdout=subprocess.PIPE, text=True) as client:
        try:
            await_take(2, lambda _: True)
            disk.overwrite(disk.largest_table(), 0.5, bytes(4096))

            # Lost pieces are requested only once the take has ended.
            line = await_take(2, lambda line: line[1] != "live" or line[6] == "7500")
            assert line[6] == "7500", line
            assert "take 2 may be erased\n" in client.stdout
        finally:
            client.kill()

    assert producer.ask("takes").startswith(b"1 stuck ")
    unreadable = disk.unreadable_blocks(1, range(a.blocks))
    assert unreadable and disk.erasable_blocks(1) == set(range(a.blocks)) - unreadable
    logged = pathlib.Path("server.log").read_text()
    assert all(f"take 1 block {block}\n" in logged for block in unreadable)

with open("server.log", "w") as log, harness.server(log) as server:
    resumed = harness.run("resume", "5000000", "1=a.wav")
    assert (resumed.returncode, resumed.stdout) == (1, "take 1 is stuck\n"), resumed
    assert server.poll() is None
    print(f"{len(unreadable)} blocks are damaged, and the rest are exact")
