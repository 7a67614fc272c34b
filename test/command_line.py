#!/usr/bin/env python3
"""The client as it may be installed: run from another folder, through a symbolic link."""
import os
import subprocess

from helpers import CLIENT, harness

ADDRESS = "%s:%d" % harness.ADDRESS
os.symlink(CLIENT / "studio.py", "studio")


def run(*arguments, **keys):
    environment = {"PATH": os.environ["PATH"], **keys}
    command = ["./studio", *arguments]
    done = subprocess.run(command, env=environment, capture_output=True, text=True, timeout=30)
    return done.returncode, done.stdout, done.stderr


with harness.server():
    for arguments in [[], [ADDRESS, "resume", "130000"]]:
        code, printed, usage = run(*arguments)
        assert (code, printed) == (1, "")
        for command in ["send", "resume", "ask", "master", "audition", "hear"]:
            assert f"studio.py HOST:PORT {command} " in usage, usage

    assert run(ADDRESS, "send", "2000000", "a.wav") == (1, "", "SENDER_KEY isn't set\n")
    assert run(ADDRESS, "ask", "left") == (1, "", "PRODUCER_KEY isn't set\n")
    left = run(ADDRESS, "ask", "left", PRODUCER_KEY=harness.KEYS["PRODUCER_KEY"])
    assert left == (0, "0 0 0 0 0\n", ""), left
