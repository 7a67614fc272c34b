#!/usr/bin/env python3
"""Every command that README.md sets apart runs as it's shown, in order, in a new folder. Only the
port is changed, and the server has been built already."""
import os
import re
import subprocess

from helpers import CLIENT, harness
from live_take.wav import read_whole

PROJECT = CLIENT.parent
for folder in ["client", "example"]:
    os.symlink(PROJECT / folder, folder)
os.mkdir("tmp")
os.symlink(os.environ["PROGRAM"], "tmp/main")

build, *commands = re.findall("^    (.+)", (PROJECT / "README.md").read_text(), re.MULTILINE)
assert build == "stet build"
script = "\n".join(["trap 'kill $!' EXIT", *commands])
script = script.replace("127.0.0.1:9000", "%s:%d" % harness.ADDRESS)
printed = subprocess.check_output(["sh", "-ec", script], text=True).splitlines()

for line in ["take 1 may be erased", "take 2 may be erased", "verse finished 1 1 48000 1 144000"]:
    assert line in printed, printed
first, second, verse = (read_whole(f"{name}.wav").pcm for name in ["first", "second", "verse"])
assert verse[: 3 * 47_520] == first[: 3 * 47_520] and verse[3 * 48_480 :] == second[3 * 48_480 :]
