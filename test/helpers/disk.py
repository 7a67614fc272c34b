"""Damages the files in the server's data folder."""
import pathlib

from helpers import harness


def largest_table():
    return max(pathlib.Path("data/store").glob("*.table"), key=lambda path: path.stat().st_size)


def overwrite(path, share, contents):
    """Writes that far through the file, and returns what was there."""
    with open(path, "r+b") as file:
        at = file.seek(int(share * path.stat().st_size))
        replaced = file.read(len(contents))
        file.seek(at)
        file.write(contents)
    return replaced


def unreadable_blocks(take, blocks):
    producer, unreadable = harness.producer(), set()
    for block in blocks:
        status = b""
        while not status:
            _, status, _ = producer.await_reply([producer.send_request(f"listen {take} {block}")])
        if status == b"down":
            unreadable.add(block)
    return unreadable


def erasable_blocks(take):
    return {block for run in harness.erasable_runs(harness.sender(), take) for block in run}
