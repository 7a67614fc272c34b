#!/usr/bin/env python3
"""Wherever a send was interrupted, and whatever became of its file, `resume` supplies every block
that's as it was sung, and no other. It lets the file be erased only if the studio has all of it."""
import random

from helpers import harness
from helpers.links import Relay
from helpers.wavs import write_wav
from live_take.audio import Audio, Recording
from live_take.listings import find_take
from live_take.wav import read_whole, save

dice = random.Random(1)
link = Relay()
CRC_POLYNOMIAL = bytes.fromhex("410671db01")  # XORing this into a block leaves its CRC-32 the same.


def xor(pcm, mask):
    at = dice.randrange(len(pcm) - len(mask))
    return pcm[:at] + bytes(x ^ y for x, y in zip(pcm[at:], mask)) + pcm[at + len(mask) :]


DAMAGES = [
    lambda pcm: pcm,
    lambda pcm: xor(pcm, [1 << dice.randrange(8)]),
    lambda pcm: xor(pcm, CRC_POLYNOMIAL),
    lambda pcm: pcm[:-1152] + bytes(1152),
    lambda pcm: pcm[: 6 * dice.randrange(len(pcm) // 6)],
    lambda pcm: pcm + dice.randbytes(6 * 500),
    lambda pcm: pcm[1152:] + pcm[:1152],
    lambda pcm: pcm + bytes(6),  # Its blocks are the same, unless the last was full.
]


def block_of(pcm, block):
    return pcm[1152 * block : 1152 * (block + 1)].ljust(1152, b"\0")


def await_live_pieces(take):
    """The server answers requests while it's still saving what came before them."""
    count = sum(piece.startswith(b"upper %d " % take) for piece in link.pieces())
    harness.wait_until(lambda: find_take(harness.producer(), take).audible >= count)


def exact_blocks(take, sung, blocks):
    heard = [harness.producer().ask(f"listen {take} {block}") for block in range(blocks)]
    exact = {block for block in range(blocks) if heard[block].startswith(b"exact")}
    assert all(heard[block] == b"exact\n" + block_of(sung.pcm, block) for block in exact)
    return exact


def studio_has(take, pcm):
    assert harness.run("hear", str(take), "heard.wav").returncode == 0
    return read_whole("heard.wav").pcm.startswith(pcm)


def expect_resumed(take, sung, frames, pcm, hidden=b""):
    """Resumes a take that should have that many frames, from a file that holds `pcm`, and then
    `hidden`, which its header leaves out."""
    blocks = -(-frames * sung.channels // 384)
    within = pcm[: len(sung.pcm)]
    intact = {at for at in range(blocks) if block_of(within, at) == block_of(sung.pcm, at)}
    expected = exact_blocks(take, sung, blocks) | intact

    write_wav("take.wav", pcm + hidden, sung.rate, sung.channels, size=len(pcm))
    done = link.run("resume", "2000000", f"{take}=take.wav")
    if "may be erased" in done.stdout:
        assert studio_has(take, pcm + hidden), "the singer was told to erase the only copy"

    if len(expected) < blocks:
        outcome = 1, "is stuck"
    elif pcm + hidden == sung.pcm and frames >= sung.frames:
        outcome = 0, "may be erased"
    else:
        outcome = 1, "is finished, but keep take.wav"
    assert (done.returncode, done.stdout) == (outcome[0], f"take {take} {outcome[1]}\n"), done
    for piece in link.pieces():
        layer, _, block = piece.split()[:3]
        assert piece == sung.piece(layer.decode(), take, int(block))
    assert exact_blocks(take, sung, blocks) == expected
    assert find_take(harness.producer(), take).frames == frames


with harness.server():
    for damage in DAMAGES * 3:
        take = len(harness.producer().ask_pages("takes")) + 1
        rate, channels = dice.choice([(44_100, 1), (96_000, 2)])
        pcm = dice.randbytes(3 * channels * dice.randint(1000, 3000))
        sung = Recording(pcm, rate, channels)
        save(sung, "take.wav")

        # A poll comes just after `begin` has been answered.
        last = dice.choice(["poll ", "upper {} 1 ", "upper {} %d " % (sung.blocks - 1), "end {} "])
        link.interrupt("send", "2000000", "take.wav", after=last.format(take))
        await_live_pieces(take)

        frames = sung.frames
        if dice.random() < 0.4:  # Another `send` ends the take, and says that it's lost.
            save(Audio(dice.randbytes(3)), "take.wav")
            assert link.run("send", "2000000", "take.wav").returncode == 0
            frames = find_take(harness.producer(), take).frames

        expect_resumed(take, sung, frames, damage(pcm))
        if dice.random() < 0.2:
            expect_resumed(take, sung, frames, pcm, hidden=dice.randbytes(6 * 10))
        expect_resumed(take, sung, frames, pcm)
        if dice.random() < 0.4:  # The take is finished by now.
            expect_resumed(take, sung, frames, damage(pcm))
