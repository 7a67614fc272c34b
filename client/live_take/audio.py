"""Samples, and the blocks and pieces that PROTOCOL.md divides them into."""
import math
import zlib

BLOCK_SAMPLES = 384
BLOCK_BYTES = 3 * BLOCK_SAMPLES
MAX_BLOCKS = 1 << 20
PIECE_OVERHEAD = 111
CONTROL_RATE = 4000


def count_blocks(frames, channels):
    return math.ceil(frames * channels / BLOCK_SAMPLES)


class Audio:
    """`pcm` is 24-bit samples, as a WAV file has them."""

    def __init__(self, pcm, rate=48000, channels=1):
        self.pcm, self.rate, self.channels = pcm, rate, channels
        self.frames = len(pcm) // (3 * channels)
        self.blocks = count_blocks(self.frames, channels)

    def block_pcm(self, block):
        return self.pcm[block * BLOCK_BYTES : (block + 1) * BLOCK_BYTES].ljust(BLOCK_BYTES, b"\0")


class Recording(Audio):
    """Audio that's sung as a take, with the upper `live_bits` of each sample sent live."""

    def __init__(self, pcm, rate=48000, channels=1, live_bits=12):
        super().__init__(pcm, rate, channels)
        self.live_bits = live_bits
        self.blocks_per_second = rate * channels / BLOCK_SAMPLES
        piece_cost = BLOCK_SAMPLES // 8 * live_bits + PIECE_OVERHEAD
        self.reserve = math.ceil(piece_cost * self.blocks_per_second) + CONTROL_RATE

    def is_as_sung(self, block):
        return True

    def piece(self, layer, take, block):
        pcm = self.block_pcm(block)
        bits = slice(self.live_bits) if layer == "upper" else slice(self.live_bits, 24)
        samples = (int.from_bytes(pcm[at : at + 3], "little") for at in range(0, BLOCK_BYTES, 3))
        digits = "".join(f"{sample:024b}"[bits] for sample in samples)
        packed = int(digits, 2).to_bytes(len(digits) // 8, "big")
        return f"{layer} {take} {block} {zlib.crc32(pcm)}\n".encode() + packed
