"""Takes of any length, without the time that packing each of their blocks would take."""
import os

from live_take.audio import Recording


class RepeatedBlock:
    """Every block of every take has the samples of `recording`, which is one block of noise."""

    def __init__(self, **layout):
        self.recording = Recording(os.urandom(1152), **layout)
        self.after_numbers = {
            layer: self.recording.piece(layer, 1, 0).split(b" ", 3)[3]
            for layer in ["upper", "lower"]
        }

    def piece(self, layer, take, block):
        return f"{layer} {take} {block} ".encode() + self.after_numbers[layer]
