"""Writes WAV files as recorders do, even ones that crash. It shares no code with the client."""
import struct

PCM_GUID = bytes.fromhex("0100000000001000800000aa00389b71")


def chunk(name, body):
    return name + struct.pack("<I", len(body)) + body + bytes(len(body) % 2)


def write_wav(
    path, pcm, rate=48000, channels=1, bits=24, width=0, guid=None, size=None, after=b"", silence=0
):
    """`width` is the bytes that a sample takes, if that's more than it needs. With a guid, the
    header is the extensible kind. `size` is what the header says of the audio, if that's wrong.
    The chunks in `after` follow the audio, or else `silence` adds that many bytes, sparsely."""
    frame = channels * (width or bits // 8)
    kind = 0xFFFE if guid else 1
    layout = struct.pack("<HHIIHH", kind, channels, rate, rate * frame, frame, bits)
    if guid:
        layout += struct.pack("<HHI", 22, bits, 0) + guid
    start = b"WAVE" + chunk(b"bext", b"odd") + chunk(b"fmt ", layout)
    start += b"data" + struct.pack("<I", len(pcm) + silence if size is None else size) + pcm
    if after:
        start += bytes(len(pcm) % 2) + after
    with open(path, "wb") as file:
        file.write(b"RIFF" + struct.pack("<I", len(start) + silence) + start)
        file.truncate(file.tell() + silence)
