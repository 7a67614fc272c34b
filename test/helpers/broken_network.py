"""Runs the client on a machine whose network goes away for a while. The command line is
`broken_network.py ERROR SECONDS COUNT FIRST CLIENT ARGUMENTS…`."""
import errno
import math
import os
import runpy
import socket
import sys
import time


def wrapper(seconds, first="", count=1, error="ENETUNREACH"):
    """For `harness.client`. The break begins with the `count`th body that starts with `first`, or
    at once if that's 0."""
    return [__file__, error, str(seconds), str(count), first]


def break_network(error, seconds, count, first):
    real_sendto, real_getaddrinfo = socket.socket.sendto, socket.getaddrinfo
    mended = time.monotonic() + seconds if count == 0 else -math.inf

    def sendto(self, datagram, address):
        nonlocal count, mended
        if datagram[17:].startswith(first) and (count := count - 1) == 0:
            mended = time.monotonic() + seconds
        if time.monotonic() < mended:
            raise OSError(error, os.strerror(error))
        return real_sendto(self, datagram, address)

    def getaddrinfo(*arguments, **options):
        if time.monotonic() < mended:
            raise socket.gaierror(socket.EAI_AGAIN, "Temporary failure in name resolution")
        return real_getaddrinfo(*arguments, **options)

    socket.socket.sendto, socket.getaddrinfo = sendto, getaddrinfo


if __name__ == "__main__":
    _, error, seconds, count, first, *sys.argv = sys.argv
    break_network(getattr(errno, error), float(seconds), int(count), first.encode())
    runpy.run_path(sys.argv[0], run_name="__main__")
