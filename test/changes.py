#!/usr/bin/env python3
"""Changes real files while the built program reads them."""
import functools
import itertools
import os
import random
import socket
import subprocess

from harness import PROGRAM, inspect, run_checks, save

rng = random.Random(1)

# The two ways to give it the file, and what a message calls each.
INPUTS = [("in.bin", "in.bin"), ("-", "standard input")]


def overwrite(data, mode="r+b"):
    with open("in.bin", mode) as file:
        file.write(data)


def inspect_during(change, data, *arguments):
    """Calls `change` once 512 KiB has been tested. Returns the exit code and the message."""
    save("in.bin", data)
    os.utime("in.bin", (1e9, 1e9))  # So any write changes the time, however coarse the clock is.

    # One length's tallies are about 130 KB, far more than the socket holds, so the program waits
    # there. A pipe wouldn't do, since the program enlarges it to 256 KiB.
    ours, theirs = socket.socketpair()
    theirs.setsockopt(socket.SOL_SOCKET, socket.SO_SNDBUF, 4096)
    with open("in.bin", "rb") as source, theirs:
        command = [PROGRAM, "--tallies", *arguments]
        run = subprocess.Popen(command, stdin=source, stdout=theirs, stderr=subprocess.PIPE)
    with ours, ours.makefile("rb") as rows:
        next(row for row in rows if row.startswith(b"524288\t"))
        change()
        rows.read()
    error = run.communicate(timeout=60)[1]
    return run.returncode, error.decode()


def complaint(name, verb="changed"):
    return 2, f'bit-inspector: "{name}": it {verb} while it was being read\n'


def two_bad_versions_make_no_pass():
    good = rng.randbytes(64 << 20)
    first, second = good[: 32 << 20] + bytes(32 << 20), bytes(2048) + good[2048:]
    for version in (first, second):
        assert inspect(save("in.bin", version))[0] == 1
    result = inspect_during(lambda: overwrite(second), first, "in.bin")
    assert result == complaint("in.bin"), result


def each_change_is_noticed():
    """The smaller file is read in order, and the larger is split among the cores."""
    for size, (argument, name) in itertools.product((2 << 20, 8 << 20), INPUTS):
        good = rng.randbytes(size)
        for change, expected in [
            (lambda: overwrite(b"x"), complaint(name)),
            (lambda: overwrite(b"x", "ab"), complaint(name)),
            (lambda: overwrite(good, "wb"), complaint(name)),
            (lambda: os.truncate("in.bin", size - 1), complaint(name, "shrank")),
            (lambda: os.rename("in.bin", "moved.bin"), (0, "")),
            (lambda: os.remove("in.bin"), (0, "")),
        ]:
            # The last byte is never read, so only the last check can tell that the file shrank.
            result = inspect_during(change, good, argument, "-n", str(size - 1))
            assert result == expected, (size, name, result, expected)

        assert inspect_during(lambda: overwrite(b"x", "ab"), bytes(size), argument, "-k") == (1, "")


def a_short_read_is_an_error_even_after_a_failure():
    """Zeros fail at once. The smaller file is read in order, and the larger is split."""
    for size, (argument, name) in itertools.product((1 << 20, 16 << 20), INPUTS):
        halve = functools.partial(os.truncate, "in.bin", size // 2)
        result = inspect_during(halve, bytes(size), argument, "-k")
        assert result == complaint(name, "shrank"), (size, name, result)


run_checks(
    two_bad_versions_make_no_pass,
    each_change_is_noticed,
    a_short_read_is_an_error_even_after_a_failure,
)
