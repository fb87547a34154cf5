#!/usr/bin/env python3
"""Changes real files while the built program reads them."""
import os
import random
import subprocess
import tempfile

PROGRAM = os.path.abspath(os.environ["PROGRAM"])
rng = random.Random(1)


def overwrite(data, mode="r+b"):
    with open("in.bin", mode) as file:
        file.write(data)


def inspect_during(change, data, argument="in.bin"):
    """Calls `change` once 512 KiB has been tested. Returns the exit code and the message."""
    overwrite(data, "wb")
    os.utime("in.bin", (1e9, 1e9))  # So any write changes the time, however coarse the clock is.

    # Each length's tallies are more than a pipe holds, so the program waits there.
    with open("in.bin", "rb") as source:
        command = [PROGRAM, "--tallies", argument]
        run = subprocess.Popen(command, stdin=source, stdout=subprocess.PIPE, stderr=subprocess.PIPE)
        next(row for row in run.stdout if row.startswith(b"524288\t"))
        change()
        error = run.communicate(timeout=60)[1]
    return run.returncode, error.decode()


def changed(name):
    return 2, f'bit-inspector: "{name}": it changed while it was being read\n'


def two_bad_versions_make_no_pass():
    good = rng.randbytes(64 << 20)
    first, second = good[: 32 << 20] + bytes(32 << 20), bytes(2048) + good[2048:]
    for version in (first, second):
        overwrite(version, "wb")
        assert subprocess.run([PROGRAM, "in.bin"], stdout=subprocess.PIPE).returncode == 1
    result = inspect_during(lambda: overwrite(second), first)
    assert result == changed("in.bin"), result


with tempfile.TemporaryDirectory() as folder:
    os.chdir(folder)
    two_bad_versions_make_no_pass()
