#!/usr/bin/env python3
"""Gives the built program real files, whose size it can know from the start."""
import os
import subprocess
import tempfile

from harness import PROGRAM

SIZE = 256 << 20


def peak_mib(*options, stdin=None):
    """Reads zeros to their end, and returns the most memory that it took."""
    run = subprocess.Popen([PROGRAM, "-k", *options], stdin=stdin, stdout=subprocess.PIPE)
    report = run.stdout.read()
    _, status, usage = os.wait4(run.pid, 0)
    assert os.waitstatus_to_exitcode(status) == 1 and b"At 256 MiB, " in report, report
    return usage.ru_maxrss >> 10


with tempfile.NamedTemporaryFile() as file:
    file.truncate(SIZE)

    # A lag that can't have a trial costs no memory. One that's a word shorter holds the input.
    assert peak_mib(file.name, f"--lag={SIZE // 4 - 1}") >= 256
    for_file, for_device = peak_mib(file.name), peak_mib("/dev/zero", "-n", "256M")
    for lag in (f"--lag={SIZE // 4}", "--lag=4294967296"):
        assert peak_mib(file.name, lag) < for_file + 32
        assert peak_mib("/dev/zero", "-n", "256M", lag) < for_device + 32
        with open(file.name, "rb") as source:
            assert peak_mib(lag, stdin=source) < for_file + 32

# These files have more, and less, than the size that they give.
for path in filter(os.path.exists, ["/proc/version", "/sys/devices/system/cpu/possible"]):
    with open(path, "rb") as source:
        piped = subprocess.run([PROGRAM, "--tallies"], input=source.read(), stdout=subprocess.PIPE)
    named = subprocess.run([PROGRAM, "--tallies", path], stdout=subprocess.PIPE)
    assert (named.returncode, named.stdout) == (piped.returncode, piped.stdout), named
