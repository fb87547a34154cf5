#!/usr/bin/env python3
"""Gives the built program large inputs, and files that give the wrong size."""
import os
import subprocess

from harness import PROGRAM, inspect, run_checks, save

SIZE = 256 << 20


def peak_mib(*options, stdin=None):
    """Reads zeros to their end, and returns the most memory that it took."""
    run = subprocess.Popen([PROGRAM, "-k", *options], stdin=stdin, stdout=subprocess.PIPE)
    report = run.stdout.read()
    _, status, usage = os.wait4(run.pid, 0)
    assert os.waitstatus_to_exitcode(status) == 1 and b"At 256 MiB, " in report, report
    return usage.ru_maxrss >> 10


def a_lag_with_no_trial_costs_no_memory():
    """One that's a word shorter holds the input."""
    os.truncate(save("zeros", b""), SIZE)
    assert peak_mib("zeros", f"--lag={SIZE // 4 - 1}") >= 256
    for_file, for_device = peak_mib("zeros"), peak_mib("/dev/zero", "-n", "256M")
    for lag in (f"--lag={SIZE // 4}", "--lag=4294967296"):
        assert peak_mib("zeros", lag) < for_file + 32
        assert peak_mib("/dev/zero", "-n", "256M", lag) < for_device + 32
        with open("zeros", "rb") as source:
            assert peak_mib(lag, stdin=source) < for_file + 32


def counts_go_past_32_bits():
    """The pooled ones do, over a gibibyte of zeros."""
    code, listing = inspect("/dev/zero", "-w", "8", "-k", "-n", "1G", "--tallies")
    assert code == 1
    assert f"{2**30}\tagreement\t8\tpooled\t{2**33 - 8}\t{2**33 - 8}\tfailed\n" in listing


def a_file_with_the_wrong_size_is_read_as_a_pipe_is():
    """These have more, and less, than the size that they give."""
    for path in filter(os.path.exists, ["/proc/version", "/sys/devices/system/cpu/possible"]):
        with open(path, "rb") as source:
            assert inspect("--tallies", path) == inspect("--tallies", input=source.read()), path


run_checks(
    a_lag_with_no_trial_costs_no_memory,
    counts_go_past_32_bits,
    a_file_with_the_wrong_size_is_read_as_a_pipe_is,
)
