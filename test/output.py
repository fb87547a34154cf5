#!/usr/bin/env python3
"""Gives the built program an output that can't be written."""
import random
import subprocess

from harness import PROGRAM, run_checks


def a_lost_report_is_an_error_and_not_a_verdict():
    good = random.Random(1).randbytes(4096)
    with open("/dev/full", "wb") as full:
        lost = subprocess.run([PROGRAM], input=good, stdout=full, stderr=subprocess.PIPE)
    assert lost.returncode == 2 and b"standard output" in lost.stderr, lost


run_checks(a_lost_report_is_an_error_and_not_a_verdict)
