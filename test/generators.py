#!/usr/bin/env python3
"""Feeds the built program real generators, good and bad."""
import contextlib
import random
import struct
import subprocess

from harness import PROGRAM, inspect, run_checks

rng = random.Random(1)


def packed(words):
    return struct.pack(f"<{len(words)}I", *words)


def expect_failure(words, *lines):
    code, report = inspect(input=packed(words))
    assert code == 1 and all(line in report for line in lines), report


def iterate(step, state, count):
    return [state := step(state) for _ in range(count)]


def congruential_low_bits_fail():
    """Its bit n repeats every 2^(n + 1) words, so the high bits would do, at this length."""
    words = iterate(lambda x: (1664525 * x + 1013904223) % 2**32, 1, 4096)
    expect_failure(words, "first appears at 2 KiB", "Bit positions involved: 0-8\n")
    assert inspect("--bits", "16-31", input=packed(words))[0] == 0


def minstd_passes_without_its_top_bit():
    """It makes only 31 bits."""
    words = iterate(lambda x: 48271 * x % (2**31 - 1), 1, 4096)
    expect_failure(words, "Bit positions involved: 31\n", "bit 31 is 1: 0 of 512", "--bits 0-30.\n")
    code, report = inspect("--bits", "0-30", input=packed(words))
    assert code == 0 and "PASSED: no trouble in bits 0-30 of 16 KiB" in report, report


def rand_fails_even_without_its_top_bit():
    """It makes only 15 bits, and they're flawed too."""
    states = iterate(lambda x: (214013 * x + 2531011) % 2**31, 1, 1 << 17)
    rand = struct.pack(f"<{len(states)}H", *(state >> 16 for state in states))
    code, report = inspect("-w", "16", "--bits", "0-14", input=rand)
    assert code == 1 and "bit 0 equals itself from 65,536 words earlier: 0 of" in report, report


def shift_register_fails():
    """It's read after each step, so it hands most of its bits on to the next word."""
    lfsr = iterate(lambda x: (x >> 1) | ((x & 0xC0000401).bit_count() % 2 << 31), 0x9E3779B9, 4096)
    expect_failure(lfsr, "Bit positions involved: 0-31\n", "bit 0 equals bit 1 from 1 word earlier")


def period_shows_the_second_time_around():
    cycle = [rng.getrandbits(32) for _ in range(1 << 16)]
    expect_failure(cycle * 3, "first appears at 512 KiB", "itself from 65,536 words earlier")


def named_period_cannot_pass_for_want_of_words():
    cycle = [rng.getrandbits(32) for _ in range(100_003)] * 2
    for count, expected in [(100_125, 3), (100_258, 3), (100_259, 1)]:
        code, report = inspect("--lag", "100003", input=packed(cycle[:count]))
        assert code == expected, report
        assert ("takes at least 100,259 words" in report) == (code == 3), report


def only_max_bytes_notices_a_crash():
    """A generator that crashes early looks finished."""
    crashed = random.Random(2).randbytes(20_004)
    code, report = inspect("--max-bytes", "1G", input=crashed)
    assert code == 3 and "The input ended before the 1 GiB of --max-bytes.\n" in report, report
    assert inspect(input=crashed)[0] == 0


def good_runs_fail_within_the_odds():
    """Even at odds that are this short, at most 1 good run in 10 may fail."""
    codes = [inspect("--odds", "10", input=rng.randbytes(1 << 16))[0] for _ in range(100)]
    assert set(codes) <= {0, 1} and sum(codes) <= 10, codes


def endless_input_is_left_once_it_fails():
    code, report = inspect("/dev/zero")
    assert code == 1 and "Bit positions involved: 0-31\n" in report, report


def endless_input_is_left_after_a_poor_warm_up():
    """Its first bits are 1 about 53% of the time, and then it's good."""
    warm = random.Random(3)
    bits = [warm.random() < 0.53 for _ in range(512 * 32)]
    start = sum(bit << index for index, bit in enumerate(bits)).to_bytes(2048, "little")
    run = subprocess.Popen([PROGRAM], stdin=subprocess.PIPE, stdout=subprocess.PIPE, bufsize=0)
    with contextlib.suppress(BrokenPipeError):
        run.stdin.write(start)
        for _ in range(64):
            run.stdin.write(warm.randbytes(1 << 20))
        run.kill()
        raise AssertionError("it's still reading after 64 MiB")
    report = run.stdout.read().decode()
    assert run.wait() == 1 and "FAILED: trouble first appears at 2 KiB" in report, report
    assert report.endswith("\nAt 512 KiB, no test fails.\n"), report


run_checks(
    congruential_low_bits_fail,
    minstd_passes_without_its_top_bit,
    rand_fails_even_without_its_top_bit,
    shift_register_fails,
    period_shows_the_second_time_around,
    named_period_cannot_pass_for_want_of_words,
    only_max_bytes_notices_a_crash,
    good_runs_fail_within_the_odds,
    endless_input_is_left_once_it_fails,
    endless_input_is_left_after_a_poor_warm_up,
)
