#!/usr/bin/env python3
"""Feeds the built program real generators, good and bad, through files and pipes."""
import contextlib
import random
import struct
import subprocess

from harness import PROGRAM, inspect


def expect_failure(words, *lines):
    code, report = inspect(input=struct.pack(f"<{len(words)}I", *words))
    assert code == 1 and all(line in report for line in lines), report


def iterate(step, state, count):
    return [state := step(state) for _ in range(count)]


# A linear congruential generator's bit n repeats every 2^(n + 1) words.
lcg = iterate(lambda x: (1664525 * x + 1013904223) % 2**32, 1, 4096)
expect_failure(lcg, "first appears at 2 KiB", "Bit positions involved: 0-8\n")

# This one makes only 31 bits.
minstd = iterate(lambda x: 48271 * x % (2**31 - 1), 1, 4096)
expect_failure(minstd, "Bit positions involved: 31\n", "bit 31 is 1: 0 of 512", "--bits 0-30.\n")
code, report = inspect("--bits", "0-30", input=struct.pack("<4096I", *minstd))
assert code == 0 and "PASSED: no trouble in bits 0-30 of 16 KiB" in report, report

# The first one's high bits would do, at this length.
assert inspect("--bits", "16-31", input=struct.pack("<4096I", *lcg))[0] == 0

# This one makes only 15 bits, and they're flawed too. That shows once the top bit is left out.
states = iterate(lambda x: (214013 * x + 2531011) % 2**31, 1, 1 << 17)
rand = struct.pack(f"<{len(states)}H", *(state >> 16 for state in states))
code, report = inspect("-w", "16", "--bits", "0-14", input=rand)
assert code == 1 and "bit 0 equals itself from 65,536 words earlier: 0 of" in report, report

# A shift register that's read after each step hands most of its bits on to the next word.
lfsr = iterate(lambda x: (x >> 1) | ((x & 0xC0000401).bit_count() % 2 << 31), 0x9E3779B9, 4096)
expect_failure(lfsr, "Bit positions involved: 0-31\n", "bit 0 equals bit 1 from 1 word earlier")

# A period of 65,536 words can't show before the second time around.
rng = random.Random(1)
cycle = [rng.getrandbits(32) for _ in range(1 << 16)]
expect_failure(cycle * 3, "first appears at 512 KiB", "itself from 65,536 words earlier")

# A period that's named can't pass for want of the words to test it.
cycle = [rng.getrandbits(32) for _ in range(100_003)] * 2
for words, expected in [(100_125, 3), (100_258, 3), (100_259, 1)]:
    code, report = inspect("--lag", "100003", input=struct.pack(f"<{words}I", *cycle[:words]))
    assert code == expected and ("takes at least 100,259 words" in report) == (code == 3), report

# A generator that crashes early looks finished, so only --max-bytes can tell.
crashed = random.Random(2).randbytes(20_004)
code, report = inspect("--max-bytes", "1G", input=crashed)
assert code == 3 and "The input ended before the 1 GiB of --max-bytes.\n" in report, report
assert inspect(input=crashed)[0] == 0

# Even at odds that are this short, at most 1 good run in 10 may fail.
codes = [inspect("--odds", "10", input=rng.randbytes(1 << 16))[0] for _ in range(100)]
assert set(codes) <= {0, 1} and sum(codes) <= 10, codes

# An endless input is left as soon as it's found out.
code, report = inspect("/dev/zero")
assert code == 1 and "Bit positions involved: 0-31\n" in report, report

# So is one that warms up badly. Its first bits are 1 about 53% of the time, and then it's good.
run = subprocess.Popen([PROGRAM], stdin=subprocess.PIPE, stdout=subprocess.PIPE, bufsize=0)
with contextlib.suppress(BrokenPipeError):
    warm = random.Random(3)
    bits = [warm.random() < 0.53 for _ in range(512 * 32)]
    run.stdin.write(sum(bit << index for index, bit in enumerate(bits)).to_bytes(2048, "little"))
    for _ in range(64):
        run.stdin.write(warm.randbytes(1 << 20))
    run.kill()
    raise AssertionError("it's still reading after 64 MiB")
report = run.stdout.read().decode()
assert run.wait() == 1 and "FAILED: trouble first appears at 2 KiB" in report, report
assert report.endswith("\nAt 512 KiB, no test fails.\n"), report

# A report that can't be written is an error, and not a verdict.
with open("/dev/full", "wb") as full:
    lost = subprocess.run([PROGRAM], input=rng.randbytes(4096), stdout=full, stderr=subprocess.PIPE)
assert lost.returncode == 2 and b"standard output" in lost.stderr, lost

# Over a gibibyte of zeros, the pooled counts go past 2^32.
code, listing = inspect("/dev/zero", "-w", "8", "-k", "-n", "1G", "--tallies")
assert code == 1 and f"{2**30}\tagreement\t8\tpooled\t{2**33 - 8}\t{2**33 - 8}\tfailed\n" in listing
