#!/usr/bin/env python3
"""Recounts and judges again every test that the built program lists.

Only the built program runs real vector instructions, on several cores and full-size chunks.
"""
import math
import os
import random
import subprocess
import tempfile
from collections import defaultdict

PROGRAM = os.environ["PROGRAM"]
ODDS = 1000


def planes_of(data, width):
    """Returns a (count, number) for each position. The number's bit i is that position in word i."""
    bits = format(int.from_bytes(data, "little"), f"0{8 * len(data)}b")[::-1]
    columns = [bits[position::width] for position in range(width)]
    return [(len(column), int(column[::-1], 2)) for column in columns]


def recount(planes, measure, distance, position):
    count, plane = planes[position]
    if measure == "balance":
        return count, plane.bit_count()

    word, partner = divmod(position - distance, len(planes))
    trials = max(count + word, 0)
    differences = (((plane >> -word) ^ planes[partner][1]) & ((1 << trials) - 1)).bit_count()
    return trials, differences if measure == "transitions" else trials - differences


def check_round(data, width, number, rows):
    planes = planes_of(data, width)
    tried = sum(row[-1] != "skipped" for row in rows)
    strictness = (2 * ODDS * number * (number + 1) * tried - 1).bit_length()
    tallies = {}
    for row in rows:
        measure, distance, position, trials, hits, verdict = row
        if distance not in tallies:
            tallies[distance] = [recount(planes, measure, int(distance), p) for p in range(width)]
        covered = tallies[distance] if position == "pooled" else [tallies[distance][int(position)]]
        n, k = map(sum, zip(*covered))
        assert (int(trials), int(hits)) == (n, k), (len(data), width, row, n, k)

        if any(each < 256 for each, _ in covered):
            expected = "skipped"
        else:
            expected = "failed" if abs(2 * k - n) > math.sqrt(1.387 * strictness * n) else "passed"
        assert verdict == expected, (len(data), width, row, expected)


def run(data, *options):
    """Runs the program on a pipe, and checks that the other ways to give it input agree."""
    command = [PROGRAM, "--tallies", "--keep-going", *options]
    piped = subprocess.run(command, input=data, stdout=subprocess.PIPE)
    with tempfile.NamedTemporaryFile() as file:
        file.write(data)
        file.flush()
        named = subprocess.run([*command, file.name], stdout=subprocess.PIPE)
        with open(file.name, "rb") as source:
            redirected = subprocess.run(command, stdin=source, stdout=subprocess.PIPE)

    for other in (named, redirected):
        assert (other.returncode, other.stdout) == (piped.returncode, piped.stdout), options
    return piped


def check(data, width, *options):
    result = run(data, "-w", str(width), *options)
    rounds = defaultdict(list)
    for line in result.stdout.decode().splitlines()[1:]:
        length, *row = line.split("\t")
        rounds[int(length)].append(row)

    doubling = [64 * width << n for n in range(30) if 64 * width << n < len(data)]
    assert list(rounds) == doubling + [len(data)], list(rounds)
    for number, (length, rows) in enumerate(rounds.items(), 1):
        check_round(data[:length], width, number, rows)
    assert result.returncode == int(b"\tfailed" in result.stdout)


rng = random.Random(1)
for width in (8, 16, 32, 64):
    check(rng.randbytes((3 << 20) + 200_003), width)

# This lag reaches back over several chunks.
check(rng.randbytes(5_000_001), 32, "--lag", "300001")

# This is long enough for a file's last length to be split into two spans.
check(rng.randbytes((13 << 20) + 4099), 64)

# Here every core has spans to count, and the pipe's chunks are reused many times. The second lag is
# too long for the file to be split.
long_input = rng.randbytes((100 << 20) + 12_345)
for lag in ("607", "3000001"):
    assert run(long_input, "--lag", lag).returncode == 0

# These fill the counters as fast as they can be filled.
check(b"\xff" * 600_001, 64)
check(b"\x55" * 600_001, 16)

# A slight bias, so that tests cross the limit at different lengths.
check(bytes(byte | (rng.random() < 0.02) for byte in rng.randbytes(400_000)), 32)
