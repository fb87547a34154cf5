#!/usr/bin/env python3
"""Recounts and judges again every test that the built program lists.

Only the built program runs real vector instructions, on several cores and full-size chunks.
"""
import math
import multiprocessing
import random
import subprocess
import tempfile
from collections import defaultdict

from harness import PROGRAM

ODDS = 1000


def planes_of(data, width):
    """Returns a (count, number) for each position. The number's bit i is that position in word i."""
    planes = []
    for offset in range(width // 8):
        column = data[offset :: width // 8][::-1]
        for place in range(8):
            digits = bytes(b"01"[(byte >> place) & 1] for byte in range(256))
            planes.append((len(column), int(column.translate(digits), 2)))
    return planes


def tests_for(chosen, lags):
    """Returns the (measure, distance, position) of each test that README.md promises."""
    width = len(chosen)
    words = {*range(2, 33), *(1 << power for power in range(17)), *lags}
    distances = sorted({*range(2 * width), *(lag * width for lag in words)})
    return [
        [{0: "balance", 1: "transitions"}.get(distance, "agreement"), str(distance), str(position)]
        for distance in distances
        for position in ["pooled", *chosen]
    ]


def recount(planes, measure, distance, position):
    count, plane = planes[position]
    if measure == "balance":
        return count, plane.bit_count()

    word, partner = divmod(position - distance, len(planes))
    trials = max(count + word, 0)
    differences = (((plane >> -word) ^ planes[partner][1]) & ((1 << trials) - 1)).bit_count()
    return trials, differences if measure == "transitions" else trials - differences


def check_round(data, width, chosen, number, rows, only):
    # Leaving out the other planes packs the chosen bits together.
    planes = [plane for position, plane in enumerate(planes_of(data, width)) if position in chosen]
    tried = sum(row[-1] != "skipped" for row in rows)
    strictness = (2 * ODDS * number * (number + 1) * tried - 1).bit_length()
    tallies = {}
    for row in rows:
        measure, distance, position, trials, hits, verdict = row
        if only and int(distance) not in only:
            continue
        if distance not in tallies:
            tallies[distance] = [recount(planes, measure, int(distance), p) for p in range(len(planes))]
        own = tallies[distance]
        covered = own if position == "pooled" else [own[chosen.index(int(position))]]
        n, k = map(sum, zip(*covered))
        assert (int(trials), int(hits)) == (n, k), (len(data), width, row, n, k)

        if any(each < 256 for each, _ in covered):
            expected = "skipped"
        else:
            expected = "failed" if abs(2 * k - n) > math.sqrt(1.387 * strictness * n) else "passed"
        assert verdict == expected, (len(data), width, row, expected)


def run(data, *options):
    """Runs the program on a pipe, and checks that the other ways to give it input agree."""
    command = [PROGRAM, "--tallies", "--keep-going", *options]
    piped = subprocess.run(command, input=data, stdout=subprocess.PIPE)
    with tempfile.NamedTemporaryFile() as file:
        file.write(data)
        file.flush()
        named = subprocess.run([*command, file.name], stdout=subprocess.PIPE)
        with open(file.name, "rb") as source:
            redirected = subprocess.run(command, stdin=source, stdout=subprocess.PIPE)

    for other in (named, redirected):
        assert (other.returncode, other.stdout) == (piped.returncode, piped.stdout), options
    return piped


def check(data, width, lags=(), only=(), bits=()):
    """Recounts every measure, or just those whose distances are in `only`. Returns the exit code."""
    chosen = sorted(bits or range(width))
    choice = ["--bits", ",".join(map(str, bits))] if bits else []
    result = run(data, "-w", str(width), *choice, *(f"--lag={lag}" for lag in lags))
    rounds = defaultdict(list)
    for line in result.stdout.decode().splitlines()[1:]:
        length, *row = line.split("\t")
        rounds[int(length)].append(row)

    doubling = [64 * width << n for n in range(30) if 64 * width << n < len(data)]
    assert list(rounds) == doubling + [len(data)], list(rounds)
    work = []
    for number, (length, rows) in enumerate(rounds.items(), 1):
        assert [row[:3] for row in rows] == tests_for(chosen, lags), (length, width)
        work.append((data[:length], width, chosen, number, rows, only))
    with multiprocessing.get_context("fork").Pool(3) as pool:
        pool.starmap(check_round, reversed(work), chunksize=1)
    assert result.returncode == int(b"\tfailed" in result.stdout)
    return result.returncode


rng = random.Random(1)
for width in (8, 16, 32, 64):
    check(rng.randbytes((3 << 20) + 200_003), width)

# This lag reaches back over several chunks.
check(rng.randbytes(5_000_001), 32, [300_001])

# This is long enough for a file's last length to be split into two spans.
check(rng.randbytes((13 << 20) + 4099), 64)

# The first is the longest lag with which a file is still split. With the second it's read in order.
medium_input = rng.randbytes((9 << 20) + 777)
for lag in (4 << 20, (4 << 20) + 1):
    check(medium_input, 8, [lag])

# Here every core has spans to count, and the pipe's chunks are reused many times. The second lag is
# too long for the file to be split, and makes the chunks larger. Python takes minutes to recount
# every measure at this size, so it takes the lag, and a measure from each kind of group.
long_input = rng.randbytes((100 << 20) + 12_345)
for lag in (607, 3_000_001):
    distances = [0, 1, 63, 16 * 32, 31 * 32, 65_536 * 32, lag * 32]
    assert check(long_input, 32, [lag], only=distances) == 0

# These fill the counters as fast as they can be filled.
check(b"\xff" * 600_001, 64)
check(b"\x55" * 600_001, 16)

# A slight bias, so that tests cross the limit at different lengths.
check(bytes(byte | (rng.random() < 0.02) for byte in rng.randbytes(400_000)), 32)

# Chosen bits: one, a word's two ends, some with uneven gaps, and all but one. The input is long
# enough for a file to be split, and ends inside a word.
chosen_input = rng.randbytes((4 << 20) + 200_003)
for width, bits in [(8, [5]), (64, [63, 0]), (16, [8, 9, 11, 0, 1, 2, 15]), (32, range(31))]:
    check(chosen_input, width, [1, 100_003], bits=bits)
