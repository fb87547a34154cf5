# Random Bit Inspector

Tests a random generator's output for balance, runs and agreement with earlier output. It repeats
the tests at doubling lengths, and reports where trouble first appears and in which bit positions.

    stet build -o tmp/bit-inspector
    tmp/bit-inspector --max-bytes 1G /dev/urandom

Give it raw bytes, as little-endian words, in a file or on standard input. This generator makes
only 31 bits, and bit 0 is the least significant:

```
python3 -c '
import sys
x = 1
for _ in range(2000):
    x = 48271 * x % (2**31 - 1)
    sys.stdout.buffer.write(x.to_bytes(4, "little"))
' | tmp/bit-inspector
```
```
Testing 32-bit words by 106 measures. A good generator fails at most 1 run in 1,000.
The limit and the worst result are in standard deviations (sd).

             length   passed   failed  skipped    tried    limit    worst
              2 KiB     3196       38      264     3234     5.77    22.63

FAILED: trouble first appears at 2 KiB (512 words).

At 2 KiB, 38 tests fail.
Bit positions involved: 31
     bit   failed    worst  the worst test
      31       36    22.63  bit 31 is 1: 0 of 512 (0.000%)
  pooled        2     7.06  agreement at 7 words: 8,529 of 16,160 (52.778%)
Skipped for lack of data: 264 tests, starting with agreement at 512 words.
```

| Option | What it does |
|-|-|
| `-w`, `--word-bits N` | The size of a word: 8, 16, 32 (the default) or 64 |
| `-n`, `--max-bytes SIZE` | Stops after this much input, such as `64M`, where K is 1,024 |
| `-k`, `--keep-going` | Reads on after a failure has been traced to a bit position |
| `--odds N` | Lets a good generator fail at most 1 run in N (1,000 by default) |
| `--lag WORDS` | Also tests agreement at this distance. It can be repeated |
| `--tallies` | Lists every test as tab-separated values, with distances in bits |

It exits with 0 for a pass, 1 for a failure, 2 for an error, and 3 if there was too little to test.
A good generator that never ends is read for ever, unless you give `--max-bytes`.

## The tests
- **Balance** counts the ones.
- **Transitions** counts the bits that differ from the bit before, each of which begins a new run.
- **Agreement** counts the bits that equal an earlier one: at every distance from 2 bits to 2 words,
  at 3 to 32 words, and at each power of two up to 65,536 words.

Each of these measures is tested at every bit position, and once more with the positions pooled. A
test needs 256 trials at each position that it covers. The lengths begin at 512 words and double,
and the last is the whole input. A failed comparison involves both of its bits. A *suspect* is a
position that's within the limit on a failed measure, but wouldn't be at twice the length.

A test at the nth length gets a chance of a false alarm of at most 1 / (odds × n(n+1) × the tests
tried at that length). Hoeffding's inequality turns that into the limit.

These tests look at single bits and pairs of bits. A pass doesn't rule out a fault that takes three
or more to see, as xorshift's does, and it says nothing about use in cryptography.

## Speed
These are for 8 GiB of splitmix64, on four cores of a shared Xeon with AVX-512. With only AVX2 it
takes three or four times as long.

| Words | From a cached file | Through a pipe |
|-|-|-|
| 32 bits | 4.0 s, 7 MB | 4.4 s, 9 MB |
| 64 bits | 5.6 s, 10 MB | 6.0 s, 11 to 15 MB |

A `--lag` holds that much input in memory. If that's up to 4 MiB of a file, each core has a copy.

## What's checked
**Proved,** for calls that don't panic, and given the tallies:
- A test is skipped exactly when it has too little data. Any other test fails exactly when it's over
  its length's limit. One that counted all of its trials, or none, never passes.
- Every length's limit is as strict as the formula above asks, for the number of tests tried there.
- The overall verdict is a failure exactly when some test failed at some length, and otherwise it's
  a pass only if some test passed. The first trouble is the earliest length with a failed test.
- The positions involved are exactly those that the failed tests of single positions looked at.

**Only tested:**
- That the tallies equal a bit-by-bit count, including across blocks. They're compared with a plain
  count on generated inputs and block sizes, and the built program's with a recount in Python, from
  files and from pipes.
- That fair bits cross the limit no more often than it promises. This rests on Hoeffding's
  inequality, and is compared with the binomial distribution and with runs on a good generator.
- The choice of lengths, when to stop, the suspects, the options, the printed text and exit codes.

**Checked at run time:** that each block comes with all the earlier input that its measures need.
