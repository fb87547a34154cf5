# Random Bit Inspector

This command checks a homemade random generator before you trust it in a simulation. It looks for
bits that are biased, change too often or too seldom, or agree with earlier output. It repeats its
tests at doubling lengths, and tells you where trouble first appears and in which bit positions.

## Testing a generator
Build it, and give it raw little-endian words in a file or on standard input. This example's
generator makes only 31 of its 32 bits. Bit 0 is the least significant.

```sh
stet build -o tmp/bit-inspector
python3 -c '
import sys
x = 1
for _ in range(2000):
    x = 48271 * x % (2**31 - 1)
    sys.stdout.buffer.write(x.to_bytes(4, "little"))
' > tmp/minstd.bin
tmp/bit-inspector tmp/minstd.bin
```
```
Testing 32-bit words by 106 measures. A good generator fails at most 1 run in 1,000.
The limit and the worst result are in standard deviations (sd).

             length   passed   failed  skipped    tried    limit    worst
              2 KiB     3196       38      264     3234     5.77    22.63

FAILED: trouble first appears at 2 KiB (512 words).

At 2 KiB, 38 tests fail.
Bit positions involved: 31
     bit   failed    worst  the worst test
      31       36    22.63  bit 31 is 1: 0 of 512 (0.000%)
  pooled        2     7.06  agreement at 7 words: 8,529 of 16,160 (52.778%)
Bit positions that are always 0: 31. If that's by design, try --bits 0-30.
Skipped for lack of data: 264 tests, starting with agreement at 512 words.
```

Take that hint, and the other bits pass. For a generator that never ends, say how much to test,
since a good one is otherwise read for ever.

```sh
tmp/bit-inspector --bits 0-30 tmp/minstd.bin
tmp/bit-inspector --max-bytes 1G /dev/urandom
```

The exit code is 0 for a pass, 1 for a failure, 2 for an error, and 3 if there was too little to
test. A pass takes at least 288 whole words, 256 more than each `--lag`, and all of `--max-bytes`,
so a generator that crashes early doesn't pass. A failure counts however short the input was.

Reading stops as soon as a single position fails. If only the pooled tests of all the positions have
failed, it reads on to find which are to blame, up to 256 times the first length that failed.

| Option | What it does |
|-|-|
| `-w`, `--word-bits N` | Sets the size of a word: 8, 16, 32 (the default) or 64 |
| `--bits LIST` | Tests just these bit positions, such as `0-30` or `0-3,8,12-15` |
| `-n`, `--max-bytes SIZE` | Tests this much input, such as `64M`, where K is 1,024 |
| `-k`, `--keep-going` | Reads on after a failure, to the end of the input or `--max-bytes` |
| `--odds N` | Lets a good generator fail at most 1 run in N (1,000 by default) |
| `--lag WORDS` | Also tests agreement at this distance. It can be repeated |
| `--tallies` | Lists every test as tab-separated values, with distances in bits |

## Testing several seeds
Name a file for each seed, and you get a line for each and one verdict.

```sh
python3 -c '
import random
open("tmp/a.bin", "wb").write(random.Random(1).randbytes(8192))
open("tmp/b.bin", "wb").write(random.Random(2).randbytes(400))
'
tmp/bit-inspector tmp/a.bin tmp/minstd.bin tmp/b.bin
```
```
Testing 32-bit words by 106 measures. A good generator fails at most 1 run in 1,000.

tmp/a.bin: passed at 8 KiB (2,048 words). Skipped for lack of data: 198 tests.
tmp/minstd.bin: failed at 2 KiB (512 words). Bit positions involved: 31
tmp/b.bin: too little at 400 B (100 words).

FAILED: trouble in 1 of 3 files.
```

Each file is tested by itself with the same options. The run fails if any file fails, and passes
only if they all pass. So that a failed run ends, a later pipe or device is cut off at 256 times the
run's first length that failed, unless you give `-k` or `--max-bytes`. Its line says "too little".

## What is proved, and what is only tested
The proofs cover counting the bits that were read, and getting from those counts to a verdict and an
exit code. Each link of that chain is proved by itself, and the whole chain is only tested. It isn't
proved that the program never panics.

**These are proved,** for every input:
- Every tally equals a bit-by-bit count of the chosen bits, wherever the blocks end. This assumes
  that the file doesn't change, and that the cores hand back just what they read and counted.
- Each length has all the tests described below, and no others. A test with too little data is
  skipped, and any other fails exactly when it's over the limit. A stuck bit never passes.
- The limits allow for every test, length and file, so their bounds on a false alarm add up to less
  than 1 in `--odds`. They're no stricter than the formula below asks, apart from rounding.
- An input fails exactly when one of its tests did. Otherwise it passes exactly when it had all that
  a pass takes and wasn't cut off. A pass skips no test at its last length that looks back 32 words
  or less, and none of a `--lag`.
- The first length that failed, the positions involved, the suspects, the bits that are always 0 and
  the lags that fell short are all found exactly.
- The lengths double, and reading stops just as described above, or when the input runs out or
  there's an error. Telling which inputs may never end, and passing an earlier file's failure on to
  them, are only tested.
- Each file is tested in its turn, from counts of its own. The exit code, and the word PASSED for
  several files, only report a pass if every file passed. Once opening, reading, checking or writing
  has reported an error, the exit code is 2.
- An input that hasn't failed is checked for changes after its last read. That the check compares a
  file with what it was when it was opened is only tested.
- An escaped file name has no ASCII control characters. That each line uses it is only tested.

**These are checked on every run,** which panics and gives no overall verdict if one fails. Each
batch of input has the earlier bytes that it needs, the cores count as many bytes as were read, no
distance is missing from the counts, and reading goes forward and stops at its goal.

**These are only tested:**
- Reading the options, opening the right file, finding its end and printing the results are tested
  on a simulated machine and with the built program.
- Passing work between cores is simulated with different orders, slow pipes and failing disks.
- The built program's tallies are recounted in Python, all of them on up to 13 MiB and some on
  100 MiB. Its memory is measured too.
- The chance of a false alarm rests on Hoeffding's inequality, which is compared with the binomial
  distribution and with runs on a good generator.

The tests of the whole command are in src/command/, by subject, and the scripts are in test/. Run
everything with `stet prove --thorough` and `stet test --thorough --scripts`.

## Warnings
A pass doesn't mean that a generator is good, and says nothing about use in cryptography.
- The tests look at single bits and pairs, so they can miss a fault that takes three or more bits to
  see, as xorshift's does.
- Beyond 2 words, a bit is only compared with its own position, so even an exact copy can pass. If
  each word's high half copies the low half from 4 words earlier, 16 MiB passes, even with
  `--lag 4`. Try another word size too: `-w 16` fails this one.
- A period that isn't a tested distance can pass, or be blamed on a few bits. 100,003 random words
  pass twice over, and three times over they can fail on one bit. `--lag 100003` shows the real
  fault.
- Every length counts from the first byte, so a generator that sticks near the end can pass, as
  1 MiB that ends in 256 zero words does.
- Files are never compared with each other, so two seeds that give the same output aren't noticed.
- The files share `--odds`, so one that only just fails alone may pass among others. To see the full
  report on one of 300 files at the same limit, run it alone with `--odds 300000`.

Take care with how the input is read, too.
- A `--lag` holds that much input in memory. Running out of memory, as a long one can, exits with
  102 and no verdict.
- `--max-bytes` uses up all of a file that's redirected to standard input, but only its share of a
  pipe.
- If a file's size or time changes while it's read, that's an error unless a test has failed. This
  misses a change that keeps both, as can happen within a tick of the disk's clock, with `cp -p`,
  through a memory mapping or on a network disk. It also misses a half-saved file whose writer
  pauses throughout.
- Standard input is read as a pipe if it's partly read already, or open for writing too, as Python's
  temporary files are. Cutting it short then looks like its end, so name the file instead.

## How it tests
There are three kinds of measure. **Balance** counts the ones. **Transitions** counts the bits that
differ from the bit before. **Agreement** counts the bits that equal an earlier one, at every
distance from 2 bits to 2 words, at 3 to 32 words, and at each power of two up to 65,536 words.

Each measure is tested at every bit position, and once more with the positions pooled. A test needs
256 trials at each position that it covers, and is otherwise skipped. The lengths begin at 512 words
and double, and the last is all that was read. At the nth length, a test's chance of a false alarm
is at most 1 / (odds × files × n(n+1) × the tests tried there).

A failed comparison involves both of its bits. Another position is a *suspect* if one of its tests
got over 1/√2 of the way to the limit, while another test of that measure failed. That's only a
hint: beside a stuck bit, chance alone names a suspect in about 1 run in 25.

With `--bits`, the chosen bits are tested as if they were packed into words of their own, so
distances count chosen bits only. Positions keep their numbers, and lengths, `--lag` and
`--max-bytes` are still in the input's own words and bytes.

On four cores with AVX-512, 8 GiB takes about 4 s as 32-bit words and 6 s as 64-bit words, in 15 MB
of memory or less. With only AVX2 it takes three or four times as long.

NOTES.md has the finer rules.
