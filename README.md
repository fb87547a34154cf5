# Random Bit Inspector

Tests a random generator's output for balance, runs and agreement with earlier output. It repeats
the tests at doubling lengths, and reports where trouble first appears and in which bit positions.

    stet build -o tmp/bit-inspector
    tmp/bit-inspector --max-bytes 1G /dev/urandom

Give it raw bytes, as little-endian words, in a file or on standard input. This generator makes
only 31 bits, and bit 0 is the least significant:

```
python3 -c '
import sys
x = 1
for _ in range(2000):
    x = 48271 * x % (2**31 - 1)
    sys.stdout.buffer.write(x.to_bytes(4, "little"))
' > tmp/minstd.bin
tmp/bit-inspector tmp/minstd.bin
```
```
Testing 32-bit words by 106 measures. A good generator fails at most 1 run in 1,000.
The limit and the worst result are in standard deviations (sd).

             length   passed   failed  skipped    tried    limit    worst
              2 KiB     3196       38      264     3234     5.77    22.63

FAILED: trouble first appears at 2 KiB (512 words).

At 2 KiB, 38 tests fail.
Bit positions involved: 31
     bit   failed    worst  the worst test
      31       36    22.63  bit 31 is 1: 0 of 512 (0.000%)
  pooled        2     7.06  agreement at 7 words: 8,529 of 16,160 (52.778%)
Bit positions that are always 0: 31. If that's by design, try --bits 0-30.
Skipped for lack of data: 264 tests, starting with agreement at 512 words.
```

The bits that it does make pass:

```
tmp/bit-inspector --bits 0-30 tmp/minstd.bin
```
```
Testing bits 0-30 of 32-bit words by 104 measures. A good generator fails at most 1 run in 1,000.
The limit and the worst result are in standard deviations (sd).

             length   passed   failed  skipped    tried    limit    worst
              2 KiB     3072        0      256     3072     5.77     4.20
              4 KiB     3104        0      224     6176     6.01     4.42
            8,000 B     3136        0      192     9312     6.12     3.95

PASSED: no trouble in bits 0-30 of 8,000 B (2,000 words).
Skipped for lack of data: 192 tests, starting with agreement at 2,048 words.
```

| Option | What it does |
|-|-|
| `-w`, `--word-bits N` | The size of a word: 8, 16, 32 (the default) or 64 |
| `--bits LIST` | Tests just these bit positions, such as `0-30` or `0-3,8,12-15` |
| `-n`, `--max-bytes SIZE` | Stops after this much input, such as `64M`, where K is 1,024. Less can't pass |
| `-k`, `--keep-going` | Reads on after a failure, to the end of the input or `--max-bytes` |
| `--odds N` | Lets a good generator fail at most 1 run in N (1,000 by default) |
| `--lag WORDS` | Also tests agreement at this distance. It can be repeated |
| `--tallies` | Lists every test as tab-separated values, with distances in bits |

It exits with 0 for a pass, 1 for a failure, 2 for an error, and 3 if there was too little to test.
A run that finds no trouble only passes if it had 288 whole words, which is enough to test
transitions and agreement at up to 32 words. It also needs all that you asked for:
- 256 whole words more than each `--lag`, so that none of its tests is skipped. That includes a
  `--lag` that's also a standard distance. Standard ones of over 32 words may be skipped if you
  didn't name them.
- All of `--max-bytes`, from a file or a pipe, so a generator that crashes early doesn't pass.

Otherwise it exits with 3, and the report says what fell short. A failure is a failure however short
the input was.

Leave out `--max-bytes` to test an input of any length. A good generator that never ends is then
read for ever.

Without `-k`, a run that has failed ends by itself. It stops as soon as a single position fails. If
only pooled tests have, it reads on to look for the positions, but the last length is at most 256
times the first that failed.

## Files that change
If no test of a regular file has failed, and its size or modification time differs between opening
it and finishing with it, the run ends with exit code 2 and no verdict. The message names the file
and says "it changed while it was being read", or "it shrank" if it's now shorter. That includes a
file that only grew, and standard input that's redirected from a file. A failure is still a failure,
unless a later read finds the file cut short. Renaming or removing a file, or renaming another over
it, isn't a change, and the one that was opened is still read.

This can miss:
- A change that keeps the size and the time. That's one within a tick of the disk's clock of the
  change before it, one that puts the time back as `cp -p` can, a write through a memory mapping, or
  one that a network disk hasn't reported yet.
- A file that's half saved, if its writer pauses for the whole time that it's read.
- Any change to standard input that's open for writing too, as Python's temporary files are, or that
  has been partly read already. That's read as a pipe is, so cutting it short looks like its end.
  Name the file instead.

## Several files
Name a file for each seed, and you get a line for each as it's finished, and one verdict:

```
tmp/bit-inspector a.bin b.bin c.bin
```
```
Testing 32-bit words by 106 measures. A good generator fails at most 1 run in 1,000.

a.bin: passed at 8 KiB (2,048 words). Skipped for lack of data: 198 tests.
b.bin: failed at 2 KiB (512 words). Bit positions involved: 0-3, 31
c.bin: too little at 400 B (100 words).

FAILED: trouble in 1 of 3 files.
```

It exits with 1 if any file failed, otherwise with 3 if any had too little, and with 0 only if every
file passed.
- Each is tested in the order given, from its own first byte, and is never compared with another. So
  two seeds that give the same output aren't noticed. A file that's named twice counts twice.
- `--max-bytes` and `--lag` ask their amount of each file.
- `--odds` is for the whole run, so the more files there are, the higher each one's limit is. A file
  that only just fails alone may pass among others. To see the full report on one of 300 files at
  the same limit, run it alone with 300 times the odds, as in `--odds 300000`.
- A failed file shows its first length with trouble, and the positions involved there or at the last
  length tested. Any other file shows all that was tested. Only a passed file's line counts the
  tests that were skipped at its last length, if there were any.
- A name's bytes 0 to 31 and 127 are shown as `\x` and two hex digits, such as `\x0a`, so a name
  can't add a line to the report. Every other byte is as you gave it.
- A failed file doesn't stop the later ones. But so that the run ends, a later pipe or device with
  no failure of its own is cut off at 256 times the run's first length that failed, and its line
  says "too little". With `-k` or `--max-bytes` it isn't, and nor is a regular file.
- A file that can't be read, or that [changes](#files-that-change), ends the run in its turn, with
  exit code 2 and no verdict.
- `--tallies`, and `-` for standard input, are errors with several files.

## The tests
- **Balance** counts the ones.
- **Transitions** counts the bits that differ from the bit before, each of which begins a new run.
- **Agreement** counts the bits that equal an earlier one: at every distance from 2 bits to 2 words,
  at 3 to 32 words, and at each power of two up to 65,536 words.

Each of these measures is tested at every bit position, and once more with the positions pooled. A
test needs 256 trials at each position that it covers. The lengths begin at 512 words and double,
and the last is the whole input. A failed comparison involves both of its bits.

A *suspect* is any other position in a test that only just passed, while another test of the same
measure failed. "Only just" means over 1/√2, or about 71%, of the way to the limit. That's a hint
and not a verdict: beside a stuck bit, chance alone names a suspect in about 1 run in 25.

A test at the nth length gets a chance of a false alarm of at most 1 / (odds × the number of
files × n(n+1) × the tests tried at that length). Hoeffding's inequality turns that into the limit.

These tests look at single bits and pairs of bits. A pass doesn't rule out a fault that takes three
or more to see, as xorshift's does, and it says nothing about use in cryptography.

Nor do they look at every pair. Beyond 2 words, a bit is compared only with its own position, and
only at the distances listed above and each `--lag`. So even an exact copy can pass: if each word's
high half is a copy of the low half from 4 words earlier, 16 MiB of it passes, even with `--lag 4`.
Try another word size too, since that pairs the bits differently. `-w 16` fails this one.

## Choosing bits
`--bits` takes positions and inclusive ranges, in any order, with commas between. A space may follow
a comma, so a report's list can be pasted in quotes. The chosen bits, lowest first, are tested as if
they were packed into words of their own, and what's in the others changes nothing.
- Distances count chosen bits only, also in `--tallies`. With `0-3,8-11` a word is 8 bits, the bit
  before bit 8 is bit 3, and the bit before bit 0 is bit 11 of the word before.
- Positions keep their own numbers. A bit that's left out has no tests.
- Lengths, `--lag` and `--max-bytes` are still in the input's own words and bytes.

If some of the tested positions, but not all, fail balance at the last length without a single 1,
the report suggests a `--bits` that leaves them out. The run still fails.

## Speed
These are for 8 GiB of splitmix64, on four cores of a shared Xeon with AVX-512. With only AVX2 it
takes three or four times as long.

| Words | From a cached file | Through a pipe |
|-|-|-|
| 32 bits | 4.0 s, 7 MB | 4.4 s, 9 MB |
| 64 bits | 5.6 s, 10 MB | 6.0 s, 11 to 15 MB |

`--bits` takes the same time, since whole words are counted either way, and the chosen bits'
tallies are picked from theirs.

A `--lag` holds that much input in memory, or all of the input if that's less. If the lag is up to
4 MiB of a file, each core has a copy. A lag that's at least as long as `--max-bytes`, or as the
regular file being read, can't have a trial and holds nothing.

## What's checked
The proofs cover counting the bits that were read, and reaching a verdict and an exit code from
those counts. Opening the right file, reading it to its end and printing the results are only
tested. That the program never panics isn't proved.

**Proved of the counting,** for every input, word size and distance. The bit-by-bit count is defined
in src/tallies.stet. The input is cut into *tiles* of 4 KiB, which the cores count in batches.
- The vector code counts any batch exactly, for every measure, including the comparisons that reach
  back into earlier batches.
- When part of a file is shared among the cores, each of its tiles is in just one batch. A batch's
  counts are those of what the file holds there, provided that nothing changes the file meanwhile.
- Each tile that's read from a pipe is in just one batch, which is either counted on the spot or
  queued for another core with the bytes that were read.
- The core that reads never takes a short read or a failed one for the end of a pipe.
- At each length, wherever it falls in a tile, every position's trials and hits equal the bit-by-bit
  count, provided that the cores hand back the latest bytes and the sum of their batches.
  That includes a lag that's left out of the counting because it can't have a trial.
- Given those tallies, the chosen bits' tallies equal a bit-by-bit count of them packed together, as
  src/packing.stet defines it. So two inputs of one length that differ only in bits that were left
  out have the same tallies.

**Proved of each input's verdict,** given tallies that equal the bit-by-bit count. Here a bit or a
position is a chosen one.
- The chosen positions are just those in the list that was read, or all of them without `--bits`.
  Each length is judged on their tallies alone.
- The measures are balance, transitions, and agreement at just the distances above and each `--lag`.
- A length has a test for each measure at each position, with that position's number and tally, and
  a pooled one with their sums. It has no others.
- A test is skipped exactly when a position that it covers has fewer than 256 trials. Any other test
  fails exactly when it's over its length's limit. A bit that never changes never passes for
  balance.
- Every length's limit is as strict as the formula above asks, for the number of files and of tests
  tried there. It's no stricter, except that the chance is rounded down to a power of two. Over all
  the lengths of all the files, those chances add up to less than 1 in `--odds`.
- The lengths begin at 512 words and double, and the last is all that was read. Unless it's told
  to keep going, it stops once a single position has failed, or the next length would be over 256
  times the first that failed. Otherwise it only stops at `--max-bytes`, at an error, when it gets
  less input than it asked for, or when it's cut off as [above](#several-files). Telling which
  inputs might never end, and passing on an earlier input's failure, are only tested.
- An input fails exactly when some test failed at some length. Otherwise it passes exactly when:
  - at some length of 288 whole words or more, every position passed for balance,
  - all of `--max-bytes` was read, and 256 whole words more than each `--lag`, and
  - it wasn't cut off.
- In a pass, no test of balance, transitions, agreement at up to 32 words or a `--lag` is skipped at
  the last length. Tests at the longer standard distances may be.
- The lags that fell short are found exactly, each once and shortest first.
- The first trouble is the earliest length with a failed test.
- The positions involved are exactly those that the failed tests of single positions looked at,
  and the suspects are exactly those described above.
- The positions found to be always 0 are exactly those that failed balance without a single 1.

**Proved of the whole run,** with one input or several:
- Each file is tested once for each time that it's named, in order and with the same options, until
  there's an error. No verdict on several files is worded until all have been tested.
- No bit is compared with another file's. The part that's proved is that each file's test asks for
  just that file, starts with nothing counted, and counts only from the input that it was given.
- The run passes exactly when every file passed, and fails exactly when some file failed. The
  verdict on several files is worded as PASSED only if every one passed. That a file's own line or
  report says "passed" only if it did is only tested.
- Escaping a name leaves none of the bytes 0 to 31 or 127, and doesn't change a name that has none.
  The form of the escapes, and that each line uses them, are only tested.
- The positions found for a failed file's line are exactly those involved at its first length with
  trouble or at its last, each once and in order.
- An input with no failed test is checked for changes after its last read, and one with a failed
  test isn't. A file only gets through the check with the size and the time that it's compared with.
  That every regular file is compared, and with what it had when it was opened, is only tested.
- The exit code is 0, 1 or 3 as the run's verdict says. It's 2 if an input couldn't be opened, the
  cores report a failed read, the check for changes fails, or the report couldn't be written.

**Checked at run time.** If one of these fails, the program panics and gives no overall verdict:
- Each batch comes with all the earlier input that its measures need. That this much is enough is
  proved.
- At each length, the bytes that the cores have counted add up to the bytes that were read, so a
  lost or repeated batch is caught, unless another makes up for it.
- Each distance between chosen bits is among those that were counted for the whole words.
- Counting goes forward, and never past the length that was asked for, or that the input was known
  to have from the start.

**Only tested:**
- That the file that's opened is the one that was named, and that its end is found in the right
  place.
- The passing of batches, counts and failed reads between cores, and the joining of a pipe's
  reads in order. These are simulated with the cores in different orders, slow pipes and failing
  disks.
- The whole chain at once, since the proofs above are of its separate links. The tallies are
  compared with a plain count on generated inputs, and the built program's with a recount in Python,
  from files and pipes. That takes every measure on up to 13 MiB, and seven of them on 100 MiB. Both
  include a lag that's too long for a file to be split. Four choices of bits are recounted on 4 MiB.
- That the whole report and the exit code stay the same when the bits that were left out change.
- That fair bits cross the limit no more often than it promises. This rests on Hoeffding's
  inequality, and is compared with the binomial distribution and with runs on a good generator.
- That a pipe's chunks are reused, so a lag's input is held once, on one to four cores.
- That a lag which can't have a trial costs no memory.
- That each of several files' lines says what the file's own report would at its share of the odds,
  unless it was cut off, and is written as soon as it's known. A run of 1,200 files is tried with
  room for 64 to be open.
- That a file which shrinks or changes is said to have, and one that's only busy, renamed or removed
  isn't. Each kind of change is simulated before each file operation, and tried on real files.
- Reading the options and the list of bits, and the printed text, including when the hint appears.
  That something is written for each length of a single input is proved.
