# Reviews

## 2027-01-07, at eb7bbff
**No bug found.**

### What was tried
- About 10,000 random runs against a model in Python that shares no code with the project. They mixed
  word sizes, `--bits`, `--lag`, `--max-bytes`, `--odds` and `-k`, on one to four cores, with files
  and pipes of up to 12 MiB, many within a few bytes of an edge. Every tally, verdict, exit code and
  line for one of several files agreed.
- Odd names, links, folders, missing files, devices, named pipes, the same file twice, and the
  program's own output as its input. Standard input that's closed, partly read, non-blocking or a
  socket. Output that's full or closed.
- A file or its folder replaced before its turn. A file replaced, removed, grown, cut short or
  overwritten while it's read. A writer or a reader that stalls for two minutes.
- 40 GiB of zeros (11 s), 300 files of 1 MiB (1.5 s), 60,000 small files (42 s), 20,000 lags (9 s),
  and a lag of 1 GiB through a pipe.

### For the owner to decide
Each of these follows README.md or NOTES.md, but could hurt a user. The worst is first.
1. **Several files can pass with most of their tests skipped, and nothing says so.** Save 256 words
   of `x = (1664525 * x + 1013904223) % 2**32` from each of the seeds 1, 2 and 3. Bit 0 just
   alternates, yet the run says "PASSED: no trouble in 3 files." Alone, the first passes too, but its
   report adds that 2,969 tests (of 3,498) were skipped. With one more word, it fails. Should a pass
   need transitions and agreement at 1 word, or a file's line count the skipped tests?
2. **A generator that ignores its seed passes.** Two copies of one good file give "PASSED: no trouble
   in 2 files." The ticket forbids comparing files, so this would take a new rule.
3. **A file that fails alone can pass among others.** Take 512 random words with bit 0 set in 330 of
   them. Alone that fails, at 6.54 sd against a limit of 5.77. With 299 good files it's "passed", and
   so is the run, where the old loop would have shown a failure. This is the open question in
   NOTES.md. The choice made there is what keeps the first line's promise true.
4. **A file that's saved again while it's read gets a verdict on a mixture, with no warning.** A 1 MiB
   file whose second half was zeros was rewritten, after its first length, with one whose first 2 KiB
   were zeros. Each version fails, but the run exited with 0. And if standard input is a file that's
   open for writing too, as Python's temporary files are, cutting it short is taken for its end, so
   it can pass.
5. **A generator that has already failed can be read for ever.** Pipe in 512 words whose bits are 1
   about 53% of the time, and then good output without end, as from a poor warm-up. Only a pooled
   test fails, so without `--max-bytes` the verdict never comes. The one sign is a 1 in the first row.
6. **A name with line breaks can look like a verdict.** A failing file whose name has the line
   "PASSED: no trouble in 2 files." puts that line in the report. The last line and the exit code are
   still right.

## 2027-01-07, at bbf9094
**No bug found.** This review looked where the one above didn't.

### What was tried
- The whole printed report for one input, against a new model in Python: the rows, limits, worst
  tests, suspects, hint and shortfalls. On 20,000 inputs, most with planted faults, every character
  and exit code agreed. So they did on 120 inputs of 20 to 360 MiB, each from a file and a pipe, with
  one to three chosen bits and lags up to the input's length. The runs mixed a plain build, a release
  and `--no-avx512`, with STET_CORES from 1 to 64.
- The promised rates. At `--odds 2`, 92 of 4,000 good inputs failed. Beside a stuck bit, 3% to 5% of
  runs named a suspect, by word size, and none of 12,000 called another bit involved.
- About 100 odd command lines: forms of sizes and numbers, joined and repeated options, and files
  whose names look like options.
- Being stopped and continued while reading, being killed, a raw terminal that hangs up, a slow
  generator, non-blocking output, a file in /sys, and low limits on memory, stack, open files and the
  size of the output.
- 1,100 GiB of zeros as 64-bit words (6 minutes, 13 MB), and a 64 MiB file named 400 times with a lag
  of 20 MB (9 s, 55 MB).

### For the owner to decide
None of these breaks a rule in README.md or NOTES.md, but each could hurt a user. The worst is first.
1. **A bit that's an exact copy of another can pass.** Take 16 MiB of random words, and make each
   one's high half a copy of the low half from 4 words earlier. That passes, also with `--lag 4` or
   `-w 64`, though `-w 16` fails it at once. Bit 9 as a copy of bit 5 from just 2 words earlier
   passes too. Beyond a distance of 2 words, a bit is only compared with its own position. README.md
   lists the distances, but warns only of faults that take three or more bits to see. Should it warn
   of these, or should `--lag` compare other positions too?
2. **A short period can pass, or be blamed on a few bits.** Take 100,003 random words, from Python's
   `random.Random(1).randbytes(400012)`. Twice over, they pass. Three times over, they fail with "Bit
   positions involved: 30", though every bit repeats, and then `--bits 0-29,31` passes. `--lag 100003`
   shows the real fault, but only to someone who already knows the period.
3. **A generator that gets stuck near the end can pass.** 1 GiB of good output whose last 48 KiB are
   zeros passes, and so does 1 MiB whose last 256 words are. Every length is counted from the first
   byte, so the good part drowns out the rest. With 64 KiB and 512 words of zeros, they fail.
4. **Running out of memory exits with 102, which README.md and NOTES.md don't list.** Under
   `ulimit -v 500000`, `--lag 1000000000 /dev/urandom` reads until it has no room, and then prints a
   stack trace and no verdict. Nothing says at the start that this lag will take 4 GB.
5. **`--max-bytes` uses up all of a redirected file.** Run `bit-inspector -n 1M` twice on one standard
   input, of 1 MiB of good output and then 1 MiB of zeros. From a pipe, the second run fails the
   zeros. From a file, it says "0 B is too little to test" and exits with 3.
