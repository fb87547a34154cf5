# Reviews

## 2027-01-07, at eb7bbff
**No bug found.**

### What was tried
- About 10,000 random runs against a model in Python that shares no code with the project. They mixed
  word sizes, `--bits`, `--lag`, `--max-bytes`, `--odds` and `-k`, on one to four cores, with files
  and pipes of up to 12 MiB, many within a few bytes of an edge. Every tally, verdict, exit code and
  line for one of several files agreed.
- Odd names, links, folders, missing files, devices, named pipes, the same file twice, and the
  program's own output as its input. Standard input that's closed, partly read, non-blocking or a
  socket. Output that's full or closed.
- A file or its folder replaced before its turn. A file replaced, removed, grown, cut short or
  overwritten while it's read. A writer or a reader that stalls for two minutes.
- 40 GiB of zeros (11 s), 300 files of 1 MiB (1.5 s), 60,000 small files (42 s), 20,000 lags (9 s),
  and a lag of 1 GiB through a pipe.

### For the owner to decide
Each of these follows README.md or NOTES.md, but could hurt a user. The worst is first.
1. **Several files can pass with most of their tests skipped, and nothing says so.** Save 256 words
   of `x = (1664525 * x + 1013904223) % 2**32` from each of the seeds 1, 2 and 3. Bit 0 just
   alternates, yet the run says "PASSED: no trouble in 3 files." Alone, the first passes too, but its
   report adds that 2,969 tests (of 3,498) were skipped. With one more word, it fails. Should a pass
   need transitions and agreement at 1 word, or a file's line count the skipped tests?
2. **A generator that ignores its seed passes.** Two copies of one good file give "PASSED: no trouble
   in 2 files." The ticket forbids comparing files, so this would take a new rule.
3. **A file that fails alone can pass among others.** Take 512 random words with bit 0 set in 330 of
   them. Alone that fails, at 6.54 sd against a limit of 5.77. With 299 good files it's "passed", and
   so is the run, where the old loop would have shown a failure. This is the open question in
   NOTES.md. The choice made there is what keeps the first line's promise true.
4. **A file that's saved again while it's read gets a verdict on a mixture, with no warning.** A 1 MiB
   file whose second half was zeros was rewritten, after its first length, with one whose first 2 KiB
   were zeros. Each version fails, but the run exited with 0. And if standard input is a file that's
   open for writing too, as Python's temporary files are, cutting it short is taken for its end, so
   it can pass.
5. **A generator that has already failed can be read for ever.** Pipe in 512 words whose bits are 1
   about 53% of the time, and then good output without end, as from a poor warm-up. Only a pooled
   test fails, so without `--max-bytes` the verdict never comes. The one sign is a 1 in the first row.
6. **A name with line breaks can look like a verdict.** A failing file whose name has the line
   "PASSED: no trouble in 2 files." puts that line in the report. The last line and the exit code are
   still right.
