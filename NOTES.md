# Notes

## Rules that must always hold
1. Every tally is what I'd get by packing the chosen bits together and counting one bit at a time,
   wherever the blocks happen to end. What's in the bits that I left out never changes anything that
   I'm told, or the exit code. Without `--bits`, every bit is chosen.
2. A test that has too little data is marked as skipped, and never as passed.
3. I'm told that my generator passed only if every file passed. A file only passes if it had 288
   whole words and all of the size that I gave, and its last length skipped no test of balance,
   transitions, agreement at up to 32 words or a lag that I named.
4. A chosen bit that never changes never passes the balance test, and nor does its generator pass.
5. Every failure is judged against a limit that allows for the number of tests in all of the run's
   files, so a good generator isn't condemned just because many were tried.
6. I'm told the first length at which a test failed. Passing later doesn't clear that failure, and
   nor does an input that falls short.
7. The bit positions that I'm told are involved are just those whose own tests failed, and those
   that these tests compared them with.
8. No bit of one file is ever compared with a bit of another.
9. Without `-k`, a run in which a test has failed ends by itself, however long its inputs go on.

## Other rules
### Options
- In `--bits`, one space may follow a comma, and there can be no others. A position may have leading
  zeros. If the option is repeated, the last list counts, as with `-w`.
- With one chosen bit, transitions stands in for agreement at 1 word, also for `--lag 1`.
- A `--lag` that's too long to have a trial still has its tests, which are listed as skipped.
- `--tallies` has no hint, and exits with the code that the report would.

### Reading
- The chosen bits of an unfinished last word are counted, at their own positions. They can give a
  test its 256th trial, and it can then fail, but the word doesn't count toward a pass.
- A file is read as far as it went when it was opened. One that gives its size as 0, as in /proc, is
  read to its end.
- With `--max-bytes`, a named pipe or a device may be read up to 64 KiB further than is counted.
- A file is checked for changes after its last length's row or tallies are written, and before its
  verdict or its line. That includes a file that was empty, or too short to test.
- A file that's now shorter "shrank", even if the lost part lay past `--max-bytes` or had been read
  already. If a read found it short and it has grown back since, the message may say "changed".
- If the input can't be read to its end or the output can't be written, there's no overall verdict,
  and the exit code is 2. If a check of the program's own counting fails, the code is 101.

### The report on one input
- "Tried" counts the tests that weren't skipped, at this length and all the earlier ones.
- If it reads on after a failure, the report explains both the first length that failed and the last
  one.
- A report on too little input lists each `--lag` that fell short once, shortest first, and then an
  end before `--max-bytes`. Under 288 whole words, it only says that there's too little to test.
- The hint doesn't name a position whose balance test was skipped, so that one is among those that
  it suggests.

### Several files
- They get equal shares of `--odds`, whatever their sizes.
- The first line is written before any is opened, and each is opened only when its turn comes. One
  that can't be read gets no line, and the exit code is 2 even if an earlier one failed. An empty
  name is an error in the command line, so nothing is tested.
- A file's line has no suspects and no hint, and doesn't say what fell short. Of the verdicts, only
  PASSED names the chosen bits.
- Two names can look the same, since a name's own backslashes aren't escaped.
- An input that fails a test before it's cut off goes by its own first failure from then on. A pipe
  that ends just at the cut-off has "too little", since its end isn't seen.
