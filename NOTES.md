# Notes

## Rules that must always hold
1. Every tally is what I'd get by packing the chosen bits together and counting one bit at a time,
   wherever the blocks happen to end. What's in the bits that I left out never changes anything that
   I'm told, or the exit code. Without `--bits`, every bit is chosen.
2. A test that has too little data is marked as skipped, and never as passed.
3. I'm told that my generator passed only if every file passed. A file only passes if it had 288
   whole words and all of the size that I gave, and its last length skipped no test of balance,
   transitions, agreement at up to 32 words or a lag that I named.
4. A chosen bit that never changes never passes the balance test, and nor does its generator pass.
5. Every failure is judged against a limit that allows for the number of tests in all of the run's
   files, so a good generator isn't condemned just because many were tried.
6. I'm told the first length at which a test failed. Passing later doesn't clear that failure, and
   nor does an input that falls short.
7. The bit positions that I'm told are involved are just those whose own tests failed, and those
   that these tests compared them with.
8. No bit of one file is ever compared with a bit of another.
9. Without `-k`, a run in which a test has failed ends by itself, however long its inputs go on.

## Other rules
### Options
- `--bits` takes positions and inclusive ranges in any order, with leading zeros or without. One
  space may follow a comma, and there can be no others. If the option is repeated, the last list
  counts, as with `-w`.
- The bit before the lowest chosen bit is the highest chosen bit of the word before. With one chosen
  bit, transitions stands in for agreement at 1 word, also for `--lag 1`.
- A pass may skip the standard distances of over 32 words, unless a `--lag` names them.
- A `--lag` that's at least as long as `--max-bytes`, or as the regular file being read, costs no
  memory, and its tests are listed as skipped. Each core holds a file's lag of up to 4 MiB.
- `--tallies` has no hint, and exits with the code that the report would.

### Reading
- The chosen bits of an unfinished last word are counted, at their own positions. They can give a
  test its 256th trial, and it can then fail, but the word doesn't count toward a pass.
- A regular file, whether named or redirected, is read as far as it went when it was opened. One
  that gives its size as 0, as in /proc, is read to its end.
- With `--max-bytes`, a named pipe or a device may be read up to 64 KiB further than is counted.
- A file is checked for changes after its last length's row or tallies are written, and before its
  verdict or its line, even if it was empty or too short to test. Renaming or removing it, or
  renaming another over it, isn't a change.
- The message names the file, and says "it changed while it was being read". It says "shrank" if the
  file is now shorter, even if the lost part lay past `--max-bytes` or had been read already.
- A read that finds a file short is an error even after a test has failed. If the file has grown
  back by then, the message may say "changed" for "shrank".
- An input that can't be read to its end, or output that can't be written, is an error, and an error
  leaves no overall verdict. A failed check of the program's own counting exits with 101.

### The report on one input
- "Tried" counts the tests that weren't skipped, at this length and all the earlier ones.
- If it reads on after a failure, the report explains both the first length that failed and the last
  one.
- A report on too little input lists each `--lag` that fell short once, shortest first, and then an
  end before `--max-bytes`. Under 288 whole words, it only says that there's too little to test.
- The hint names the chosen positions that fail balance at the last length without a single 1,
  unless that's all of them. It suggests the others, including any whose balance was skipped.

### Several files
- They get equal shares of `--odds`, whatever their sizes, and one that's named twice counts twice.
- `--tallies`, `-` and an empty name are errors in the command line, so nothing is tested.
- The first line is written before any file is opened. Each is opened in its turn, even after a
  failure, and its line is written as soon as it's finished. One that can't be read, or that
  changes, gets no line and ends the run with exit code 2, even if an earlier one failed.
- A failed file's line shows its first length with trouble, and the positions involved there or at
  the last length. Any other shows all that was tested, and only a passed one counts the tests that
  were skipped at its last length, if any were. No line has suspects or a hint, or says what fell
  short.
- A name's bytes 0 to 31 and 127 are shown as `\x` and two hex digits. Every other byte is as it was
  given, even a backslash or one that isn't UTF-8, so two names can look the same.
- Of the verdicts, only PASSED names the chosen bits.
- An input that fails a test before it's cut off goes by its own first failure from then on. A pipe
  that ends just at the cut-off has "too little", since its end isn't seen.
