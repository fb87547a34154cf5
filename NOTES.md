# Notes

## Open questions
- Once one of several inputs has failed, how far is a later pipe or device read? Rule 13 says that
  the run must end, as with `bad.bin /dev/urandom`, but no ticket says where. It's cut off at 256
  times the run's first length that failed, and its line says "too little". A long pipe that would
  have ended can't be told from an endless one, so it's cut off too, unless `-k` or `--max-bytes` is
  given. Regular files are always read in full. If rule 13 is only about the input that failed, the
  cut-off can go.

## Rules that must always hold
1. Every tally is what I'd get by packing the chosen bits together and counting one bit at a time,
   wherever the blocks happen to end. Without `--bits`, every bit is chosen.
2. A test that has too little data is marked as skipped, and never as passed. I'm not told that my
   generator passed unless every chosen position had enough data to be tested for balance, and
   there were 288 whole words.
3. Every failure is judged against a limit that allows for the number of tests, so a good generator
   isn't condemned just because many were tried. That includes the tests of all a run's files.
4. A chosen bit that never changes never passes the balance test, and nor does its generator pass
   overall.
5. I'm told the first length at which a test failed, and passing later doesn't clear it.
6. The bit positions that I'm told are involved are just those whose own tests failed, and
   those that these tests compared them with.
7. I'm never told that my generator passed if a lag that I named was skipped, or if the input ended
   before the size that I gave.
8. A failure that was found is reported as a failure, however short the input fell.
9. What's in the bits that I left out never changes anything that I'm told, or the exit code.
10. I'm told that my generator passed only if every file passed.
11. No bit of one file is ever compared with a bit of another.
12. I'm never told that my generator passed if transitions, or agreement at up to 32 words, was
    skipped at the last length.
13. Without `-k`, a run in which a test has failed ends by itself, however long the input goes on.

## Other rules
- If it reads on after a failure, the report explains both the first length that failed and the last
  one.
- The chosen bits of an unfinished last word are counted, at their own positions. They can give a
  test its 256th trial, and it can then fail, but the word doesn't count toward a pass.
- The bit before the lowest chosen bit is the highest chosen bit of the word before.
- In `--bits`, one space may follow a comma, and there can be no others. A position may have leading
  zeros. If the option is repeated, the last list counts, as with `-w`.
- With one chosen bit, transitions stands in for agreement at 1 word, also for `--lag 1`.
- The hint names the chosen positions that fail balance at the last length without a single 1,
  unless that's all of them. A position whose balance test was skipped isn't named, and is among
  those that it suggests. `--tallies` has no hint.
- "Tried" counts the tests that weren't skipped, at this length and all the earlier ones.
- A run can pass although standard distances of over 32 words were skipped, if no `--lag` names
  them. The report says how many tests were.
- A run that would pass, but for a skipped `--lag` or an input that ends before `--max-bytes`, exits
  with 3, also with `--tallies`. Its report lists each such lag once, shortest first, and then the
  early end. Under 288 whole words, it only says that there's too little to test.
- A `--lag` that's at least as long as `--max-bytes`, or as the regular file being read, costs no
  memory. Its tests are still counted and listed as skipped.
- Standard input counts as a regular file if it's redirected from one, unread and only for reading.
  Otherwise it counts as a pipe. A file that gives its size as 0, as in /proc, is read to its end.
- If the input can't be read to its end or the output can't be written, it exits with 2 and gives no
  overall verdict.
- A file is read as far as it went when it was opened. If it shrinks meanwhile, that's an error,
  which names the file and says "it shrank while it was being read". If no test has failed, that's
  so even when the part that was lost lay past `--max-bytes`, or had been read already.
- A read that finds a file short is an error even after a test has failed. If the file has grown
  back by then, the message may say "changed" for "shrank".
- A file is checked for changes after its last length's row or tallies are written, and before its
  verdict or its line. That includes a file that was empty, or too short to test.
- With `--max-bytes`, a named pipe or a device may be read up to 64 KiB further than is counted.
- Several files get equal shares of `--odds`, whatever their sizes, and one that's named twice gets
  two.
- With several files, the first line is written before any is opened, and each is opened only when
  its turn comes. One that can't be read gets no line, and the exit code is 2 even if an earlier one
  failed. An empty name is an error in the command line, so nothing is tested.
- A file's line keeps a name's backslashes, and its bytes that aren't UTF-8, so two names can look
  the same. It has no suspects and no hint, and doesn't say what fell short.
- An input that fails a test before it's cut off goes by its own first failure from then on. A pipe
  that ends just at the cut-off has "too little", since its end isn't seen.
- Of the verdicts on several files, only PASSED names the chosen bits.
- If a check of its own counting fails, it stops with exit code 101 and gives no overall verdict.
