# Notes

## Rules that must always hold
1. Every tally is what I'd get by counting one bit at a time, wherever the blocks happen to end.
2. A test that has too little data is marked as skipped, and never as passed. I'm not told that my
   generator passed unless every bit position had enough data to be tested for balance.
3. Every failure is judged against a limit that allows for the number of tests, so a good generator
   isn't condemned just because many were tried.
4. A bit that never changes never passes the balance test, and nor does its generator pass overall.
5. I'm told the first length at which a test failed, and passing later doesn't clear it.
6. The bit positions that I'm told are involved are just those whose own tests failed, and
   those that these tests compared them with.
7. I'm never told that my generator passed if a lag that I named was skipped, or if the input ended
   before the size that I gave.
8. A failure that was found is reported as a failure, however short the input fell.

## Other rules
- If only pooled tests have failed, it reads on until a single position fails too, or the input
  ends. The report then explains both the first length that failed and the last one.
- The bytes of an unfinished last word are counted, at their own positions.
- The bit before bit 0 is the top bit of the word before.
- "Tried" counts the tests that weren't skipped, at this length and all the earlier ones.
- A run can pass although standard distances that no `--lag` names were skipped. The report says how
  many tests were.
- A run that would pass, but for a skipped `--lag` or an input that ends before `--max-bytes`, exits
  with 3, also with `--tallies`. Its report lists each such lag once, shortest first, and then the
  early end. Under 256 whole words, it only says that there's too little to test.
- A `--lag` that's at least as long as `--max-bytes`, or as the regular file being read, costs no
  memory. Its tests are still counted and listed as skipped.
- Standard input counts as a regular file if it's redirected from one, unread and only for reading.
  Otherwise it counts as a pipe. A file that gives its size as 0, as in /proc, is read to its end.
- If the input can't be read to its end or the output can't be written, it exits with 2 and gives no
  overall verdict.
- A file is read as far as it went when it was opened. If it shrinks meanwhile, that's an error,
  which names the file and says "it shrank while it was being read".
- With `--max-bytes`, a named pipe or a device may be read up to 64 KiB further than is counted.
- If a check of its own counting fails, it stops with exit code 101 and gives no overall verdict.
