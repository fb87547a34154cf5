# Notes

## Open questions
- The spec names no input format. The input is taken as raw bytes that make little-endian words of
  8, 16, 32 or 64 bits. Numbers that are printed as text would have to be converted first.
- The spec doesn't say how to allow for the number of tests when the input's length isn't known in
  advance. Here the nth length gets 1/(n(n+1)) of the chance of a false alarm, and shares it equally
  among its tests. So a verdict at one length never depends on how much data follows.
- The spec doesn't say what a run is as a whole when some tests are skipped. Here it can pass, even
  if a skipped test is a `--lag` that was asked for. The alternative is to exit with 3 then.
- The spec doesn't say how much input to expect. A generator that dies early looks finished, so what
  it wrote can pass, even if that's less than `--max-bytes`. The alternative is to call that an error.

## Rules that must always hold
1. Every tally is what I'd get by counting one bit at a time, wherever the blocks happen to end.
2. A test that has too little data is marked as skipped, and never as passed. I'm not told that my
   generator passed unless every bit position had enough data to be tested for balance.
3. Every failure is judged against a limit that allows for the number of tests, so a good generator
   isn't condemned just because many were tried.
4. A bit that never changes never passes the balance test, and nor does its generator pass overall.
5. I'm told the first length at which a test failed, and passing later doesn't clear it.
6. The bit positions that I'm told are involved are just those whose own tests failed, and
   those that these tests compared them with.

## Other rules
- If only pooled tests have failed, it reads on until a single position fails too, or the input
  ends. The report then explains both the first length that failed and the last one.
- The bytes of an unfinished last word are counted, at their own positions.
- The bit before bit 0 is the top bit of the word before.
- "Tried" counts the tests that weren't skipped, at this length and all the earlier ones.
- A run can pass although some tests were skipped. The report says how many.
- If the input can't be read to its end or the output can't be written, it exits with 2 and gives no
  overall verdict.
- A file is read as far as it went when it was opened. If it shrinks meanwhile, that's an error,
  which says "it's busy".
- With `--max-bytes`, a named pipe or a device may be read up to 64 KiB further than is counted.
- If a check of its own counting fails, it stops with exit code 101 and gives no overall verdict.
