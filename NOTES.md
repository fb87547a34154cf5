# Notes

## Open questions
- The spec names no input format. The input is taken as raw bytes that make little-endian words of
  8, 16, 32 or 64 bits. Numbers that are printed as text would have to be converted first.
- The spec doesn't say how to allow for the number of tests when the input's length isn't known in
  advance. Here the nth length gets 1/(n(n+1)) of the chance of a false alarm, and shares it equally
  among its tests. So a verdict at one length never depends on how much data follows.

## Rules that must always hold
1. Every tally is what I'd get by counting one bit at a time, wherever the blocks happen to end.
2. A test that has too little data is marked as skipped, and never as passed. If every test was
   skipped, I'm not told that my generator passed.
3. Every failure is judged against a limit that allows for the number of tests, so a good generator
   isn't condemned just because many were tried.
4. A bit that never changes never passes.
5. I'm told the first length at which a test failed, and passing later doesn't clear it.
6. The bit positions that I'm told are involved are just those that a failed test looked at.
