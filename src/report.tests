import ./samples
import ./tallies { Tallies, Tally }

expect ranges([4]) == "4"
expect ranges([0, 1, 2, 3, 7, 9, 10, 63]) == "0-3, 7, 9-10, 63"

expect length(3 << 30) == "3 GiB"
expect length((1 << 20) + 1024) == "1,025 KiB"
expect length(1025) == "1,025 B"

expect shown_name([0, 31, 32, '\\', 126, 127, 128]) == concat([`\x00\x1f \~\x7f`, [128]])

fn event_at(
  measure: Measure,
  position: Position?,
  selection: Selection = Selection.all(32),
) -> Text {
  event(Test { measure, position, tally: Tally {} }, selection)
}

expect event_at(:balance, 3) == "bit 3 is 1"
expect event_at(:transitions, 0) == "bit 0 differs from bit 31 from 1 word earlier"
expect event_at(:agreement(12), 12) == "bit 12 equals bit 0 in the same word"
expect event_at(:agreement(63), 0) == "bit 0 equals bit 1 from 2 words earlier"
expect event_at(:agreement(64), 31) == "bit 31 equals itself from 2 words earlier"
expect event_at(:agreement(33), none) == "agreement at 33 bits"

test "an event counts chosen bits, and names them by their own numbers" {
  (six, one) = (Selection.new(16, [1, 2, 3, 8, 9, 10]), Selection.new(16, [5]))

  expect event_at(:transitions, 8, six) == "bit 8 differs from bit 3 in the same word"
  expect event_at(:agreement(11), 8, six) == "bit 8 equals bit 9 from 2 words earlier"
  expect event_at(:agreement(18), none, six) == "agreement at 3 words"
  expect event_at(:agreement(8), none, six) == "agreement at 8 bits"
  expect event_at(:transitions, 5, one) == "bit 5 differs from itself from 1 word earlier"
}

fn add_balance(edit inspection: Inspection, bytes: Size, ones: [Int]) {
  inspection.add_round(bytes, Tallies { rows: [ones.map(hits => Tally { trials: bytes, hits })] })
}

test "the conclusion explains the first trouble, and then the last length" {
  var inspection = Inspection.new(samples.suite_of(8, [:balance]), 1000)
  add_balance(edit inspection, 5000, [2500; 8])
  add_balance(edit inspection, 10_000, [5100; 8])
  add_balance(edit inspection, 20_000, [
    10_400, 10_500, 10_300, 10_200, 10_200, 10_200, 10_200, 10_200,
  ])

  expect conclusion(inspection) == """

    FAILED: trouble first appears at 10,000 B (10,000 words).

    At 10,000 B, 1 test fails.
    No bit position fails by itself.
         bit   failed    worst  the worst test
      pooled        1     5.66  balance: 40,800 of 80,000 (51.000%)

    At 20,000 B, 3 tests fail.
    Bit positions involved: 0-1
    Suspects, still within the limit: 2
         bit   failed    worst  the worst test
           0        1     5.66  bit 0 is 1: 10,400 of 20,000 (52.000%)
           1        1     7.07  bit 1 is 1: 10,500 of 20,000 (52.500%)
      pooled        1    11.00  balance: 82,200 of 160,000 (51.375%)

    """
}

test "a failure that goes away is still reported" {
  var inspection = Inspection.new(samples.suite_of(8, [:balance]), 1000)
  add_balance(edit inspection, 10_000, [5100; 8])
  add_balance(edit inspection, 20_000, [10_000; 8])

  expect conclusion(inspection).starts_with("\nFAILED: trouble first appears at 10,000 B")
  expect conclusion(inspection).ends_with("\nAt 20,000 B, no test fails.\n")
}

// Sums up a file with these counts of ones, at lengths that double from 10,000 bytes.
fn summary_of(rounds: [[Int; 8]]) -> Text {
  var inspection = Inspection.new(samples.suite_of(8, [:balance]), 1000)
  for index, ones in rounds { add_balance(edit inspection, 10_000 << index, ones) }
  summary(inspection)
}

fn stuck_at(positions: [Int], bytes: Int) -> [Int; 8] {
  var ones = [bytes / 2; 8]
  for position in positions { ones[position] = 0 }
  ones
}

test "a file that didn't fail shows all that was tested" {
  expect summary_of([[5000; 8], [10_000; 8]]) == "passed at 20,000 B (20,000 words)."
  expect summary(samples.inspected(samples.good(100))) == "too little at 400 B (100 words)."
}

test "a failed file shows its first trouble, and the positions there or at the last length" {
  expect summary_of([
    [5000; 8],
    stuck_at([2, 3, 7], 20_000),
    stuck_at([5], 40_000),
    stuck_at([0, 1, 3], 80_000),
  ]) == "failed at 20,000 B (20,000 words). Bit positions involved: 0-3, 7"

  expect summary_of([stuck_at([4], 10_000), [10_000; 8]])
    == "failed at 10,000 B (10,000 words). Bit positions involved: 4"
  expect summary_of([[5100; 8], stuck_at([4], 20_000)])
    == "failed at 10,000 B (10,000 words). Bit positions involved: 4"
}

test "a file that fails only pooled tests has no positions" {
  expect summary_of([[5100; 8], [10_000; 8]]) == "failed at 10,000 B (10,000 words)."
}

test "the conclusion on several files counts with commas, and only a pass names the bits" {
  (all, low) = (Selection.all(32), Selection.new(32, [0, 1, 2]))
  passed = List.filled(1200, Verdict.passed)
  short = passed + List.filled(1100, Verdict.skipped)

  expect conclusion_of_files(passed, all) == "\nPASSED: no trouble in 1,200 files.\n"
  expect conclusion_of_files(passed, low) == "\nPASSED: no trouble in bits 0-2 of 1,200 files.\n"
  expect conclusion_of_files(short, each(all, low))
    == "\nSKIPPED: no trouble, but too little in 1,100 of 2,300 files.\n"
  expect conclusion_of_files(List.filled(1000, Verdict.failed) + short, each(all, low))
    == "\nFAILED: trouble in 1,000 of 3,300 files.\n"
}
