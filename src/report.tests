import ./samples
import ./tallies { Tallies, Tally }

expect ranges([4]) == "4"
expect ranges([0, 1, 2, 3, 7, 9, 10, 63]) == "0-3, 7, 9-10, 63"

expect length(3 << 30) == "3 GiB"
expect length((1 << 20) + 1024) == "1,025 KiB"
expect length(1025) == "1,025 B"

fn event_at(
  measure: Measure,
  position: Position?,
  selection: Selection = Selection.all(32),
) -> Text {
  event(Test { measure, position, tally: Tally {} }, selection)
}

expect event_at(:balance, 3) == "bit 3 is 1"
expect event_at(:transitions, 0) == "bit 0 differs from bit 31 from 1 word earlier"
expect event_at(:agreement(12), 12) == "bit 12 equals bit 0 in the same word"
expect event_at(:agreement(63), 0) == "bit 0 equals bit 1 from 2 words earlier"
expect event_at(:agreement(64), 31) == "bit 31 equals itself from 2 words earlier"
expect event_at(:agreement(33), none) == "agreement at 33 bits"

test "an event counts chosen bits, and names them by their own numbers" {
  (six, one) = (Selection.new(16, [1, 2, 3, 8, 9, 10]), Selection.new(16, [5]))

  expect event_at(:transitions, 8, six) == "bit 8 differs from bit 3 in the same word"
  expect event_at(:agreement(11), 8, six) == "bit 8 equals bit 9 from 2 words earlier"
  expect event_at(:agreement(18), none, six) == "agreement at 3 words"
  expect event_at(:agreement(8), none, six) == "agreement at 8 bits"
  expect event_at(:transitions, 5, one) == "bit 5 differs from itself from 1 word earlier"
}

fn add_balance(edit inspection: Inspection, bytes: Size, ones: [Int]) {
  inspection.add_round(bytes, Tallies { rows: [ones.map(hits => Tally { trials: bytes, hits })] })
}

test "the conclusion explains the first trouble, and then the last length" {
  var inspection = Inspection.new(samples.suite_of(8, [:balance]), 1000)
  add_balance(edit inspection, 5000, [2500; 8])
  add_balance(edit inspection, 10_000, [5100; 8])
  add_balance(edit inspection, 20_000, [
    10_400, 10_500, 10_300, 10_200, 10_200, 10_200, 10_200, 10_200,
  ])

  expect conclusion(inspection) == """

    FAILED: trouble first appears at 10,000 B (10,000 words).

    At 10,000 B, 1 test fails.
    No bit position fails by itself.
         bit   failed    worst  the worst test
      pooled        1     5.66  balance: 40,800 of 80,000 (51.000%)

    At 20,000 B, 3 tests fail.
    Bit positions involved: 0-1
    Suspects, still within the limit: 2
         bit   failed    worst  the worst test
           0        1     5.66  bit 0 is 1: 10,400 of 20,000 (52.000%)
           1        1     7.07  bit 1 is 1: 10,500 of 20,000 (52.500%)
      pooled        1    11.00  balance: 82,200 of 160,000 (51.375%)

    """
}

test "a failure that goes away is still reported" {
  var inspection = Inspection.new(samples.suite_of(8, [:balance]), 1000)
  add_balance(edit inspection, 10_000, [5100; 8])
  add_balance(edit inspection, 20_000, [10_000; 8])

  expect conclusion(inspection).starts_with("\nFAILED: trouble first appears at 10,000 B")
  expect conclusion(inspection).ends_with("\nAt 20,000 B, no test fails.\n")
}
