import ./inspections { Inspection }
import ./samples
import ./tallies { Tallies, Tally }

fn involved_in(spoil: fn(u32, [u32]) -> u32) -> List<Position> {
  involved(samples.inspected(samples.words(1024, 1, spoil)).latest())
}

// Returns `word` with its bit `to` replaced by the bit `from` of `source`.
fn with_bit(word: u32, to: Int, source: u32, from: Int) -> u32 {
  (word & ~(u32(1) << to)) | (((source >> from) & 1) << to)
}

test "a good generator has no position involved" { expect involved_in((word, _) => word) == [] }

test "a stuck bit is located, and its neighbors aren't blamed" {
  stuck = each(0, 13, 31)

  expect involved_in((word, _) => with_bit(word, stuck, 0, 0)) == [stuck]
}

test "a bit that copies another involves both" {
  expect involved_in((word, _) => with_bit(word, 17, word, 5)) == [5, 17]
  expect involved_in((word, _) => with_bit(word, 9, ~word, 8)) == [8, 9]
  expect involved_in((word, earlier) => with_bit(word, 31, earlier.last() else 0, 0)) == [0, 31]
}

test "only chosen bits are involved, even across a gap" {
  input = samples.words(1024, 1, (word, _) => with_bit(word, 17, word, 5) & ~(1 << 9))
  round = samples.inspected(input, Selection.new(32, [4, 5, 17, 30])).latest()

  expect involved(round) == [5, 17]
  expect failures(samples.inspected(input, Selection.new(32, [4, 17, 30])).latest()) == []
}

test "a bit that repeats at a long distance is located" {
  expect involved_in(
    (word, earlier) => with_bit(word, 6, earlier.get(earlier.size - 512) else word, 6)
  ) == [6]
}

// Returns a round of 10,000 bytes with these counts of ones, and of transitions, at each position.
// Its limit is 5.0 standard deviations, which is 250 hits.
fn round_with(ones: [Int], transitions: [Int] = [5000; 8]) -> Round {
  var inspection = Inspection.new(samples.suite_of(8, [:balance, :transitions]), 2000)
  rows = [copy ones, copy transitions].map(row => row.map(hits => Tally { trials: 10_000, hits }))
  inspection.add_round(10_000, Tallies { rows })
  inspection.latest()
}

test "a position that comes close by a failed measure is a suspect" {
  round = round_with(
    [5300, 5240, 5170, 5000, 4810, 5000, 5000, 5000],
    [5000, 5000, 5000, 5000, 5000, 5000, 5000, 5240],
  )

  expect involved(round) == [0]
  expect suspects(round) == [1, 4]
}

test "a faint fault in every position fails only the pooled test" {
  round = round_with([5100; 8])

  expect failures(round).map(test => test.position) == [none]
  expect involved(round) == [] and suspects(round) == []
}
