import random
import ./measures { Position, Width }
import ./model
import ./samples

type Length = Int where 0 <= it <= 400
type ShortLag = Int where 1 <= it <= 50

fn tallies_of(suite: Suite, lags: [Lag], input: [u8]) -> Tallies {
  plan = Plan.new(suite.selection.width, lags)
  suite.tallies(plan, samples.tallies_of(plan, input))
}

fn check_against_model(width: Width, named: [Position], lags: [Lag], input: [u8]) {
  suite = Suite.new(Selection.new(width, named), lags)
  chosen = Set.of(named.map(position => Int(position)))

  expect tallies_of(suite, lags, input) == model.packed(suite.measures, width, chosen, input)
}

test "a count by hand, across a gap and into the word before" {
  suite = Suite { selection: Selection.new(8, [0, 1, 7]), measures: [:transitions, :agreement(2)] }

  // Packed, and in the order that they're read, these bits are 110 001 111.
  rows = tallies_of(suite, [], [0b0101_0011, 0b1011_1100, 0b1000_0011]).rows

  expect rows[0].map(tally => (tally.hits, tally.trials)) == [(0, 2), (0, 3), (2, 3)]
  expect rows[1].map(tally => (tally.hits, tally.trials)) == [(0, 2), (2, 2), (1, 3)]
}

test "the tallies are those of the chosen bits, packed and counted one at a time" (
  width: Width,
  first: Position,
  mask: u64,
  lag: ShortLag,
  size: Length,
) {
  var rng = random.new(size), named: List<Position> = [first % width]
  for position in 0..width {
    if ((mask >> position) & 1) == 1 { named.push(position) }
  }

  check_against_model(width, named, [lag], rng.bytes(size))
}

test "so are those of every choice of a byte's bits" {
  for mask in 1..256 {
    named = List.filled_by(8, position => position).filter(position => (mask >> position) % 2 == 1)
    check_against_model(8, named.map(position => Position(position)), [1, 33], samples.good(10))
  }
}

test "choosing every bit changes no measure and no tally" {
  plan = Plan.new(each(8, 16, 32, 64), [1, 45])
  suite = Suite.new(Selection.all(plan.width), [1, 45])
  totals = samples.tallies_of(plan, samples.good(101)[..403])

  expect suite.measures == plan.measures and suite.tallies(plan, totals) == totals
}
