// Finds the bit positions behind a round's failures.
import ./inspections { Inspection }
import ./measures { Measure, Position }
import ./rounds { Round, Test }
import ./selection { Selection }

// Says whether a test looked at the chosen bit of this rank. A comparison can't tell which of its
// two bits is at fault, so it involves both. A pooled test singles out no position.
pub fn involves(test: Test, rank: Size, selection: Selection) -> Bool {
  require rank < selection.size()
  claim if test.position is none { not result }
  claim every own, position in selection.positions {
    if test.position == position {
      result == (rank == own or rank == (own - test.measure.distance()).floor_mod(selection.size()))
    }
  }

  later = (rank + test.measure.distance()) % selection.size()
  test.position == selection.positions[rank] or test.position == selection.positions[later]
}

pub fn failures(round: Round) -> List<Test> {
  round.tests.filter(test => round.verdict(test) == :failed)
}

// Returns the positions that a failed test looked at, in order.
pub fn involved(round: Round) -> List<Position> {
  claim every rank, position in round.selection.positions {
    result.has(position) == any test in round.tests {
      round.verdict(test) == :failed and involves(test, rank, round.selection)
    }
  }

  claim every position in result { round.selection.positions.has(position) }
  claim result.is_empty() == not is_traced(round)

  positions = positions_in(failures(round), round.selection)
  prove every test in round.tests {
    if test.position is some(own) and round.verdict(test) == :failed { positions.has(own) }
  }

  prove if positions.size > 0 { positions.has(positions[0]) }
  positions
}

// Returns the positions that are involved at the first length that failed or at the last, in order.
pub fn involved_first_or_last(inspection: Inspection) -> List<Position> {
  claim every position: Position {
    result.has(position)
      == (inspection.first_failed is some(first)
        and inspection.last is some(last)
        and (involved(first).has(position) or involved(last).has(position)))
  }

  claim every index in 1..result.size { result[index - 1] < result[index] }

  first = inspection.first_failed else return []
  var positions = (involved(first) + involved(inspection.latest())).sorted()
  positions.dedup()
  positions
}

// Says that a test of a single position has failed.
pub spec fn is_traced(round: Round) -> Bool {
  any test in round.tests { test.position is not none and round.verdict(test) == :failed }
}

// Returns the positions that failed balance without a single 1, in order.
pub fn always_zero(round: Round) -> List<Position> {
  claim every position: Position {
    result.has(position) == any test in round.tests {
      test.measure == :balance
        and test.position == position
        and test.tally.hits == 0
        and round.verdict(test) == :failed
    }
  }

  zeros = failures(round).filter(test => test.measure is :balance and test.tally.hits == 0)
  zeros.filter_map(test => test.position)
}

// Says that a test has passed, but is over 1/sqrt(2) of the way to the limit.
spec fn has_barely_passed(round: Round, test: Test) -> Bool {
  excess = 2 * test.tally.hits - test.tally.trials
  round.verdict(test) == :passed
    and 2000 * (excess * excess) > 1387 * round.limit.strictness * test.tally.trials
}

spec fn has_failed_by(round: Round, measure: Measure) -> Bool {
  any test in round.tests { test.measure == measure and round.verdict(test) == :failed }
}

spec fn is_close_call(round: Round, test: Test) -> Bool {
  has_barely_passed(round, test) and has_failed_by(round, test.measure)
}

// Returns the other positions that a close call looked at. When several bits share a fault, only
// the unluckiest may have crossed the limit so far.
pub fn suspects(round: Round) -> List<Position> {
  claim every rank, position in round.selection.positions {
    result.has(position)
      == (not involved(round).has(position) and any test in round.tests {
        is_close_call(round, test) and involves(test, rank, round.selection)
      })
  }

  claim every position in result { round.selection.positions.has(position) }

  known = involved(round)
  positions_in(close_calls(round), round.selection).filter(position => not known.has(position))
}

fn close_calls(round: Round) -> List<Test> {
  claim every test in result { round.tests.has(test) and is_close_call(round, test) }
  claim every test in round.tests {
    if is_close_call(round, test) { result.has(test) }
  }

  failed_measures = Set.of(failures(round).map(test => test.measure))
  prove every test in round.tests {
    failed_measures.has(test.measure) == has_failed_by(round, test.measure)
  }

  round.tests.filter(test => failed_measures.has(test.measure) and is_near_limit(round, test))
}

fn is_near_limit(round: Round, test: Test) -> Bool {
  claim result == has_barely_passed(round, test)

  round.verdict(test) == :passed
    and round.verdict(Test { ..test, tally: test.tally.plus(test.tally) }) == :failed
}

fn positions_in(tests: [Test], selection: Selection) -> List<Position> {
  claim every position in result { selection.positions.has(position) }
  claim every rank, position in selection.positions {
    result.has(position) == any test in tests { involves(test, rank, selection) }
  }

  var positions = List<Position>()
  for rank, position in selection.positions {
    if tests.any(test => involves(test, rank, selection)) { positions.push(position) }
  }

  positions
}
