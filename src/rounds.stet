// A round runs every test on the input so far.
import ./measures { Lag, Measure, Position, Width }
import ./packing { Suite }
import ./selection { Selection }
import ./tallies { Tallies, Tally }
import ./verdicts { Limit, Odds, RoundNumber, Verdict }

// How many inputs a run tests. Each has an inspection of its own, and an equal share of the odds.
pub type InputCount = Size where it >= 1

// A pass takes enough whole words to test transitions, and agreement at every lag up to 32 words.
pub const words_for_a_pass = measures.every_lag_up_to + verdicts.min_trials

// One measure at one chosen position. If the position is none, the test pools them all, which
// finds a faint and widespread fault sooner.
pub data Test { measure: Measure, position: Position?, tally: Tally }

fn Test.positions_covered(self, selection: Selection) -> Size {
  if @position is none { selection.size() } else { 1 }
}

pub type Round {
  pub readonly bytes: Size,
  pub readonly selection: Selection,
  pub readonly tests: List<Test>,
  pub readonly limit: Limit,
}
  claim are_of_chosen(@tests, @selection)

// Says that no bit that was left out has a test.
pub spec fn are_of_chosen(tests: [Test], selection: Selection) -> Bool {
  every test in tests {
    if test.position is some(own) { selection.positions.has(own) }
  }
}

pub fn Round.new(
  selection: Selection,
  odds: Odds,
  inputs: InputCount,
  number: RoundNumber,
  bytes: Size,
  take tests: List<Test>,
) -> Round {
  proved require are_of_chosen(tests, selection)
  claim result.bytes == bytes and result.selection == selection and result.tests == old tests
  claim result.limit.just_allows_for(odds, number, inputs * result.tried())

  tried =
    tests.count(test => verdicts.has_enough_data(test.tally, test.positions_covered(selection)))
  Round { bytes, selection, tests, limit: Limit.adjusted(odds, number, inputs * tried) }
}

pub fn Round.verdict(self, test: Test) -> Verdict {
  claim (result == :skipped)
    == (test.tally.trials
      < if test.position is none { 256 * @selection.positions.size } else { 256 })
  claim if result != :skipped { (result == :failed) == @limit.is_exceeded_by(test.tally) }

  @limit.judge(test.tally, test.positions_covered(@selection))
}

// Returns how many whole words of input it covers.
pub fn Round.words(self) -> Size { @bytes / (@selection.width / 8) }

pub fn Round.count(self, verdict: Verdict) -> Size {
  @tests.count(test => @verdict(test) == verdict)
}

pub fn Round.tried(self) -> Size { @tests.count(test => @verdict(test) != :skipped) }

pub fn Round.has(self, verdict: Verdict) -> Bool { @tests.any(test => @verdict(test) == verdict) }

// What's remembered of every round. Its tests take half a megabyte, so they aren't all kept.
pub data Outcome { bytes: Size, limit: Limit, tried: Size, verdict: Verdict }

pub fn Round.outcome(self) -> Outcome {
  claim result.bytes == @bytes and result.limit == @limit and result.tried == @tried()
  claim (result.verdict == :failed) == any test in @tests { @verdict(test) == :failed }
  claim if result.verdict != :failed {
    (result.verdict == :passed)
      == (8 * @bytes >= 288 * @selection.width
        and (any test in @tests { @verdict(test) == :passed })
        and every test in @tests {
          if test.measure is :balance { @verdict(test) != :skipped }
        })
  }

  verdict: Verdict = if @has(:failed) {
    :failed
  } else if @is_enough_for_a_pass() {
    :passed
  } else {
    :skipped
  }

  Outcome { bytes: @bytes, limit: @limit, tried: @tried(), verdict }
}

// If the tallies are right, the number of words settles this, since 288 leave no balance test
// skipped (harms.pass_skips_nothing_near). But the tallies pass between cores, which isn't proved.
// Looking at the tests too means that even a miscount can't pass a position that was never tested.
fn Round.is_enough_for_a_pass(self) -> Bool {
  @words() >= words_for_a_pass
    and @has(:passed)
    and not @tests.any(test => test.measure is :balance and @verdict(test) == :skipped)
}

// Says that these are one measure's tests. The pooled one comes first, and has the sums of the row.
// Then each chosen position has one, with its own number and its own tally.
pub spec fn are_tests_of_row(
  tests: [Test],
  measure: Measure,
  selection: Selection,
  row: [Tally],
) -> Bool {
  row.size == selection.positions.size
    and tests.size == 1 + row.size
    and (every test in tests { test.measure == measure })
    and tests[0].position is none
    and tests[0].tally.trials == row.sum(tally => tally.trials)
    and tests[0].tally.hits == row.sum(tally => tally.hits)
    and every rank, tally in row {
      tests[1 + rank].position is some(own)
        and own == selection.positions[rank]
        and tests[1 + rank].tally == tally
    }
}

// Says that these are the tests of each of the suite's measures in turn, and no others.
pub spec fn are_tests_of(tests: [Test], suite: Suite, totals: Tallies) -> Bool {
  per_measure = 1 + suite.selection.size()
  totals.rows.size == suite.measures.size
    and tests.size == suite.measures.size * per_measure
    and every index, measure in suite.measures {
      own = tests[index * per_measure..][..per_measure]
      are_tests_of_row(own, measure, suite.selection, totals.rows[index])
    }
}

fn tests_of_row(measure: Measure, selection: Selection, row: [Tally]) -> List<Test> {
  require row.size == selection.size()
  claim are_tests_of_row(result, measure, selection, row) and are_of_chosen(result, selection)

  var pooled = Tally {}
  for tally in row { pooled = pooled.plus(tally) }
  var tests: List<Test> = [Test { measure, position: none, tally: pooled }]
  for rank, tally in row {
    tests.push(Test { measure, position: selection.positions[rank], tally })
  }

  tests
}

pub fn tests_of(suite: Suite, totals: Tallies) -> List<Test> {
  require totals.rows.size == suite.measures.size
  require every row in totals.rows { row.size == suite.selection.size() }
  claim are_tests_of(result, suite, totals) and are_of_chosen(result, suite.selection)

  per_measure = 1 + suite.selection.size()
  var tests = List<Test>()
  tests.reserve(suite.measures.size * per_measure)
  for index, measure in suite.measures {
    invariant tests.size == index * per_measure

    tests.append(tests_of_row(measure, suite.selection, totals.rows[index]))
  }

  tests
}
