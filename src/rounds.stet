// A round runs every test on the input so far. An inspection is a round at each doubling length.
import ./measures { Lag, Measure, Position, Width }
import ./packing { Suite }
import ./selection { Selection }
import ./tallies { Tallies, Tally }
import ./verdicts { Limit, Odds, RoundNumber, Verdict }

// How many inputs a run tests. Each has an inspection of its own, and an equal share of the odds.
pub type InputCount = Size where it >= 1

// A pass takes enough whole words to test transitions, and agreement at every lag up to 32 words.
pub const words_for_a_pass = measures.every_lag_up_to + verdicts.min_trials

// One measure at one chosen position. If the position is none, the test pools them all, which
// finds a faint and widespread fault sooner.
pub data Test { measure: Measure, position: Position?, tally: Tally }

fn Test.positions_covered(self, selection: Selection) -> Size {
  if @position is none { selection.size() } else { 1 }
}

pub type Round {
  pub readonly bytes: Size,
  pub readonly selection: Selection,
  pub readonly tests: List<Test>,
  pub readonly limit: Limit,
}
  claim are_of_chosen(@tests, @selection)

// Says that no bit that was left out has a test.
pub spec fn are_of_chosen(tests: [Test], selection: Selection) -> Bool {
  every test in tests {
    if test.position is some(own) { selection.positions.has(own) }
  }
}

fn Round.new(
  selection: Selection,
  odds: Odds,
  inputs: InputCount,
  number: RoundNumber,
  bytes: Size,
  take tests: List<Test>,
) -> Round {
  proved require are_of_chosen(tests, selection)
  claim result.bytes == bytes and result.selection == selection and result.tests == old tests
  claim result.limit.just_allows_for(odds, number, inputs * result.tried())

  tried =
    tests.count(test => verdicts.has_enough_data(test.tally, test.positions_covered(selection)))
  Round { bytes, selection, tests, limit: Limit.adjusted(odds, number, inputs * tried) }
}

pub fn Round.verdict(self, test: Test) -> Verdict {
  claim (result == :skipped)
    == (test.tally.trials
      < if test.position is none { 256 * @selection.positions.size } else { 256 })
  claim if result != :skipped { (result == :failed) == @limit.is_exceeded_by(test.tally) }

  @limit.judge(test.tally, test.positions_covered(@selection))
}

// Returns how many whole words of input it covers.
pub fn Round.words(self) -> Size { @bytes / (@selection.width / 8) }

pub fn Round.count(self, verdict: Verdict) -> Size {
  @tests.count(test => @verdict(test) == verdict)
}

pub fn Round.tried(self) -> Size { @tests.count(test => @verdict(test) != :skipped) }

pub fn Round.has(self, verdict: Verdict) -> Bool { @tests.any(test => @verdict(test) == verdict) }

// What's remembered of every round. Its tests take half a megabyte, so they aren't all kept.
//
// An unfinished word can give some positions enough data and not others, or all the chosen ones. So
// `has_passed` says that some test passed, that no position was skipped for balance, and also that
// there were 288 whole words.
pub data Outcome { bytes: Size, limit: Limit, tried: Size, has_failed: Bool, has_passed: Bool }

pub fn Round.outcome(self) -> Outcome {
  claim result.bytes == @bytes and result.limit == @limit and result.tried == @tried()
  claim result.has_failed == any test in @tests { @verdict(test) == :failed }
  claim result.has_passed
    == (8 * @bytes >= 288 * @selection.width
      and (any test in @tests { @verdict(test) == :passed })
      and every test in @tests {
        if test.measure is :balance { @verdict(test) != :skipped }
      })

  Outcome {
    bytes: @bytes,
    limit: @limit,
    tried: @tried(),
    has_failed: @has(:failed),
    has_passed: @words() >= words_for_a_pass
      and @has(:passed)
      and not @tests.any(test => test.measure is :balance and @verdict(test) == :skipped),
  }
}

// Says that these are one measure's tests. The pooled one comes first, and has the sums of the row.
// Then each chosen position has one, with its own number and its own tally.
pub spec fn are_tests_of_row(
  tests: [Test],
  measure: Measure,
  selection: Selection,
  row: [Tally],
) -> Bool {
  row.size == selection.positions.size
    and tests.size == 1 + row.size
    and (every test in tests { test.measure == measure })
    and tests[0].position is none
    and tests[0].tally.trials == row.sum(tally => tally.trials)
    and tests[0].tally.hits == row.sum(tally => tally.hits)
    and every rank, tally in row {
      tests[1 + rank].position is some(own)
        and own == selection.positions[rank]
        and tests[1 + rank].tally == tally
    }
}

// Says that these are the tests of each of the suite's measures in turn, and no others.
pub spec fn are_tests_of(tests: [Test], suite: Suite, totals: Tallies) -> Bool {
  per_measure = 1 + suite.selection.size()
  totals.rows.size == suite.measures.size
    and tests.size == suite.measures.size * per_measure
    and every index, measure in suite.measures {
      own = tests[index * per_measure..][..per_measure]
      are_tests_of_row(own, measure, suite.selection, totals.rows[index])
    }
}

fn tests_of_row(measure: Measure, selection: Selection, row: [Tally]) -> List<Test> {
  require row.size == selection.size()
  claim are_tests_of_row(result, measure, selection, row) and are_of_chosen(result, selection)

  var pooled = Tally {}
  for tally in row { pooled = pooled.plus(tally) }
  var tests: List<Test> = [Test { measure, position: none, tally: pooled }]
  for rank, tally in row {
    tests.push(Test { measure, position: selection.positions[rank], tally })
  }

  tests
}

fn tests_of(suite: Suite, totals: Tallies) -> List<Test> {
  require totals.rows.size == suite.measures.size
  require every row in totals.rows { row.size == suite.selection.size() }
  claim are_tests_of(result, suite, totals) and are_of_chosen(result, suite.selection)

  per_measure = 1 + suite.selection.size()
  var tests = List<Test>()
  tests.reserve(suite.measures.size * per_measure)
  for index, measure in suite.measures {
    invariant tests.size == index * per_measure

    tests.append(tests_of_row(measure, suite.selection, totals.rows[index]))
  }

  tests
}

// What the user asked for by name. A run that falls short of it can fail, but can't pass.
pub data Request { lags: List<Lag> = [], max_bytes: Size? = none }

// Says that this many bytes are enough for all that was asked for.
pub spec fn Request.is_met_by(self, bytes: Int, width: Width) -> Bool {
  (every lag in @lags { 8 * bytes >= (lag + 256) * width })
    and if @max_bytes is some(most) { bytes >= most }
}

// Returns how many whole words it takes for none of a lag's tests to be skipped, whichever bits are
// chosen.
pub fn words_needed(lag: Lag) -> Size { lag + verdicts.min_trials }

// Why no more of an input was read.
pub type Ending =
  | ran_out  // the input ended, or --max-bytes did
  | settled  // it has failed, and reading on isn't worth it
  | cut_off  // an earlier input failed, and the rest of this one is untested, so it can't pass

pub type Inspection {
  pub readonly suite: Suite,
  pub readonly odds: Odds,
  pub readonly inputs: InputCount,
  pub readonly request: Request,
  pub readonly outcomes: List<Outcome> = [],
  pub readonly ending: Ending? = none,

  // The report only explains these two rounds.
  pub readonly last: Round? = none,
  pub readonly first_failed: Round? = none,
}
  // Every round's limit allows for its own tests, for as many in each of the run's other inputs,
  // and for the rounds before it, but no more.
  claim every index, outcome in @outcomes {
    outcome.limit.just_allows_for(@odds, index + 1, @inputs * outcome.tried)
  }

  // No length of under 288 whole words counts toward a pass.
  claim every outcome in @outcomes {
    if outcome.has_passed { 8 * outcome.bytes >= 288 * @suite.selection.width }
  }

  claim if @last is some(round) { @outcomes.last() == round.outcome() }

  // The round that's kept as the first to fail is the earliest that did.
  claim match @first_failed {
    some(round) => any first in 0..@outcomes.size {
      @outcomes[first] == round.outcome()
        and @outcomes[first].has_failed
        and every earlier in 0..first { not @outcomes[earlier].has_failed }
    }
    none => every outcome in @outcomes { not outcome.has_failed }
  }

pub fn Inspection.new(
  take suite: Suite,
  odds: Odds,
  take request: Request = Request {},
  inputs: InputCount = 1,
) -> Inspection {
  Inspection { suite, odds, inputs, request }
}

pub spec fn Inspection.is_set_up_as(self, other: Inspection) -> Bool {
  @suite == other.suite
    and @odds == other.odds
    and @inputs == other.inputs
    and @request == other.request
}

pub fn Inspection.width(self) -> Width { @suite.selection.width }

// Judges the chosen bits' tallies in the input's first `bytes` bytes.
pub fn Inspection.add_round(edit self, bytes: Size, totals: Tallies) {
  claim @outcomes.size == (old @outcomes).size + 1
  claim @outcomes[..@outcomes.size - 1] == old @outcomes
  claim @last is some(round) and round.bytes == bytes and @outcomes.last() == round.outcome()
  claim @last is some(round)
    and round.selection == @suite.selection
    and are_tests_of(round.tests, @suite, totals)
  claim @is_set_up_as(old self) and @ending == old @ending

  // The first round to fail is kept whole, and is never replaced.
  claim @first_failed
    == if old @first_failed is none and @outcomes[@outcomes.size - 1].has_failed {
      @last
    } else {
      old @first_failed
    }

  @last = none  // This frees its tests before the new ones are made.
  tests = tests_of(@suite, totals)
  round = Round.new(@suite.selection, @odds, @inputs, @outcomes.size + 1, bytes, tests)
  outcome = round.outcome()
  if outcome.has_failed and @first_failed is none { @first_failed = round }
  @outcomes.push(outcome)
  @last = round
}

// The lengths begin at 512 words, and double. This is in bytes, and `index` counts from 0.
pub spec fn length_of_round(width: Width, index: Int) -> Int {
  claim result > 0
  claim if index >= 0 { result == (64 * width) << index }

  if index <= 0 { 512 * (width / 8) } else { 2 * length_of_round(width, index - 1) }
}

// Returns the length in bytes that the next round is for. The first is long enough to test the
// distances of up to `min_trials` words.
pub fn Inspection.next_length(self) -> Size {
  claim result == length_of_round(@width(), @outcomes.size)

  (2 * verdicts.min_trials * @width() / 8) << @outcomes.size
}

pub fn Inspection.end(edit self, ending: Ending) { @ending = ending }

pub fn Inspection.latest(self) -> read Round { @last else panic("the inspection has had a round") }

// Returns the index of the first round in which a test failed.
pub fn Inspection.first_trouble(self) -> Size? {
  claim match result {
    some(first) => first < @outcomes.size
      and @outcomes[first].has_failed
      and every earlier in 0..first { not @outcomes[earlier].has_failed }
    none => every outcome in @outcomes { not outcome.has_failed }
  }

  @outcomes.find_where(outcome => outcome.has_failed)
}

// Returns the last length, which is all that was read.
pub fn Inspection.bytes(self) -> Size { @outcomes.last()?.bytes else 0 }

// Returns the lags that were asked for and are too long to test, each once and shortest first.
pub fn Inspection.skipped_lags(self) -> List<Lag> {
  claim every lag: Lag {
    result.has(lag) == (@request.lags.has(lag) and 8 * @bytes() < (lag + 256) * @width())
  }

  claim every index in 1..result.size { result[index - 1] < result[index] }

  words = @bytes() / (@width() / 8)
  var lags = @request.lags.filter(lag => words < words_needed(lag)).sorted()
  lags.dedup()
  lags
}

// Returns the size that was asked for, if the input ended before it.
pub fn Inspection.unreached_size(self) -> Size? {
  most = try @request.max_bytes
  if @bytes() < most { most } else { none }
}

// Says whether some length would do for a pass, if nothing more had been asked for.
pub fn Inspection.has_passed_a_round(self) -> Bool { @outcomes.any(outcome => outcome.has_passed) }

pub fn Inspection.verdict(self) -> Verdict {
  claim (result == :failed) == any outcome in @outcomes { outcome.has_failed }
  claim if result != :failed {
    (result == :passed)
      == ((any outcome in @outcomes { outcome.has_passed })
        and @request.is_met_by(@bytes(), @width())
        and @ending != :cut_off)
  }

  if @first_trouble() is not none { return :failed }
  is_all_tested = @skipped_lags().is_empty() and @unreached_size() is none and @ending != :cut_off
  if @has_passed_a_round() and is_all_tested { :passed } else { :skipped }
}
