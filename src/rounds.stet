// A round runs every test on the input so far. An inspection is a round at each doubling length.
import ./measures { Measure, Plan, Position, Width }
import ./tallies { Tallies, Tally }
import ./verdicts { Limit, Odds, RoundNumber, Verdict }

// One measure at one position. If the position is none, the test pools them all, which finds a
// faint and widespread fault sooner.
pub data Test { measure: Measure, position: Position?, tally: Tally }

fn Test.positions_covered(self, width: Width) -> Size {
  if @position is none { width } else { 1 }
}

pub type Round {
  pub readonly bytes: Size,
  pub readonly width: Width,
  pub readonly tests: List<Test>,
  pub readonly limit: Limit,
}

fn Round.new(
  width: Width,
  odds: Odds,
  number: RoundNumber,
  bytes: Size,
  take tests: List<Test>,
) -> Round {
  claim result.bytes == bytes and result.width == width and result.tests == old tests
  claim result.limit.allows_for(odds, number, result.tried())

  tried = tests.count(test => verdicts.has_enough_data(test.tally, test.positions_covered(width)))
  Round { bytes, width, tests, limit: Limit.adjusted(odds, number, tried) }
}

pub fn Round.verdict(self, test: Test) -> Verdict {
  claim (result == :skipped)
    == (test.tally.trials < if test.position is none { 256 * @width } else { 256 })
  claim if result != :skipped { (result == :failed) == @limit.is_exceeded_by(test.tally) }

  @limit.judge(test.tally, test.positions_covered(@width))
}

pub fn Round.count(self, verdict: Verdict) -> Size {
  @tests.count(test => @verdict(test) == verdict)
}

pub fn Round.tried(self) -> Size { @tests.count(test => @verdict(test) != :skipped) }

pub fn Round.has(self, verdict: Verdict) -> Bool { @tests.any(test => @verdict(test) == verdict) }

// What's remembered of every round. Its tests take half a megabyte, so they aren't all kept.
pub data Outcome { bytes: Size, limit: Limit, tried: Size, has_failed: Bool, has_passed: Bool }

fn Round.outcome(self) -> Outcome {
  claim result.bytes == @bytes and result.limit == @limit and result.tried == @tried()
  claim result.has_failed == any test in @tests { @verdict(test) == :failed }
  claim result.has_passed == any test in @tests { @verdict(test) == :passed }

  Outcome {
    bytes: @bytes,
    limit: @limit,
    tried: @tried(),
    has_failed: @has(:failed),
    has_passed: @has(:passed),
  }
}

fn tests_of(plan: Plan, totals: Tallies) -> List<Test> {
  var tests = List<Test>()
  tests.reserve(plan.measures.size * (plan.width + 1))
  for index, measure in plan.measures {
    var pooled = Tally {}
    for tally in totals.rows[index] { pooled = pooled.plus(tally) }
    tests.push(Test { measure, position: none, tally: pooled })
    for position, tally in totals.rows[index] { tests.push(Test { measure, position, tally }) }
  }

  tests
}

pub type Inspection {
  pub readonly plan: Plan,
  pub readonly odds: Odds,
  pub readonly outcomes: List<Outcome> = [],

  // The report only explains these two rounds.
  last: Round? = none,
  pub readonly first_failed: Round? = none,
}
  // Every round's limit allows for its own tests, and for the rounds before it.
  claim every index, outcome in @outcomes {
    outcome.limit.allows_for(@odds, index + 1, outcome.tried)
  }

  // The round that's kept as the first to fail is the earliest that did.
  claim match @first_failed {
    some(round) => any first in 0..@outcomes.size {
      @outcomes[first] == round.outcome()
        and @outcomes[first].has_failed
        and every earlier in 0..first { not @outcomes[earlier].has_failed }
    }
    none => every outcome in @outcomes { not outcome.has_failed }
  }

pub fn Inspection.new(take plan: Plan, odds: Odds) -> Inspection { Inspection { plan, odds } }

// Judges the tallies of the input's first `bytes` bytes.
pub fn Inspection.add_round(edit self, bytes: Size, totals: Tallies) {
  claim @outcomes.size == (old @outcomes).size + 1
  claim @outcomes[..@outcomes.size - 1] == old @outcomes
  claim @last is some(round) and round.bytes == bytes and @outcomes.last() == round.outcome()

  @last = none  // This frees its tests before the new ones are made.
  round = Round.new(@plan.width, @odds, @outcomes.size + 1, bytes, tests_of(@plan, totals))
  outcome = round.outcome()
  if outcome.has_failed and @first_failed is none { @first_failed = round }
  @outcomes.push(outcome)
  @last = round
}

// Returns the length in bytes that the next round is for. The first is long enough to test the
// distances of up to `min_trials` words.
pub fn Inspection.next_length(self) -> Size {
  (2 * verdicts.min_trials * @plan.width / 8) << @outcomes.size
}

pub fn Inspection.latest(self) -> read Round { @last else panic("the inspection has had a round") }

// Returns the index of the first round in which a test failed.
pub fn Inspection.first_trouble(self) -> Size? {
  claim match result {
    some(first) => first < @outcomes.size
      and @outcomes[first].has_failed
      and every earlier in 0..first { not @outcomes[earlier].has_failed }
    none => every outcome in @outcomes { not outcome.has_failed }
  }

  @outcomes.find_where(outcome => outcome.has_failed)
}

pub fn Inspection.verdict(self) -> Verdict {
  claim (result == :failed) == any outcome in @outcomes { outcome.has_failed }
  claim if result != :failed {
    (result == :passed) == any outcome in @outcomes { outcome.has_passed }
  }

  if @first_trouble() is not none { return :failed }
  if @outcomes.any(outcome => outcome.has_passed) { :passed } else { :skipped }
}
