// A round runs every test on the input so far. An inspection is a round at each doubling length.
import ./measures { Measure, Plan, Position, Width }
import ./tallies { Tallies, Tally }
import ./verdicts { Limit, Odds, RoundNumber, Verdict }

// One measure at one position. If the position is none, the test pools them all, which finds a
// faint and widespread fault sooner.
pub data Test { measure: Measure, position: Position?, tally: Tally }

fn Test.positions_covered(self, width: Width) -> Size {
  if @position is none { width } else { 1 }
}

pub type Round {
  pub readonly bytes: Size,
  pub readonly width: Width,
  pub readonly tests: List<Test>,
  pub readonly limit: Limit,
}

fn Round.new(
  width: Width,
  odds: Odds,
  number: RoundNumber,
  bytes: Size,
  take tests: List<Test>,
) -> Round {
  claim result.bytes == bytes and result.width == width and result.tests == old tests
  claim result.limit.allows_for(odds, number, result.tried())

  tried = tests.count(test => verdicts.has_enough_data(test.tally, test.positions_covered(width)))
  Round { bytes, width, tests, limit: Limit.adjusted(odds, number, tried) }
}

pub fn Round.verdict(self, test: Test) -> Verdict {
  claim (result == :skipped)
    == (test.tally.trials < if test.position is none { 256 * @width } else { 256 })
  claim if result != :skipped { (result == :failed) == @limit.is_exceeded_by(test.tally) }

  @limit.judge(test.tally, test.positions_covered(@width))
}

pub fn Round.count(self, verdict: Verdict) -> Size {
  @tests.count(test => @verdict(test) == verdict)
}

pub fn Round.tried(self) -> Size { @tests.count(test => @verdict(test) != :skipped) }

pub fn Round.has(self, verdict: Verdict) -> Bool { @tests.any(test => @verdict(test) == verdict) }

fn tests_of(plan: Plan, totals: Tallies) -> List<Test> {
  var tests = List<Test>()
  for index, measure in plan.measures {
    var pooled = Tally {}
    for tally in totals.rows[index] { pooled = pooled.plus(tally) }
    tests.push(Test { measure, position: none, tally: pooled })
    for position, tally in totals.rows[index] { tests.push(Test { measure, position, tally }) }
  }

  tests
}

pub type Inspection {
  pub readonly plan: Plan,
  pub readonly odds: Odds,
  pub readonly rounds: List<Round>,
}
  // Every round's limit allows for its own tests, and for the rounds before it.
  claim every index, round in @rounds { round.limit.allows_for(@odds, index + 1, round.tried()) }

pub fn Inspection.new(take plan: Plan, odds: Odds) -> Inspection {
  Inspection { plan, odds, rounds: [] }
}

// Judges the tallies of the input's first `bytes` bytes.
pub fn Inspection.add_round(edit self, bytes: Size, totals: Tallies) {
  claim @rounds.size == (old @rounds).size + 1 and @rounds[..@rounds.size - 1] == old @rounds

  @rounds.push(Round.new(@plan.width, @odds, @rounds.size + 1, bytes, tests_of(@plan, totals)))
}

// Returns the length in bytes that the next round is for. The first is long enough to test the
// distances of up to `min_trials` words.
pub fn Inspection.next_length(self) -> Size {
  (2 * verdicts.min_trials * @plan.width / 8) << @rounds.size
}

pub fn Inspection.latest(self) -> read Round {
  require @rounds.size > 0

  @rounds[@rounds.size - 1]
}

// Returns the index of the first round in which a test failed.
pub fn Inspection.first_trouble(self) -> Size? {
  claim match result {
    some(first) => first < @rounds.size
      and @rounds[first].has(:failed)
      and every earlier in 0..first { not @rounds[earlier].has(:failed) }
    none => every round in @rounds { not round.has(:failed) }
  }

  @rounds.find_where(round => round.has(:failed))
}

pub fn Inspection.verdict(self) -> Verdict {
  claim (result == :failed) == any round in @rounds { round.has(:failed) }
  claim if result != :failed {
    (result == :passed) == any round in @rounds { round.has(:passed) }
  }

  if @first_trouble() is not none { return :failed }
  if @rounds.any(round => round.has(:passed)) { :passed } else { :skipped }
}
