// An inspection is a round at each doubling length of one input, and the verdict that they come to.
import ./measures { Lag, Width }
import ./packing { Suite }
import ./rounds { InputCount, Outcome, Round }
import ./tallies { Tallies }
import ./verdicts { Odds, Verdict }

// What the user asked for by name. A run that falls short of it can fail, but can't pass.
pub data Request { lags: List<Lag> = [], max_bytes: Size? = none }

// Says that this many bytes are enough for all that was asked for.
pub spec fn Request.is_met_by(self, bytes: Int, width: Width) -> Bool {
  (every lag in @lags { 8 * bytes >= (lag + 256) * width })
    and if @max_bytes is some(most) { bytes >= most }
}

// Returns how many whole words it takes for none of a lag's tests to be skipped, whichever bits are
// chosen.
pub fn words_needed(lag: Lag) -> Size { lag + verdicts.min_trials }

// Why no more of an input was read.
pub type Ending =
  | ran_out  // the input ended, or --max-bytes did
  | settled  // it has failed, and reading on isn't worth it
  | cut_off  // an earlier input failed, and the rest of this one is untested, so it can't pass

pub type Inspection {
  pub readonly suite: Suite,
  pub readonly odds: Odds,
  pub readonly inputs: InputCount,
  pub readonly request: Request,
  pub readonly outcomes: List<Outcome> = [],
  pub readonly ending: Ending? = none,

  // The report only explains these two rounds.
  pub readonly last: Round? = none,
  pub readonly first_failed: Round? = none,
}
  // Every round's limit allows for its own tests, for as many in each of the run's other inputs,
  // and for the rounds before it, but no more.
  claim every index, outcome in @outcomes {
    outcome.limit.just_allows_for(@odds, index + 1, @inputs * outcome.tried)
  }

  // No length of under 288 whole words counts toward a pass.
  claim every outcome in @outcomes {
    if outcome.verdict == :passed { 8 * outcome.bytes >= 288 * @suite.selection.width }
  }

  claim if @last is some(round) { @outcomes.last() == round.outcome() }

  // The round that's kept as the first to fail is the earliest that did.
  claim match @first_failed {
    some(round) => any first in 0..@outcomes.size {
      @outcomes[first] == round.outcome()
        and @outcomes[first].verdict == :failed
        and every earlier in 0..first { @outcomes[earlier].verdict != :failed }
    }
    none => every outcome in @outcomes { outcome.verdict != :failed }
  }

pub fn Inspection.new(
  take suite: Suite,
  odds: Odds,
  take request: Request = Request {},
  inputs: InputCount = 1,
) -> Inspection {
  Inspection { suite, odds, inputs, request }
}

pub spec fn Inspection.is_set_up_as(self, other: Inspection) -> Bool {
  @suite == other.suite
    and @odds == other.odds
    and @inputs == other.inputs
    and @request == other.request
}

pub fn Inspection.width(self) -> Width { @suite.selection.width }

// Judges the chosen bits' tallies in the input's first `bytes` bytes.
pub fn Inspection.add_round(edit self, bytes: Size, totals: Tallies) {
  claim @outcomes.size == (old @outcomes).size + 1
  claim @outcomes[..@outcomes.size - 1] == old @outcomes
  claim @last is some(round) and round.bytes == bytes and @outcomes.last() == round.outcome()
  claim @last is some(round)
    and round.selection == @suite.selection
    and rounds.are_tests_of(round.tests, @suite, totals)
  claim @is_set_up_as(old self) and @ending == old @ending

  // The first round to fail is kept whole, and is never replaced.
  claim @first_failed
    == if old @first_failed is none and @outcomes[@outcomes.size - 1].verdict == :failed {
      @last
    } else {
      old @first_failed
    }

  @last = none  // This frees its tests before the new ones are made.
  tests = rounds.tests_of(@suite, totals)
  round = Round.new(@suite.selection, @odds, @inputs, @outcomes.size + 1, bytes, tests)
  outcome = round.outcome()
  if outcome.verdict == :failed and @first_failed is none { @first_failed = round }
  @outcomes.push(outcome)
  @last = round
}

// The lengths begin at 512 words, and double. This is in bytes, and `index` counts from 0.
pub spec fn length_of_round(width: Width, index: Int) -> Int {
  claim result > 0
  claim if index >= 0 { result == (64 * width) << index }

  if index <= 0 { 512 * (width / 8) } else { 2 * length_of_round(width, index - 1) }
}

// Returns the length in bytes that the next round is for. The first is long enough to test the
// distances of up to `min_trials` words.
pub fn Inspection.next_length(self) -> Size {
  claim result == length_of_round(@width(), @outcomes.size)

  (2 * verdicts.min_trials * @width() / 8) << @outcomes.size
}

pub fn Inspection.end(edit self, ending: Ending) { @ending = ending }

pub fn Inspection.latest(self) -> read Round { @last else panic("the inspection has had a round") }

// Returns the last length, which is all that was read.
pub fn Inspection.bytes(self) -> Size { @outcomes.last()?.bytes else 0 }

// Returns the lags that were asked for and are too long to test, each once and shortest first.
pub fn Inspection.skipped_lags(self) -> List<Lag> {
  claim every lag: Lag {
    result.has(lag) == (@request.lags.has(lag) and 8 * @bytes() < (lag + 256) * @width())
  }

  claim every index in 1..result.size { result[index - 1] < result[index] }

  words = @bytes() / (@width() / 8)
  var lags = @request.lags.filter(lag => words < words_needed(lag)).sorted()
  lags.dedup()
  lags
}

// Returns the size that was asked for, if the input ended before it.
pub fn Inspection.unreached_size(self) -> Size? {
  most = try @request.max_bytes
  if @bytes() < most { most } else { none }
}

// Says whether some length would do for a pass, if nothing more had been asked for.
pub fn Inspection.has_passed_a_round(self) -> Bool {
  @outcomes.any(outcome => outcome.verdict == :passed)
}

pub fn Inspection.verdict(self) -> Verdict {
  claim (result == :failed) == any outcome in @outcomes { outcome.verdict == :failed }
  claim (result == :failed) == (@first_failed is not none)
  claim if result != :failed {
    (result == :passed)
      == ((any outcome in @outcomes { outcome.verdict == :passed })
        and @request.is_met_by(@bytes(), @width())
        and @ending != :cut_off)
  }

  if @first_failed is not none { return :failed }
  is_all_tested = @skipped_lags().is_empty() and @unreached_size() is none and @ending != :cut_off
  if @has_passed_a_round() and is_all_tested { :passed } else { :skipped }
}
