// Decides whether a tally is too far from one half to be chance.
//
// For fair and independent bits, each measure's hits are like the heads in `trials` tosses of a
// coin. Let the excess be the hits less the misses. By Hoeffding's inequality, which holds for any
// number of tosses, the chance that excess^2 > 2 ln(2) * trials * strictness is at most
// 2 / 2^strictness. All of it is done in whole numbers, so no verdict depends on rounding.
import ./tallies { Tally }

part proofs/verdicts

// A test needs this many trials at each position that it covers.
pub const min_trials = 256

// 2 ln(2) in thousandths, rounded up.
const two_ln_two = 1387

// A good generator may fail at most one run in this many.
pub type Odds = Int where 2 <= it <= 1_000_000_000_000, "must be from 2 to 1000000000000"

// Which of the doubling lengths this is, counting from 1.
pub type RoundNumber = Int where 1 <= it <= 64

pub type Strictness = Int where 1 <= it <= 128
pub type Verdict = passed | failed | skipped

// Returns the verdict on a generator, given the verdict on each of its files.
pub fn overall(of_files: [Verdict]) -> Verdict {
  require of_files.size > 0
  claim (result == :failed) == any verdict in of_files { verdict == :failed }
  claim (result == :passed) == every verdict in of_files { verdict == :passed }

  if of_files.has(:failed) { :failed } else if of_files.has(:skipped) { :skipped } else { :passed }
}

pub data Limit { strictness: Strictness }

// Round n may use 1/(n(n+1)) of the chance of a false alarm, since those shares add up to less than
// 1 however long the input is. Its tests get equal parts of that.
pub fn Limit.adjusted(odds: Odds, round: RoundNumber, tests: Size) -> Limit {
  claim result.just_allows_for(odds, round, tests)

  needed = 2 * i128(odds) * (round * (round + 1)) * tests
  var strictness = 1, power: i128 = 2
  while power < needed {
    invariant 1 <= strictness <= 111 and power == power_of_two(strictness)

    // Every looser limit has been tried, and wasn't enough.
    invariant strictness == 1 or power_of_two(strictness - 1) < needed

    strictness += 1
    power *= 2
  }

  Limit { strictness }
}

pub spec fn power_of_two(n: Int) -> Int {
  claim result > 0

  if n <= 0 { 1 } else { 2 * power_of_two(n - 1) }
}

// Says that tests * (2 / 2^strictness) <= 1 / (odds * round * (round + 1)).
pub spec fn Limit.allows_for(self, odds: Int, round: Int, tests: Int) -> Bool {
  2 * odds * (round * (round + 1)) * tests <= power_of_two(@strictness)
}

// Says that the limit is strict enough, and the next looser one isn't. One that was stricter than
// it had to be would let a faulty generator pass.
pub spec fn Limit.just_allows_for(self, odds: Int, round: Int, tests: Int) -> Bool {
  @allows_for(odds, round, tests)
    and (@strictness == 1
      or not Limit { strictness: @strictness - 1 }.allows_for(odds, round, tests))
}

// Hoeffding's bound on the chance that any of so many tests raises a false alarm, in 2^128ths.
pub spec fn Limit.risk(self, tests: Int) -> Int { tests * 2 * power_of_two(128 - @strictness) }

// `positions` is the number of bit positions that went into the tally.
pub fn has_enough_data(tally: Tally, positions: Size) -> Bool {
  require 1 <= positions <= 64

  tally.trials >= min_trials * positions
}

pub fn Limit.judge(self, tally: Tally, positions: Size) -> Verdict {
  require 1 <= positions <= 64
  claim (result == :skipped) == (tally.trials < 256 * positions)
  claim if result != :skipped { (result == :failed) == @is_exceeded_by(tally) }

  // However strict the limit is, a stuck bit never passes, and an even split never fails.
  claim if tally.hits == 0 or tally.hits == tally.trials { result != :passed }
  claim if -1 <= 2 * tally.hits - tally.trials <= 1 { result != :failed }

  if not has_enough_data(tally, positions) { return :skipped }

  excess = i128(2 * tally.hits - tally.trials)
  bound = i128(tally.trials) * (two_ln_two * @strictness)
  if 1000 * (excess * excess) > bound { :failed } else { :passed }
}

pub spec fn Limit.is_exceeded_by(self, tally: Tally) -> Bool {
  misses = tally.trials - tally.hits
  1000 * ((tally.hits - misses) * (tally.hits - misses)) > 1387 * @strictness * tally.trials
}

// The limit in standard deviations. This and `sigmas` are only for the report.
pub fn Limit.sigmas(self) -> F64 { (F64(two_ln_two * @strictness) / 1000.0).sqrt() }

// Returns how many standard deviations the hits are from one half, in either direction.
pub fn sigmas(tally: Tally) -> F64 {
  require tally.trials > 0

  F64(2 * tally.hits - tally.trials).abs() / F64(tally.trials).sqrt()
}
