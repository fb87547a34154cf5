// Gives the tallies that the chosen bits would have if they were packed into words of their own.
//
// No bits are moved. Chosen bits that are up to two packed words apart are up to two words apart in
// the input, where every distance is counted at every position anyway. The longer distances are
// whole words in both. So each tally is among those of the whole words, and only has to be found.
import ./bits { bit_at }
import ./measures { Lag, Measure, PackedWidth, Plan, are_measures_for, measures_for }
import ./selection { Selection }
import ./tallies { Tallies, Tally, is_trial, trials_at }

part proofs/packing

// The measures to test, in order of distance. Unlike a plan's, these count chosen bits only.
pub data Suite { selection: Selection, measures: List<Measure> }

pub fn Suite.new(take selection: Selection, extra_lags: [Lag] = []) -> Suite {
  claim result.selection == old selection
  claim are_measures_for(result.measures, result.selection.size(), extra_lags)

  measures = measures_for(selection.size(), extra_lags)
  Suite { selection, measures }
}

// The chosen ones among the input's first `size` bits, packed together.
pub spec fn packed(selection: Selection, input: [u8], size: Int) -> List<Int> {
  opaque

  chosen = range_list(0, size).filter(index => selection.positions.has(index % selection.width))
  chosen.map(index => bit_at(input, index))
}

spec fn is_hit(measure: Measure, bits: [Int], index: Int) -> Bool {
  0 <= index < bits.size and is_trial(measure, index) and match measure {
    :balance => bits[index] == 1
    :transitions => bits[index] != bits[index - 1]
    :agreement(distance) => bits[index] == bits[index - distance]
  }
}

// This counts among the first `size` packed bits.
pub spec fn hits_at(
  measure: Measure,
  rank: Int,
  width: PackedWidth,
  bits: [Int],
  size: Int,
) -> Int {
  opaque

  range_list(0, size).count(index => index % width == rank and is_hit(measure, bits, index))
}

// Says that every tally equals a bit-by-bit count of the chosen bits of the input's first `bytes`
// bytes, once they're packed together.
pub spec fn are_tallies_of(totals: Tallies, suite: Suite, input: [u8], bytes: Int) -> Bool {
  totals.rows.size == suite.measures.size and every index, measure in suite.measures {
    is_row_of(totals.rows[index], measure, suite.selection, input, bytes)
  }
}

pub spec fn is_row_of(
  row: [Tally],
  measure: Measure,
  selection: Selection,
  input: [u8],
  bytes: Int,
) -> Bool {
  row.size == selection.size()
    and every rank, tally in row { is_tally_of(tally, measure, selection, rank, input, bytes) }
}

pub spec fn is_tally_of(
  tally: Tally,
  measure: Measure,
  selection: Selection,
  rank: Int,
  input: [u8],
  bytes: Int,
) -> Bool {
  bits = packed(selection, input, 8 * bytes)
  tally.trials == trials_at(measure, rank, selection.size(), bits.size)
    and tally.hits == hits_at(measure, rank, selection.size(), bits, bits.size)
}

pub spec fn have_same_chosen_bits(selection: Selection, a: [u8], b: [u8], size: Int) -> Bool {
  every index in 0..size {
    if selection.positions.has(index % selection.width) { bit_at(a, index) == bit_at(b, index) }
  }
}

// The harm: a tally that depends on a bit that was left out.
pub proof fn left_out_bits_change_no_tally(
  suite: Suite,
  a: [u8],
  b: [u8],
  bytes: Size,
  of_a: Tallies,
  of_b: Tallies,
) {
  require have_same_chosen_bits(suite.selection, a, b, 8 * bytes)
  require are_tallies_of(of_a, suite, a, bytes), are_tallies_of(of_b, suite, b, bytes)
  claim of_a == of_b
}

// Returns a row for each of the suite's measures, with a tally for each chosen position. `totals`
// are those of the plan for the same words and lags.
pub fn Suite.tallies(self, plan: Plan, totals: Tallies) -> Tallies {
  require plan.width == @selection.width
  claim every input: List<u8> {
    every bytes: Size {
      if totals.are_of(plan, input, bytes) { are_tallies_of(result, self, input, bytes) }
    }
  }

  var rows = List<List<Tally>>()
  for measure in @measures { rows.push(row_of(@selection, measure, plan, totals)) }
  Tallies { rows }
}

fn row_of(selection: Selection, measure: Measure, plan: Plan, totals: Tallies) -> List<Tally> {
  proved require plan.width == selection.width
  claim every input: List<u8> {
    every bytes: Size {
      if totals.are_of(plan, input, bytes) { is_row_of(result, measure, selection, input, bytes) }
    }
  }

  List.filled_by(selection.size(), rank => tally_at(selection, measure, rank, plan, totals))
}

fn tally_at(
  selection: Selection,
  measure: Measure,
  rank: Size,
  plan: Plan,
  totals: Tallies,
) -> Tally {
  proved require plan.width == selection.width, rank < selection.size()
  claim every input: List<u8> {
    every bytes: Size {
      if totals.are_of(plan, input, bytes) {
        is_tally_of(result, measure, selection, rank, input, bytes)
      }
    }
  }

  distance = selection.input_distance(rank, measure.distance())
  index = plan.measures.partition_point(each => each.distance() < distance)
  counted = plan.measures[index]
  if counted.distance() != distance { panic("the plan has every distance that the suite needs") }

  prove every input: List<u8> {
    every bytes: Size {
      is_same_count(selection, measure, counted, rank, input, 8 * bytes)
    }
  } by {
    packed_count_is_counted(selection, measure, counted, rank, input, 8 * bytes)
  }

  // Across a gap, the transitions are the trials in which the two bits didn't agree.
  tally = totals.rows[index][selection.positions[rank]]
  is_opposite = (measure is :agreement(_)) != (counted is :agreement(_))
  if is_opposite { Tally { ..tally, hits: tally.trials - tally.hits } } else { tally }
}
