// Turns the counts of differing bits into each measure's trials and hits at each position.
import ./bits { bit_at, difference, in_column }
import ./counting { Differences }
import ./measures { Measure, PackedWidth, Plan, Position, Width }
import ./popcount { Counts }

part proofs/tallies

// How many bits were looked at, and how many of them were what the measure counts.
pub data Tally { trials: Size = 0, hits: Size = 0 } where hits <= trials

pub fn Tally.plus(self, other: Tally) -> Tally {
  Tally { trials: @trials + other.trials, hits: @hits + other.hits }
}

// A row for each measure, with a tally for each position, or each chosen one.
pub data Tallies { rows: List<List<Tally>> }

// The bit-by-bit count, which all the rest is proved against. A bit is a trial if the input reaches
// back to the one that it's compared with.
pub spec fn is_trial(measure: Measure, index: Int) -> Bool {
  match measure {
    :balance => true
    :transitions => index >= 1
    :agreement(distance) => index >= distance
  }
}

pub spec fn is_hit(measure: Measure, input: [u8], index: Int) -> Bool {
  is_trial(measure, index) and match measure {
    :balance => bit_at(input, index) == 1
    :transitions => bit_at(input, index) != bit_at(input, index - 1)
    :agreement(distance) => bit_at(input, index) == bit_at(input, index - distance)
  }
}

// These two count among the input's first `size` bits.
pub spec fn trials_at(measure: Measure, position: Int, width: PackedWidth, size: Int) -> Int {
  opaque

  range_list(0, size).count(index => index % width == position and is_trial(measure, index))
}

pub spec fn hits_at(
  measure: Measure,
  position: Int,
  width: PackedWidth,
  input: [u8],
  size: Int,
) -> Int {
  opaque

  range_list(0, size).count(index => index % width == position and is_hit(measure, input, index))
}

pub spec fn never_changes(position: Int, width: Width, input: [u8], size: Int) -> Bool {
  every index in 0..size {
    if index % width == position { bit_at(input, index) == bit_at(input, position) }
  }
}

// Says that every tally equals a bit-by-bit count of the input's first `bytes` bytes.
pub spec fn Tallies.are_of(self, plan: Plan, input: [u8], bytes: Int) -> Bool {
  @rows.size == plan.measures.size and every index, measure in plan.measures {
    is_row_of(@rows[index], measure, plan.width, input, bytes)
  }
}

pub spec fn is_row_of(
  row: [Tally],
  measure: Measure,
  width: Width,
  input: [u8],
  bytes: Int,
) -> Bool {
  row.size == width and every position, tally in row {
    tally.trials == trials_at(measure, position, width, 8 * bytes)
      and tally.hits == hits_at(measure, position, width, input, 8 * bytes)
  }
}

// `differences` has the counts for the input's first `bytes` bytes.
pub fn Tallies.of(plan: Plan, bytes: Size, differences: Differences) -> Tallies {
  require differences.rows.size == plan.measures.size

  // A span or a job that was lost between cores, or counted twice, stops the program here.
  require differences.bytes == bytes
  claim every input: List<u8> {
    if every index, measure in plan.measures {
      are_counts_of(differences.rows[index], measure.distance(), input, bytes)
    } {
      result.are_of(plan, input, bytes)
    }
  }

  var rows = List<List<Tally>>()
  for index, measure in plan.measures {
    rows.push(row_of(measure, plan.width, bytes, differences.rows[index]))
  }

  Tallies { rows }
}

// Says that each column has its differences among the input's first `bytes` bytes.
pub spec fn are_counts_of(counts: Counts, distance: Int, input: [u8], bytes: Int) -> Bool {
  every column, count in counts { count == in_column(input, distance, column, 8 * bytes) }
}

fn row_of(measure: Measure, width: Width, bytes: Size, counts: Counts) -> List<Tally> {
  claim every input: List<u8> {
    if are_counts_of(counts, measure.distance(), input, bytes) {
      is_row_of(result, measure, width, input, bytes)
    }
  }

  List.filled_by(width, position => tally_at(measure, position, width, bytes, counts))
}

fn tally_at(
  measure: Measure,
  position: Position,
  width: Width,
  bytes: Size,
  counts: Counts,
) -> Tally {
  require position < width
  claim result.trials == trials_at(measure, position, width, 8 * bytes)
  claim every input: List<u8> {
    if are_counts_of(counts, measure.distance(), input, bytes) {
      result.hits == hits_at(measure, position, width, input, 8 * bytes)
    }
  } by {
    counts_add_up(counts, input, measure.distance(), position, width, bytes)
    differences_give_hits(measure, position, width, input, 8 * bytes)
  }

  // The first bits of the input have nothing to be compared with.
  unpaired = min(measure.distance(), 8 * bytes)
  trials = bits_at(position, width, 8 * bytes) - bits_at(position, width, unpaired)
  proof trials_are_paired_bits(measure, position, width, 8 * bytes)

  var found = 0, column: Size = position
  while column < 64 {
    invariant found + sum_from(counts, column, width) == sum_from(counts, position, width)

    found += counts[column]
    column += width
  }

  Tally { trials, hits: if measure is :agreement(_) { trials - found } else { found } }
}

// Returns how many of the input's first `size` bits are at a position.
fn bits_at(position: Position, width: Width, size: Size) -> Size {
  require position < width
  claim result == indexes_at(position, width, size)

  size / width + Int(position < size % width)
}
