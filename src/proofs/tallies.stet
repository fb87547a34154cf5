// Why the counts by column give the tallies by position. The proofs go one bit at a time.
part of tallies

spec fn indexes_at(position: Int, width: PackedWidth, size: Int) -> Int {
  (size + width - 1 - position) / width
}

proof fn one_more_index(position: Int, width: PackedWidth, size: Int) {
  require 0 <= position < width, 0 <= size
  claim indexes_at(position, width, size + 1)
    == indexes_at(position, width, size) + Int(size % width == position)
}

pub proof fn one_more_trial(
  measure: Measure,
  position: Int,
  width: PackedWidth,
  input: [u8],
  size: Int,
) {
  spec is_here = size % width == position

  require 0 <= size

  claim trials_at(measure, position, width, size + 1)
    == trials_at(measure, position, width, size) + Int(is_here and is_trial(measure, size))
  claim hits_at(measure, position, width, input, size + 1)
    == hits_at(measure, position, width, input, size)
      + Int(is_here and is_hit(measure, input, size))
}

proof fn trials_are_paired_bits(measure: Measure, position: Int, width: PackedWidth, size: Int) {
  require 0 <= position < width, 0 <= size
  decreases size
  claim trials_at(measure, position, width, size)
    == indexes_at(position, width, size)
      - indexes_at(position, width, min(measure.distance(), size))

  if size > 0 {
    trials_are_paired_bits(measure, position, width, size - 1)
    one_more_trial(measure, position, width, [], size - 1)
    one_more_index(position, width, size - 1)
  }
}

// The total of this column and of the later ones that have the same position.
spec fn sum_from(counts: Counts, column: Int, width: Width) -> Int {
  decreases 128 - column

  if 0 <= column < 64 { counts[column] + sum_from(counts, column + width, width) } else { 0 }
}

spec fn in_columns(input: [u8], distance: Int, column: Int, width: Width, size: Int) -> Int {
  decreases 128 - column

  if column < 0 or column >= 64 { return 0 }
  in_column(input, distance, column, size)
    + in_columns(input, distance, column + width, width, size)
}

proof fn counts_add_up(
  counts: Counts,
  input: [u8],
  distance: Int,
  column: Int,
  width: Width,
  bytes: Int,
) {
  require are_counts_of(counts, distance, input, bytes)
  decreases 128 - column
  claim sum_from(counts, column, width) == in_columns(input, distance, column, width, 8 * bytes)

  if 0 <= column < 64 {
    counts_add_up(counts, input, distance, column + width, width, bytes)
  }
}

proof fn one_more_in_columns(input: [u8], distance: Int, column: Int, width: Width, size: Int) {
  spec is_here = size % 64 >= column and size % width == column % width

  require 0 <= column, 0 <= size, 0 <= distance
  decreases 128 - column

  claim in_columns(input, distance, column, width, 0) == 0
  claim in_columns(input, distance, column, width, size + 1)
    == in_columns(input, distance, column, width, size)
      + if is_here { difference(input, distance, size) } else { 0 }

  if column < 64 {
    one_more_in_columns(input, distance, column + width, width, size)
    bits.one_more_bit(input, distance, column, size)
  }
}

proof fn differences_give_hits(
  measure: Measure,
  position: Int,
  width: Width,
  input: [u8],
  size: Int,
) {
  spec found = in_columns(input, measure.distance(), position, width, size)

  require 0 <= position < width, 0 <= size
  decreases size

  claim hits_at(measure, position, width, input, size)
    == if measure is :agreement(_) {
      trials_at(measure, position, width, size) - found
    } else {
      found
    }

  one_more_in_columns(input, measure.distance(), position, width, max(size - 1, 0))
  if size > 0 {
    differences_give_hits(measure, position, width, input, size - 1)
    one_more_trial(measure, position, width, input, size - 1)
  }
}

pub proof fn trials_are_nearly_equal(
  measure: Measure,
  a: Int,
  b: Int,
  width: PackedWidth,
  size: Int,
) {
  require 0 <= a < width, 0 <= b < width, 0 <= size
  claim trials_at(measure, a, width, size) <= trials_at(measure, b, width, size) + 1

  trials_are_paired_bits(measure, a, width, size)
}

pub proof fn stuck_bit_hits_all_or_none(position: Int, width: Width, input: [u8], size: Int) {
  require 0 <= size, never_changes(position, width, input, size)
  decreases size
  claim hits_at(:balance, position, width, input, size)
    == if bit_at(input, position) == 1 { trials_at(:balance, position, width, size) } else { 0 }

  if size > 0 { stuck_bit_hits_all_or_none(position, width, input, size - 1) }
}

// A lag has a trial at a position in each word that reaches it, after the first `lag` words.
pub proof fn trials_of_lag(lag: measures.Lag, position: Int, width: Width, size: Int) {
  require 0 <= position < width, 0 <= size
  claim trials_at(:agreement(lag * width), position, width, size)
    == max((size + width - 1 - position) / width - lag, 0)

  trials_are_paired_bits(:agreement(lag * width), position, width, size)
}

// A measure that looks back 32 words or less has a trial at each position in every later word.
pub proof fn near_trials(measure: Measure, position: Int, width: PackedWidth, size: Int) {
  require 0 <= position < width, measure.distance() <= 32 * width, size >= 288 * width
  claim trials_at(measure, position, width, size) >= 256

  trials_are_paired_bits(measure, position, width, size)
}
