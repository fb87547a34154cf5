// Why a fold's correction is exact. Offsets here are in bits, unless they cut a slice.
part of folding

// How far apart a stretch's two halves are.
spec fn gap(stretch: [u8]) -> Int { 4 * (stretch.size - near_bytes) }

spec fn odd_bit(stretch: [u8], index: Int) -> Int {
  mismatch(stretch, index, stretch, index + gap(stretch))
}

// A running count of the odd bits, which are the differences at the gap's distance.
spec fn odd_bits(stretch: [u8], index: Int) -> Int {
  running(stretch, gap(stretch), index + gap(stretch))
}

// A running count of the differences in both halves.
spec fn in_halves(stretch: [u8], distance: Int, index: Int) -> Int {
  running(stretch, distance, index) + running(stretch, distance, index + gap(stretch))
}

// Says that these are the odd bits of the stretch's fold, from `from` on.
spec fn is_odd_of(odd: [u8], stretch: [u8], from: Int) -> Bool {
  every index in 0..8 * odd.size { bit_at(odd, index) == odd_bit(stretch, from + index) }
}

spec fn is_fold_of(fold: Fold, stretch: [u8], from: Int) -> Bool {
  opaque

  claim if result { from >= 0 and gap(stretch) > 0 }

  from >= 0
    and gap(stretch) > 0
    and same_bits(fold.first, 0, stretch, from, 8 * fold.first.size)
    and is_odd_of(fold.odd, stretch, from)
}

spec fn is_part_of(part: Fold, whole: Fold, at: Int) -> Bool {
  size = part.first.size
  0 <= at <= whole.first.size - size
    and part.first == whole.first[at..][..size]
    and part.odd == whole.odd[at..][..size]
}

// Where in a piece the bytes that are copied begin.
const copied_from = piece_bytes - 8 - copy_bytes

spec fn are_copies_of(copies: Fold, whole: Fold) -> Bool {
  whole.first.size == piece_bytes and every shift in 1..=4 {
    popcount.is_delayed(copies.first, whole.first[copied_from..], shift, copy_bytes)
      and popcount.is_delayed(copies.odd, whole.odd[copied_from..], shift, copy_bytes)
  }
}

spec fn is_partner(other: Fold, lag: Int, stretch: [u8], from: Int) -> Bool {
  if lag > 0 { return is_fold_of(other, stretch, from - 8 * lag) }
  same_bits(other.first, 0, stretch, from, 8 * other.first.size) and is_clear(other.odd)
}

proof fn piece_is_fold(stretch: [u8], at: Int, odd: [u8]) {
  spec half = (stretch.size - near_bytes) / 2

  require 0 <= at,
    0 < half,
    stretch.size % 2 == 0,
    half + at + piece_bytes <= stretch.size,
    odd.size == piece_bytes
  require every i in 0..piece_bytes { odd[i] == stretch[at + i] ^ stretch[half + at + i] }

  claim is_odd_of(odd, stretch, 8 * at)
  claim is_fold_of(Fold { first: stretch[at..][..piece_bytes], odd }, stretch, 8 * at)

  bits.xored_bytes_have_bits(stretch[at..][..piece_bytes], stretch[half + at..][..piece_bytes], odd)
}

proof fn part_is_fold(whole: Fold, at: Int, part: Fold, stretch: [u8], from: Int) {
  require is_fold_of(whole, stretch, from), is_part_of(part, whole, at)
  claim is_fold_of(part, stretch, from + 8 * at)
}

proof fn copy_has_bits(whole: [u8], copies: [u8], shift: Int, at: Int, part: [u8]) {
  spec start = (shift - 1) * copy_bytes + at

  require 1 <= shift <= 4, 0 <= at <= row_bytes, whole.size == piece_bytes
  require start + fold_bytes <= copies.size, part == copies[start..][..fold_bytes]
  require popcount.is_delayed(copies, whole[copied_from..], shift, copy_bytes)

  claim same_bits(part, 0, whole, 8 * (near_bytes - row_bytes + at) - shift, 8 * fold_bytes)

  bits.slice_has_bits(copies, start, fold_bytes)
}

proof fn copy_is_fold(
  whole: Fold,
  copies: Fold,
  shift: Int,
  at: Int,
  part: Fold,
  stretch: [u8],
  from: Int,
) {
  require 1 <= shift <= 4, 0 <= at <= row_bytes, part.first.size == fold_bytes
  require is_fold_of(whole, stretch, from), are_copies_of(copies, whole)
  require is_part_of(part, copies, (shift - 1) * copy_bytes + at)
  claim is_fold_of(part, stretch, from + 8 * (near_bytes - row_bytes + at) - shift)

  copy_has_bits(whole.first, copies.first, shift, at, part.first)
  copy_has_bits(whole.odd, copies.odd, shift, at, part.odd)
}

// Two parts of a fold count the differences at the distance between them, and their odd bits.
proof fn folds_count(
  own: Fold,
  i: Int,
  other: Fold,
  j: Int,
  skipped: Int,
  stretch: [u8],
  bit: Int,
  words: Int,
) {
  spec (distance, later, end) = (max(i - j, j - i), max(i, j), bit + 64 * words)

  require is_fold_of(own, stretch, i), is_fold_of(other, stretch, j - skipped), i != j
  require 0 <= bit < 64, 0 <= skipped, 0 <= words
  require 8 * words <= own.first.size, skipped + 64 * words <= 8 * other.first.size
  decreases words

  claim fold_count(own, other, skipped, bit, words)
    == in_halves(stretch, distance, later + end)
      - in_halves(stretch, distance, later + bit)
      + (odd_bits(stretch, i + end) - odd_bits(stretch, i + bit))
      - (odd_bits(stretch, j + end) - odd_bits(stretch, j + bit))

  if words > 0 {
    last = end - 64
    folds_count(own, i, other, j, skipped, stretch, bit, words - 1)
    bit_of_fold(other, stretch, j - skipped, skipped + last)
  }
}

proof fn bit_of_fold(fold: Fold, stretch: [u8], from: Int, index: Int) {
  require is_fold_of(fold, stretch, from), 0 <= index < 8 * fold.first.size
  claim bit_at(fold.first, index) == bit_at(stretch, from + index)
  claim bit_at(fold.odd, index) == odd_bit(stretch, from + index)
}

proof fn spare_lane_counts(own: Fold, other: Fold, stretch: [u8], from: Int, bit: Int, words: Int) {
  spec end = bit + 64 * words

  require is_fold_of(own, stretch, from), is_partner(other, 0, stretch, from)
  require 0 <= bit < 64, 0 <= words, 8 * words <= own.first.size, 8 * words <= other.first.size
  decreases words

  claim fold_count(own, other, 0, bit, words)
    == 2 * (odd_bits(stretch, from + end) - odd_bits(stretch, from + bit))

  if words > 0 { spare_lane_counts(own, other, stretch, from, bit, words - 1) }
}

// A running count of what a lane adds to its counter.
spec fn uncorrected(stretch: [u8], shape: Shape, lane: Lane, index: Int) -> Int {
  (distance, later) = (shape.distance(lane), index - shape.delay(lane))
  if distance == 0 { return 2 * odd_bits(stretch, index) }

  excess = odd_bits(stretch, later) - odd_bits(stretch, later - distance)
  in_halves(stretch, distance, later) + if shape is :short(_) { -excess } else { excess }
}

// Says that a counter has taken the stretch's fold from `from` up to `to`, after its history.
spec fn has_counted(
  before: Counter,
  after: Counter,
  shape: Shape,
  stretch: [u8],
  from: Int,
  to: Int,
) -> Bool {
  every lane in 0..4 {
    every bit in 0..64 {
      has_counted_at(before, after, shape, stretch, from, to, lane, bit)
    }
  }
}

spec fn has_counted_at(
  before: Counter,
  after: Counter,
  shape: Shape,
  stretch: [u8],
  from: Int,
  to: Int,
  lane: Lane,
  bit: Int,
) -> Bool {
  require 0 <= bit < 64

  after.total(lane, bit) - before.total(lane, bit)
    == uncorrected(stretch, shape, lane, near_bits + to + bit)
      - uncorrected(stretch, shape, lane, near_bits + from + bit)
}

spec fn have_counted(
  before: [Counter],
  after: [Counter],
  shapes: [Shape],
  stretch: [u8],
  from: Int,
  to: Int,
) -> Bool {
  before.size == shapes.size and after.size == shapes.size and every group, shape in shapes {
    has_counted(before[group], after[group], shape, stretch, from, to)
  }
}

const fold_words = fold_bytes / 8

proof fn short_group_counts(
  before: Counter,
  after: Counter,
  distance: groups.ShortBits,
  earlier: Fold,
  delayed: [Fold; 4],
  stretch: [u8],
  from: Int,
) {
  spec (start, to) = (from + near_bits, from + 8 * fold_bytes)

  require earlier.first.size == fold_bytes, is_fold_of(earlier, stretch, start - distance)
  require every lane, later in delayed {
    later.first.size == fold_bytes and is_fold_of(later, stretch, start - lane)
  }

  require every lane, later in delayed {
    every bit in 0..64 {
      after.total(lane, bit)
        == before.total(lane, bit) + fold_count(earlier, later, 0, bit, fold_words)
    }
  }

  claim has_counted(before, after, :short(distance), stretch, from, to)

  prove every lane in 0..4 {
    every bit in 0..64 {
      has_counted_at(before, after, :short(distance), stretch, from, to, lane, bit)
    }
  } by {
    folds_count(earlier, start - distance, delayed[lane], start - lane, 0, stretch, bit, fold_words)
  }
}

proof fn pairs_count(
  before: Counter,
  after: Counter,
  a: groups.PairBytes,
  b: groups.PairBytes,
  piece: Fold,
  back_a: Fold,
  back_b: Fold,
  stretch: [u8],
  from: Int,
) {
  spec (start, to) = (from + near_bits, from + 8 * fold_bytes)

  require piece.first.size == fold_bytes, is_fold_of(piece, stretch, start)
  require back_a.first.size == copy_bytes, is_fold_of(back_a, stretch, start - 8 * a)
  require back_b.first.size == copy_bytes, is_fold_of(back_b, stretch, start - 8 * b)
  require every lane, other in [back_a, back_a, back_b, back_b] {
    every bit in 0..64 {
      after.total(lane, bit)
        == before.total(lane, bit)
          + fold_count(piece, other, lane % 2 * popcount.row_bits, bit, fold_words)
    }
  }

  claim has_counted(before, after, :pairs(a, b), stretch, from, to)

  prove every lane in 0..4 {
    every bit in 0..64 {
      has_counted_at(before, after, :pairs(a, b), stretch, from, to, lane, bit)
    }
  } by {
    other = [back_a, back_a, back_b, back_b][lane]
    earlier = start - Shape.pairs(a, b).distance(lane)
    folds_count(
      piece,
      start,
      other,
      earlier,
      lane % 2 * popcount.row_bits,
      stretch,
      bit,
      fold_words,
    )
  }
}

proof fn lags_count(
  before: Counter,
  after: Counter,
  lags: [groups.NearBytes; 4],
  piece: Fold,
  others: [Fold; 4],
  stretch: [u8],
  from: Int,
) {
  spec (start, to) = (from + near_bits, from + 8 * fold_bytes)

  require piece.first.size == fold_bytes, is_fold_of(piece, stretch, start)
  require every lane, other in others {
    other.first.size == fold_bytes and is_partner(other, lags[lane], stretch, start)
  }

  require every lane, other in others {
    every bit in 0..64 {
      after.total(lane, bit)
        == before.total(lane, bit) + fold_count(piece, other, 0, bit, fold_words)
    }
  }

  claim has_counted(before, after, :lags(lags), stretch, from, to)

  prove every lane in 0..4 {
    every bit in 0..64 {
      has_counted_at(before, after, :lags(lags), stretch, from, to, lane, bit)
    }
  } by {
    if lags[lane] == 0 {
      spare_lane_counts(piece, others[lane], stretch, start, bit, fold_words)
    } else {
      folds_count(piece, start, others[lane], start - 8 * lags[lane], 0, stretch, bit, fold_words)
    }
  }
}

// Says that each item has gained its odd bit, from `from` on.
spec fn has_added_odd(before: [Int], after: [Int], stretch: [u8], from: Int) -> Bool {
  before.size == near_bits
    and after.size == near_bits
    and every at in 0..near_bits { after[at] == before[at] + odd_bit(stretch, from + at) }
}

proof fn edge_is_added(before: [Int], after: [Int], odd: [u8], at: Int, stretch: [u8], from: Int) {
  require 0 <= at, at + near_bytes <= odd.size, is_odd_of(odd, stretch, from)
  require before.size == near_bits, after.size == near_bits
  require every i in 0..near_bits { after[i] == before[i] + bit_at(odd[at..][..near_bytes], i) }
  claim has_added_odd(before, after, stretch, from + 8 * at)
}

// The odd bits that one column gains at the folds' starts, less those that it loses at their ends,
// if they're delayed as far as `at` in their history.
spec fn edge_gain(starts: [Int], ends: [Int], at: Int) -> Int {
  opaque

  decreases starts.size - at
  claim if starts == ends { result == 0 }

  if at < 0 or at >= starts.size or at >= ends.size { return 0 }
  starts[at] - ends[at] + edge_gain(starts, ends, at + 64)
}

// Says that `after` has taken the whole of a stretch.
spec fn has_taken(before: Folding, after: Folding, shapes: [Shape], stretch: [u8]) -> Bool {
  stretch.size > near_bytes
    and (stretch.size - near_bytes) % tile_bytes == 0
    and have_counted(before.counters, after.counters, shapes, stretch, 0, gap(stretch))
    and has_added_odd(before.before_starts, after.before_starts, stretch, 0)
    and has_added_odd(before.before_ends, after.before_ends, stretch, gap(stretch))
}

proof fn edges_gain(before: Folding, after: Folding, stretch: [u8], at: Int) {
  spec (edge, end) = (near_bits + at % 64, gap(stretch))

  require 0 <= at < near_bits + 64, end > 0
  require has_added_odd(before.before_starts, after.before_starts, stretch, 0)
  require has_added_odd(before.before_ends, after.before_ends, stretch, end)
  decreases near_bits + 64 - at

  claim edge_gain(after.before_starts, after.before_ends, at)
      - edge_gain(before.before_starts, before.before_ends, at)
    == (odd_bits(stretch, edge) - odd_bits(stretch, at))
      - (odd_bits(stretch, end + edge) - odd_bits(stretch, end + at))

  if at < near_bits { edges_gain(before, after, stretch, at + 64) }
}

spec fn odd_count(counters: [Counter], bit: Int) -> Int {
  require counters.size > 0, 0 <= bit < 64

  counters[counters.size - 1].total(3, bit).floor_div(2)
}

spec fn delayed_odd(counters: [Counter], starts: [Int], ends: [Int], delay: Int, bit: Int) -> Int {
  require counters.size > 0

  odd_count(counters, (bit - delay).floor_mod(64))
    + edge_gain(starts, ends, near_bits - delay + bit)
}

spec fn corrected(
  counters: [Counter],
  starts: [Int],
  ends: [Int],
  shape: Shape,
  group: Int,
  lane: Lane,
  bit: Int,
) -> Int {
  require 0 <= group < counters.size, 0 <= bit < 64

  later = delayed_odd(counters, starts, ends, shape.delay(lane), bit)
  earlier = delayed_odd(counters, starts, ends, shape.delay(lane) + shape.distance(lane), bit)
  counters[group].total(lane, bit)
    - if shape is :short(_) { earlier - later } else { later - earlier }
}

// The spare lane and the edges together count the odd bits of the fold at any delay.
proof fn delayed_odd_gains(
  before: Folding,
  after: Folding,
  arrangement: Arrangement,
  stretch: [u8],
  delay: Int,
  bit: Int,
) {
  spec start = near_bits - delay + bit

  require has_taken(before, after, arrangement.near, stretch), arrangement.ends_with_spare_lane()
  require 0 <= delay <= near_bits, 0 <= bit < 64

  claim delayed_odd(after.counters, after.before_starts, after.before_ends, delay, bit)
      - delayed_odd(before.counters, before.before_starts, before.before_ends, delay, bit)
    == odd_bits(stretch, start + gap(stretch)) - odd_bits(stretch, start)

  (spare, column) = (arrangement.near.size - 1, (bit - delay).floor_mod(64))
  prove has_counted_at(
    before.counters[spare],
    after.counters[spare],
    arrangement.near[spare],
    stretch,
    0,
    gap(stretch),
    3,
    column,
  )
  edges_gain(before, after, stretch, start)
}

proof fn correction_is_exact(
  before: Folding,
  after: Folding,
  arrangement: Arrangement,
  stretch: [u8],
  index: Int,
  column: Int,
) {
  require has_taken(before, after, arrangement.near, stretch), arrangement.ends_with_spare_lane()
  require 0 <= index < arrangement.shares.size, 0 <= column < 64
  claim if arrangement.shares[index] is Share { distance, delay, seat: :near(_, _) } {
    after.count(arrangement, index, column) - before.count(arrangement, index, column)
      == in_column(stretch, distance, column, 8 * stretch.size - delay)
        - in_column(stretch, distance, column, near_bits - delay)
  }

  if arrangement.shares[index] is Share { distance, delay, seat: :near(group, lane) } {
    bit = (column + delay).floor_mod(64)
    prove (column - (8 * stretch.size - delay)).floor_mod(64) == bit
    prove has_counted_at(
      before.counters[group],
      after.counters[group],
      arrangement.near[group],
      stretch,
      0,
      gap(stretch),
      lane,
      bit,
    )
    delayed_odd_gains(before, after, arrangement, stretch, delay, bit)
    delayed_odd_gains(before, after, arrangement, stretch, delay + distance, bit)
  }
}
