// Counts the measures that look back only a little way, which are most of them.
//
// Each stretch of input is folded in half, so that one comparison serves both halves. What that
// counts is off by the odd bits on each side of the comparison. But every measure sees the same odd
// bits, apart from a few at the ends, so they're counted once and allowed for at the finish.
import ./bits { bit_at, in_column, is_clear, mismatch, running, same_bits }
import ./groups { Arrangement, Lane, Shape, Share, near_bytes }
import ./popcount {
  Counter, Counts, Fold, copy_bytes, fold_bytes, row_bytes, fold_count, tile_bytes,
}

part proofs/folding

const near_bits = 8 * near_bytes

// A piece of a fold, with its history.
const piece_bytes = near_bytes + fold_bytes

pub type Folding {
  counters: List<Counter>,  // one for each near group

  // How often each bit was odd, among those just before a fold's start, and just before its end.
  before_starts: List<Int> = List.filled(near_bits, 0),
  before_ends: List<Int> = List.filled(near_bits, 0),

  // The current piece's odd bits, and the delayed copies of its first half and of those.
  odd: List<u8> = List.filled(piece_bytes, 0),
  first_copies: List<u8> = List.filled(4 * copy_bytes, 0),
  odd_copies: List<u8> = List.filled(4 * copy_bytes, 0),
}
  claim @before_starts.size == near_bits and @before_ends.size == near_bits
  claim @odd.size == piece_bytes

// The count that `finish` would give a measure in one column.
pub spec fn Folding.count(self, arrangement: Arrangement, index: Int, column: Int) -> Int {
  opaque

  require 0 <= index < arrangement.shares.size

  if arrangement.shares[index].seat is :near(group, lane) and group < @counters.size {
    shape = arrangement.near[group]
    bit = (column + shape.delay(lane)).floor_mod(64)
    corrected(@counters, @before_starts, @before_ends, shape, group, lane, bit)
  } else {
    0
  }
}

pub fn Folding.new(arrangement: Arrangement) -> Folding {
  claim every index in 0..arrangement.shares.size {
    every column in 0..64 { result.count(arrangement, index, column) == 0 }
  }

  Folding { counters: List.filled(arrangement.near.size, Counter.new()) }
}

// Counts some whole tiles, which come after `near_bytes` of their history.
pub fn Folding.add(edit self, arrangement: Arrangement, stretch: [u8], zeros: [u8]) {
  require stretch.size > near_bytes, (stretch.size - near_bytes) % tile_bytes == 0
  require @counters.size == arrangement.near.size, arrangement.ends_with_spare_lane()
  proved require is_clear(zeros)

  // The correction is exact, so each near measure gains just its differences in those tiles.
  claim every index, share in arrangement.shares {
    every column in 0..64 {
      gain = @count(arrangement, index, column) - (old self).count(arrangement, index, column)
      gain
        == if share.seat is :near(_, _) {
          in_column(stretch, share.distance, column, 8 * stretch.size - share.delay)
            - in_column(stretch, share.distance, column, near_bits - share.delay)
        } else {
          0
        }
    }
  } by {
    correction_is_exact(old self, self, arrangement, stretch, index, column)
  }

  half = (stretch.size - near_bytes) / 2
  var at = 0
  while at < half {
    // The counters are off by the odd bits until the fold's end has been added too.
    invariant have_counted(old @counters, @counters, arrangement.near, stretch, 0, 8 * at)
    invariant if at == 0 {
      @before_starts == old @before_starts
    } else {
      has_added_odd(old @before_starts, @before_starts, stretch, 0)
        and is_odd_of(@odd, stretch, 8 * (at - fold_bytes))
    }

    first = stretch[at..][..piece_bytes]
    popcount.fold(first, stretch[half + at..][..piece_bytes], edit @odd)
    proof piece_is_fold(stretch, at, @odd)
    if at == 0 {
      popcount.add_bits(edit @before_starts, @odd[..near_bytes])
      proof edge_is_added(old @before_starts, @before_starts, @odd, 0, stretch, 0)
    }

    popcount.delay(first.last_items(8 + copy_bytes), edit @first_copies)
    popcount.delay(@odd.last_items(8 + copy_bytes), edit @odd_copies)
    whole = Fold { first, odd: @odd }
    copies = Fold { first: @first_copies, odd: @odd_copies }
    add_piece(
      edit @counters,
      arrangement.near,
      whole,
      copies,
      zeros[..fold_bytes],
      proof_only(stretch),
      proof_only(8 * at),
    )
    at += fold_bytes
  }

  popcount.add_bits(edit @before_ends, @odd[fold_bytes..])
  proof edge_is_added(
    old @before_ends,
    @before_ends,
    @odd,
    fold_bytes,
    stretch,
    8 * (half - fold_bytes),
  )
}

// Adds each near measure's differences to its row.
pub fn Folding.finish(self, arrangement: Arrangement, edit rows: [Counts]) {
  require rows.size == arrangement.shares.size
  claim every index, row in rows {
    every column in 0..64 {
      row[column] == (old rows)[index][column] + @count(arrangement, index, column)
    }
  }

  // The spare lane has counted 2 for each odd bit.
  var odd = @counters[@counters.size - 1].counts(3)
  for edit count in odd { count = count.floor_div(2) }

  for index, share in arrangement.shares {
    invariant every each, row in rows {
      every column in 0..64 {
        row[column]
          == (old rows)[each][column]
            + if each < index { @count(arrangement, each, column) } else { 0 }
      }
    }

    :near(group, lane) = share.seat else continue
    popcount.add_counts(edit rows[index], @differences(odd, arrangement.near[group], group, lane))
  }
}

// Returns a lane's counts, less what the odd bits added to them.
fn Folding.differences(self, odd: Counts, shape: Shape, group: Size, lane: Lane) -> Counts {
  require group < @counters.size
  proved require every bit in 0..64 { odd[bit] == odd_count(@counters, bit) }
  claim every column in 0..64 {
    bit = (column + shape.delay(lane)).floor_mod(64)
    result[column] == corrected(@counters, @before_starts, @before_ends, shape, group, lane, bit)
  }

  counted = @counters[group].counts(lane)
  later = @delayed(odd, shape.delay(lane))
  earlier = @delayed(odd, shape.delay(lane) + shape.distance(lane))

  // Only a short group shares its earlier bits.
  (shared, other) = if shape is :short(_) { (earlier, later) } else { (later, earlier) }
  var counts = [0; 64]
  for column in 0..64 {
    bit = (column + shape.delay(lane)).floor_mod(64)
    counts[column] = counted[bit] - (shared[bit] - other[bit])
  }

  counts
}

// Given the counts of the folds' odd bits, returns what they'd be if each fold were delayed.
fn Folding.delayed(self, odd: Counts, delay: Size) -> Counts {
  require delay <= near_bits
  claim every bit in 0..64 {
    result[bit]
      == odd[(bit - delay).floor_mod(64)]
        + edge_gain(@before_starts, @before_ends, near_bits - delay + bit)
  }

  var counts = [0; 64]
  for bit in 0..64 {
    var gained = 0, at = near_bits - delay + bit
    while at < near_bits {
      invariant gained + edge_gain(@before_starts, @before_ends, at)
        == edge_gain(@before_starts, @before_ends, near_bits - delay + bit)

      gained += @before_starts[at] - @before_ends[at]
      at += 64
    }

    counts[bit] = odd[(bit - delay).floor_mod(64)] + gained
  }

  counts
}

// `whole` is a piece of the stretch's fold, whose history begins at bit `from`. `copies` has its
// delayed copies.
fn add_piece(
  edit counters: [Counter],
  shapes: [Shape],
  whole: Fold,
  copies: Fold,
  zeros: [u8],
  stretch: ProofOnly<List<u8>>,
  from: ProofOnly<Int>,
) {
  require counters.size == shapes.size, whole.first.size == piece_bytes
  require copies.first.size == 4 * copy_bytes, zeros.size == fold_bytes
  proved require is_fold_of(whole, stretch, from), are_copies_of(copies, whole), is_clear(zeros)
  claim have_counted(old counters, counters, shapes, stretch, from, from + 8 * fold_bytes)

  piece = whole.part(near_bytes, fold_bytes)
  by_1 = copies.part(row_bytes, fold_bytes)
  by_2 = copies.part(copy_bytes + row_bytes, fold_bytes)
  by_3 = copies.part(2 * copy_bytes + row_bytes, fold_bytes)
  proof {
    part_is_fold(whole, near_bytes, piece, stretch, from)
    copy_is_fold(whole, copies, 1, row_bytes, by_1, stretch, from)
    copy_is_fold(whole, copies, 2, row_bytes, by_2, stretch, from)
    copy_is_fold(whole, copies, 3, row_bytes, by_3, stretch, from)
  }

  for number, shape in shapes {
    invariant every each in number..counters.size {
      identical(counters[each], (old counters)[each])
    }

    spec before = counters[number]
    edit counter = counters[number]
    match shape {
      :short(distance) => {
        earlier = if distance % 8 == 0 {
          whole.part(near_bytes - distance / 8, fold_bytes)
        } else {
          copies.part(3 * copy_bytes + row_bytes - distance / 8, fold_bytes)
        }

        proof if distance % 8 == 0 {
          part_is_fold(whole, near_bytes - distance / 8, earlier, stretch, from)
        } else {
          copy_is_fold(whole, copies, 4, row_bytes - distance / 8, earlier, stretch, from)
        }

        counter.add_folds(earlier, piece, by_1, by_2, by_3)
        proof short_group_counts(
          before,
          counter,
          distance,
          earlier,
          [piece, by_1, by_2, by_3],
          stretch,
          from,
        )
      }
      :pairs(a, b) => {
        back_a = whole.part(near_bytes - a, copy_bytes)
        back_b = whole.part(near_bytes - b, copy_bytes)
        counter.add_pairs(piece, back_a, back_b)
        proof {
          part_is_fold(whole, near_bytes - a, back_a, stretch, from)
          part_is_fold(whole, near_bytes - b, back_b, stretch, from)
          pairs_count(before, counter, a, b, piece, back_a, back_b, stretch, from)
        }
      }
      :lags(lags) => {
        a = partner(whole, lags[0], zeros, stretch, from)
        b = partner(whole, lags[1], zeros, stretch, from)
        c = partner(whole, lags[2], zeros, stretch, from)
        d = partner(whole, lags[3], zeros, stretch, from)
        counter.add_folds(piece, a, b, c, d)
        proof lags_count(before, counter, lags, piece, [a, b, c, d], stretch, from)
      }
    }
  }
}

// For a spare lane, returns a fold with the first half on both sides. That differs from the piece
// just at its odd bits.
inline fn partner(
  whole: Fold,
  lag: Size,
  zeros: [u8],
  stretch: ProofOnly<List<u8>>,
  from: ProofOnly<Int>,
) -> Fold {
  proved require is_fold_of(whole, stretch, from), is_clear(zeros)
  claim is_partner(result, lag, stretch, from + near_bits)

  earlier = whole.part(near_bytes - lag, fold_bytes)
  if lag == 0 { Fold { ..earlier, odd: zeros } } else { earlier }
}
