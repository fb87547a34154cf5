// Counts the measures that look back only a little way, which are most of them.
//
// Each stretch of input is folded in half, so that one comparison serves both halves. What that
// counts is off by the odd bits on each side of the comparison. But every measure sees the same odd
// bits, apart from a few at the ends, so they're counted once and allowed for at the finish.
import ./groups { Arrangement, near_bytes }
import ./popcount { Counter, Counts, Fold, copy_bytes, fold_bytes, row_bytes, tile_bytes }

const near_bits = 8 * near_bytes

// A piece of a fold, with its history.
const piece_bytes = near_bytes + fold_bytes

pub type Folding {
  counters: List<Counter>,  // one for each near group

  // How often each bit was odd, among those just before a fold's start, and just before its end.
  before_starts: List<Int> = List.filled(near_bits, 0),
  before_ends: List<Int> = List.filled(near_bits, 0),

  // The current piece's odd bits, and the delayed copies of its first half and of those.
  odd: List<u8> = List.filled(piece_bytes, 0),
  first_copies: List<u8> = List.filled(4 * copy_bytes, 0),
  odd_copies: List<u8> = List.filled(4 * copy_bytes, 0),
}

pub fn Folding.new(arrangement: Arrangement) -> Folding {
  Folding { counters: List.filled(arrangement.near.size, Counter.new()) }
}

// Counts some whole tiles, which come after `near_bytes` of their history.
pub fn Folding.add(edit self, arrangement: Arrangement, stretch: [u8], zeros: [u8]) {
  require stretch.size > near_bytes, (stretch.size - near_bytes) % tile_bytes == 0

  half = (stretch.size - near_bytes) / 2
  for at in 0..half by fold_bytes {
    first = stretch[at..][..piece_bytes]
    popcount.fold(first, stretch[half + at..][..piece_bytes], edit @odd)
    if at == 0 { popcount.add_bits(edit @before_starts, @odd[..near_bytes]) }
    @add_piece(arrangement, first, zeros[..fold_bytes])
  }

  popcount.add_bits(edit @before_ends, @odd[fold_bytes..])
}

// Adds each near measure's differences to its row.
pub fn Folding.finish(self, arrangement: Arrangement, edit rows: [Counts]) {
  // The spare lane has counted 2 for each odd bit.
  var odd = @counters[@counters.size - 1].counts(3)
  for edit count in odd { count /= 2 }

  for index, share in arrangement.shares {
    :near(group, lane) = share.seat else continue
    counted = @counters[group].counts(lane)
    later = @delayed(odd, share.delay)
    earlier = @delayed(odd, share.delay + share.distance)

    // Only a short group shares its earlier bits.
    sign = if arrangement.near[group] is :short(_) { -1 } else { 1 }
    for bit in 0..64 {
      excess = sign * (later[bit] - earlier[bit])
      rows[index][(bit - share.delay).floor_mod(64)] += counted[bit] - excess
    }
  }
}

// Given the counts of the folds' odd bits, returns what they'd be if each fold were delayed.
fn Folding.delayed(self, odd: Counts, bits: Size) -> Counts {
  var counts = [0; 64]
  for bit in 0..64 { counts[(bit + bits) % 64] = odd[bit] }
  for index, gained in @before_starts.last_items(bits) {
    counts[index % 64] += gained - @before_ends[near_bits - bits + index]
  }

  counts
}

fn Folding.add_piece(edit self, arrangement: Arrangement, first: [u8], zeros: [u8]) {
  popcount.delay(first.last_items(8 + copy_bytes), edit @first_copies)
  popcount.delay(@odd.last_items(8 + copy_bytes), edit @odd_copies)

  whole = Fold { first, odd: @odd }
  piece = whole.part(near_bytes, fold_bytes)
  copies = Fold { first: @first_copies, odd: @odd_copies }
  by_1 = copies.part(row_bytes, fold_bytes)
  by_2 = copies.part(copy_bytes + row_bytes, fold_bytes)
  by_3 = copies.part(2 * copy_bytes + row_bytes, fold_bytes)

  for number, shape in arrangement.near {
    edit counter = @counters[number]
    match shape {
      :short(bits) => {
        earlier = if bits % 8 == 0 {
          whole.part(near_bytes - bits / 8, fold_bytes)
        } else {
          copies.part(3 * copy_bytes + row_bytes - bits / 8, fold_bytes)
        }

        counter.add_folds(earlier, piece, by_1, by_2, by_3)
      }
      :pairs(a, b) => counter.add_pairs(
        piece,
        whole.part(near_bytes - a, copy_bytes),
        whole.part(near_bytes - b, copy_bytes),
      )
      :lags([a, b, c, d]) => counter.add_folds(
        piece,
        partner(whole, a, zeros),
        partner(whole, b, zeros),
        partner(whole, c, zeros),
        partner(whole, d, zeros),
      )
    }
  }
}

// For a spare lane, returns a fold with the first half on both sides. That differs from the piece
// just at its odd bits.
inline fn partner(whole: Fold, lag: Size, zeros: [u8]) -> Fold {
  earlier = whole.part(near_bytes - lag, fold_bytes)
  if lag == 0 { Fold { ..earlier, odd: zeros } } else { earlier }
}
