// Why the near groups, the far groups and the words between them count each difference once.
part of counting

// The offset of the first tile that a group counts for a measure.
spec fn first_whole_tile(share: Share) -> Int {
  max((share.distance + 8 * tile_bytes - 1) / (8 * tile_bytes), 1) * tile_bytes
}

spec fn in_group(input: [u8], share: Share, column: Int, from: Int, to: Int) -> Int {
  first = first_whole_tile(share)
  in_tiles(input, share, column, max(from, first), max(to, first))
}

spec fn left_out(input: [u8], share: Share, column: Int, from: Int, to: Int) -> Int {
  all = in_tiles(input, share, column, from, to)
  if share.seat is :alone { all } else { all - in_group(input, share, column, from, to) }
}

proof fn nothing_before(input: [u8], share: Share) {
  claim every at in 0..=first_whole_tile(share) - tile_bytes {
    every column in 0..64 { before_tile(input, share, column, at) == 0 }
  }
}

pub proof fn nothing_before_first_tile(input: [u8], arrangement: Arrangement) {
  claim every share in arrangement.shares {
    every column in 0..64 { before_tile(input, share, column, 0) == 0 }
  }
}

spec fn has_folded(
  before: Folding,
  after: Folding,
  arrangement: Arrangement,
  input: [u8],
  from: Int,
  to: Int,
) -> Bool {
  every index, share in arrangement.shares {
    every column in 0..64 {
      after.count(arrangement, index, column) - before.count(arrangement, index, column)
        == if share.seat is :near(_, _) { in_tiles(input, share, column, from, to) } else { 0 }
    }
  }
}

// A stretch has enough history for its near counts to be the input's.
proof fn stretch_has_counts(
  input: [u8],
  arrangement: Arrangement,
  from: Int,
  to: Int,
  stretch: [u8],
) {
  require near_bytes <= from <= to <= input.size, from % tile_bytes == 0
  require stretch == input[from - near_bytes..to]
  claim every share in arrangement.shares {
    every column in 0..64 {
      if share.seat is :near(_, _) {
        in_tiles(input, share, column, from, to)
          == in_column(stretch, share.distance, column, 8 * stretch.size - share.delay)
            - in_column(stretch, share.distance, column, 8 * near_bytes - share.delay)
      }
    }
  } by {
    (start, end) = (8 * near_bytes - share.delay, 8 * stretch.size - share.delay)
    bits.same_differences(
      stretch,
      input,
      8 * (from - near_bytes),
      share.distance,
      column,
      start,
      end,
    )
  }
}

spec fn far_count(counters: [Counter], share: Share, column: Int) -> Int {
  require 0 <= column < 64

  if share.seat is :far(group, lane) and group < counters.size {
    counters[group].total(lane, column)
  } else {
    0
  }
}

spec fn is_partner(other: [u8], input: [u8], at: Int, lag: Int) -> Bool {
  if lag == 0 { return is_clear(other) }

  from = if lag <= at { at - lag } else { at }
  0 <= from <= input.size - tile_bytes and other == input[from..][..tile_bytes]
}

// A running count of what a far lane adds to its counter, up to the tile at `at`.
spec fn in_lane(input: [u8], lag: Int, column: Int, at: Int) -> Int {
  first = (lag + tile_bytes - 1) / tile_bytes * tile_bytes
  running(input, 8 * lag, 8 * max(at, first) + column)
}

spec fn has_compared(
  before: Counter,
  after: Counter,
  lags: FarLags,
  input: [u8],
  from: Int,
  to: Int,
) -> Bool {
  every lane, lag in lags {
    every column in 0..64 {
      after.total(lane, column) - before.total(lane, column)
        == in_lane(input, lag, column, to) - in_lane(input, lag, column, from)
    }
  }
}

proof fn partner_counts(
  input: [u8],
  at: Int,
  lag: Int,
  tile: [u8],
  other: [u8],
  column: Int,
  words: Int,
) {
  spec start = 8 * at + column

  require 0 <= at <= input.size - tile_bytes,
    0 <= lag,
    0 <= column < 64,
    0 <= words <= tile_bytes / 8
  require tile == input[at..][..tile_bytes],
    other.size == tile_bytes,
    is_partner(other, input, at, lag)
  decreases words

  claim mismatches(tile, column, other, column, words)
    == if lag <= at {
      running(input, 8 * lag, start + 64 * words) - running(input, 8 * lag, start)
    } else {
      0
    }

  if words > 0 {
    partner_counts(input, at, lag, tile, other, column, words - 1)
  }
}

proof fn one_more_tile(
  first: Counter,
  before: Counter,
  after: Counter,
  lags: FarLags,
  input: [u8],
  from: Int,
  at: Int,
  tile: [u8],
  others: [List<u8>],
) {
  spec words = tile_bytes / 8

  require 0 <= at <= input.size - tile_bytes,
    at % tile_bytes == 0,
    tile == input[at..][..tile_bytes]
  require has_compared(first, before, lags, input, from, at), others.size == 4
  require every lane, other in others {
    other.size == tile_bytes and is_partner(other, input, at, lags[lane])
  }

  require every lane, other in others {
    every bit in 0..64 {
      after.total(lane, bit) == before.total(lane, bit) + mismatches(tile, bit, other, bit, words)
    }
  }

  claim has_compared(first, after, lags, input, from, at + tile_bytes)

  prove every lane, lag in lags {
    every bit in 0..64 {
      after.total(lane, bit) - before.total(lane, bit)
        == in_lane(input, lag, bit, at + tile_bytes) - in_lane(input, lag, bit, at)
    }
  } by {
    partner_counts(input, at, lag, tile, others[lane], bit, words)
  }
}

proof fn far_seat_gains(
  before: [Counter],
  after: [Counter],
  arrangement: Arrangement,
  input: [u8],
  from: Int,
  to: Int,
  share: Share,
  column: Int,
) {
  require tile_bytes <= from <= to, from % tile_bytes == 0, to % tile_bytes == 0, 0 <= column < 64
  require before.size == arrangement.far.size, after.size == arrangement.far.size
  require groups.is_seated(share, arrangement.near, arrangement.far)
  require every group, lags in arrangement.far {
    has_compared(before[group], after[group], lags, input, from, to)
  }

  claim if share.seat is :far(_, _) {
    far_count(after, share, column) - far_count(before, share, column)
      == in_group(input, share, column, from, to)
  }

  if share.seat is :far(group, lane) {
    lag = arrangement.far[group][lane]
    prove every at in [from, to] {
      in_lane(input, lag, column, at)
        == before_tile(input, share, column, max(at, first_whole_tile(share)))
    }
  }
}

// Says that the words have the differences from bit `from` up to `to`, and then zeros.
spec fn are_differences(words: [u64], input: [u8], distance: Int, from: Int, to: Int) -> Bool {
  words.size == (to - from + 63) / 64 and every index, word in words {
    every bit in 0..64 {
      at = from + 64 * index + bit
      bit_of(word, bit) == if at < to { difference(input, distance, at) } else { 0 }
    }
  }
}

proof fn bit_of_rotated(word: u64, by_bits: Int, bit: Int) {
  require 0 <= by_bits < 64, 0 <= bit < 64
  claim bit_of(word.rotate_left(by_bits), bit) == bit_of(word, (64 + bit - by_bits) % 64) by bits
}

proof fn rotated_words_count(
  words: [u64],
  rotated: [u64],
  input: [u8],
  distance: Int,
  from: Int,
  to: Int,
  column: Int,
) {
  require 0 <= from < to, 0 <= column < 64, are_differences(words, input, distance, from, to)
  require rotated.size == words.size,
    every index, word in words { rotated[index] == word.rotate_left(from % 64) }
  claim ones(rotated, column)
    == in_column(input, distance, column, to) - in_column(input, distance, column, from)

  bit = (column - from).floor_mod(64)
  end = to + (column - to).floor_mod(64)
  prove every index, word in rotated { bit_of(word, column) == bit_of(words[index], bit) } by {
    bit_of_rotated(words[index], from % 64, column)
  }

  column_counts(rotated, column, input, distance, from + bit, (end - from - bit) / 64)
}

// The first `full` words have a column's differences from `start` on, and the rest have zeros.
proof fn column_counts(
  words: [u64],
  column: Int,
  input: [u8],
  distance: Int,
  start: Int,
  full: Int,
) {
  require 0 <= start, 0 <= full
  require every index, word in words {
    bit_of(word, column)
      == if index < full { difference(input, distance, start + 64 * index) } else { 0 }
  }

  decreases words.size
  claim ones(words, column)
    == running(input, distance, start + 64 * min(full, words.size))
      - running(input, distance, start)

  if words.size > 0 {
    column_counts(words[..words.size - 1], column, input, distance, start, full)
  }
}

proof fn bit_of_two_loads(first: u64, second: u64, shift: Int, bit: Int) {
  require 0 <= shift < 8, 0 <= bit < 64
  claim bit_of((first >> shift) | (second <<% (8 - shift)), bit)
    == max(bit_of(first, bit + shift), bit_of(second, bit + shift - 8)) by bits
  claim if bit + shift >= 64 { bit_of(first, bit + shift) == 0 }
  claim if bit + shift < 8 { bit_of(second, bit + shift - 8) == 0 }
}

proof fn mask_clears_bits(word: u64, cleared: Int) {
  require 0 <= cleared < 64
  claim every bit in 0..64 {
    bit_of(word & (u64.max_value() >> cleared), bit)
      == if bit < 64 - cleared { bit_of(word, bit) } else { 0 }
  } by bits
}

proof fn padded_has_bits(padded: [u8], input: [u8], from: Int, to: Int) {
  require 0 <= from <= to <= input.size, input[from..to].is_prefix_of(padded)
  claim bits.same_bits(padded, 0, input, 8 * from, 8 * (to - from))
}

proof fn same_counts(
  window: Window,
  input: [u8],
  share: Share,
  column: Int,
  tile: Int,
  to_bit: Int,
) {
  spec from_bit = 8 * tile - share.delay

  require window.is_part_of(input), from_bit <= to_bit <= 8 * window.end
  require 8 * window.start <= max(from_bit - share.distance, 0)

  claim in_column(window.seen, share.distance, column, to_bit)
      - before_tile(window.seen, share, column, tile)
    == in_column(input, share.distance, column, to_bit) - before_tile(input, share, column, tile)

  bits.same_differences(window.seen, input, 0, share.distance, column, from_bit, to_bit)
}
