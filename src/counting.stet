// Counts, for each of a plan's measures, the bits that differ from the bit at its distance.
//
// The input is cut into tiles, which any counter can take in any order. The counts for the first n
// bytes are those of the whole tiles among them, plus those of the tail that's left.
import ./bits { bit_at, bit_of, difference, in_column, is_clear, mismatches, running }
import ./folding { Folding }
import ./groups { Arrangement, FarLags, Share, near_bytes }
import ./popcount { Counter, Counts, ones, tile_bytes }
import ./window { Window }

part proofs/counting

// The counts for each of a plan's measures, and how much input has gone into them.
pub data Differences { rows: List<Counts>, bytes: Size = 0 }

// Where the whole tiles among the first `bytes` bytes end.
pub spec fn last_edge(bytes: Int) -> Int { bytes - bytes % tile_bytes }

// A measure's differences in one column of the input's tiles, from offset `from` up to `to`.
pub spec fn in_tiles(input: [u8], share: Share, column: Int, from: Int, to: Int) -> Int {
  before_tile(input, share, column, to) - before_tile(input, share, column, from)
}

pub spec fn before_tile(input: [u8], share: Share, column: Int, at: Int) -> Int {
  opaque

  in_column(input, share.distance, column, 8 * at - share.delay)
}

// Says that these are the counts of just the input's tiles from offset `from` up to `to`.
pub spec fn Differences.are_of_tiles(
  self,
  arrangement: Arrangement,
  input: [u8],
  from: Int,
  to: Int,
) -> Bool {
  @rows.size == arrangement.shares.size and every index, share in arrangement.shares {
    every column in 0..64 {
      @rows[index][column] == in_tiles(input, share, column, from, to)
    }
  }
}

pub fn Differences.new(arrangement: Arrangement) -> Differences {
  claim result.rows.size == arrangement.shares.size
  claim every row in result.rows { row == [0; 64] }

  Differences { rows: List.filled(arrangement.shares.size, [0; 64]) }
}

pub fn Differences.add(edit self, other: Differences) {
  require other.rows.size == @rows.size
  claim @rows.size == other.rows.size
  claim every index, row in @rows {
    every column in 0..64 {
      row[column] == (old @rows)[index][column] + other.rows[index][column]
    }
  }

  for index, edit row in @rows { popcount.add_counts(edit row, other.rows[index]) }
  @bytes += other.bytes
}

// Adds what the whole tiles leave out of the input up to the window's end.
pub fn Differences.add_tail(edit self, arrangement: Arrangement, window: Window) {
  spec edge = last_edge(window.end)
  require @rows.size == arrangement.shares.size
  require has_history(window, arrangement, window.end.round_down(tile_bytes))
  claim @rows.size == arrangement.shares.size
  claim every index, share in arrangement.shares {
    every column in 0..64 {
      @rows[index][column]
        == (old @rows)[index][column] + in_tail(window.seen, share, column, edge, window.end)
    }
  }

  size = window.end
  @bytes += size % tile_bytes
  for index, share in arrangement.shares {
    count_words(window, share, 8 * size.round_down(tile_bytes), 8 * size, edit @rows[index])
  }
}

// The differences that the tiles before offset `edge` leave out of the first `bytes` bytes.
pub spec fn in_tail(input: [u8], share: Share, column: Int, edge: Int, bytes: Int) -> Int {
  in_column(input, share.distance, column, 8 * bytes) - before_tile(input, share, column, edge)
}

// Says that the window still has all the earlier input that the tile at `at` is compared with.
pub fn has_history(window: Window, arrangement: Arrangement, at: Size) -> Bool {
  window.start <= max(at - arrangement.history_bytes, 0)
}

// That's enough history: whatever came before it, the counts from there on are the whole input's.
pub proof fn history_is_enough(
  window: Window,
  arrangement: Arrangement,
  input: [u8],
  from: Size,
  to: Size,
) {
  require window.is_part_of(input), from <= to <= window.end
  require has_history(window, arrangement, from)
  claim every share in arrangement.shares {
    every column in 0..64 {
      in_tiles(window.seen, share, column, from, to) == in_tiles(input, share, column, from, to)
    }
  } by {
    same_counts(window, input, share, column, from, 8 * to - share.delay)
  }

  claim every share in arrangement.shares {
    every column in 0..64 {
      in_tail(window.seen, share, column, from, window.end)
        == in_tail(input, share, column, from, window.end)
    }
  } by {
    same_counts(window, input, share, column, from, 8 * window.end)
  }
}

// One core's counts, of the tiles that it has been given so far.
pub type Counting {
  near: Folding,
  far: List<Counter>,     // one for each far group
  by_words: Differences,  // what the counters couldn't take
  zeros: List<u8> = List.filled(tile_bytes, 0),
}
  claim @zeros.size == tile_bytes and is_clear(@zeros)

// The count that `finish` would give a measure in one column.
pub spec fn Counting.count(self, arrangement: Arrangement, index: Int, column: Int) -> Int {
  opaque

  require 0 <= index < arrangement.shares.size, 0 <= column < 64

  @near.count(arrangement, index, column)
    + far_count(@far, arrangement.shares[index], column)
    + if index < @by_words.rows.size { @by_words.rows[index][column] } else { 0 }
}

pub spec fn Counting.is_of_tiles(
  self,
  arrangement: Arrangement,
  input: [u8],
  from: Int,
  to: Int,
) -> Bool {
  every index, share in arrangement.shares {
    every column in 0..64 {
      @count(arrangement, index, column) == in_tiles(input, share, column, from, to)
    }
  }
}

pub fn Counting.new(arrangement: Arrangement) -> Counting {
  claim every index in 0..arrangement.shares.size {
    every column in 0..64 { result.count(arrangement, index, column) == 0 }
  }

  Counting {
    near: Folding.new(arrangement),
    far: List.filled(arrangement.far.size, Counter.new()),
    by_words: Differences.new(arrangement),
  }
}

// Counts the tiles from offset `from` up to `to`.
pub fn Counting.add(edit self, arrangement: Arrangement, window: Window, from: Size, to: Size) {
  require from % tile_bytes == 0, to % tile_bytes == 0, from <= to <= window.end
  require has_history(window, arrangement, from)

  // Every measure gains just its differences in those tiles, whichever way it's counted.
  claim every index, share in arrangement.shares {
    every column in 0..64 {
      @count(arrangement, index, column) - (old self).count(arrangement, index, column)
        == in_tiles(window.seen, share, column, from, to)
    }
  }

  // The groups leave out the first tile.
  (start, end) = (max(from, tile_bytes), max(to, tile_bytes))
  add_near(edit @near, arrangement, window, start, end, @zeros)
  add_far(edit @far, arrangement, window, start, end, @zeros)
  @by_words.add_left_out(arrangement, window, from, to)
  @by_words.bytes += to - from
}

pub fn Counting.finish(take self, arrangement: Arrangement) -> Differences {
  claim result.rows.size == arrangement.shares.size
  claim every index, row in result.rows {
    every column in 0..64 { row[column] == @count(arrangement, index, column) }
  }

  spec counters = @far
  var differences = take @by_words
  @near.finish(arrangement, edit differences.rows)
  spec without_far = differences.rows
  for index, share in arrangement.shares {
    invariant every each, row in differences.rows {
      every column in 0..64 {
        far = if each < index { far_count(counters, arrangement.shares[each], column) } else { 0 }
        row[column] == without_far[each][column] + far
      }
    }

    :far(group, lane) = share.seat else continue
    popcount.add_counts(edit differences.rows[index], @far[group].counts(lane))
  }

  differences
}

// Each chunk's part is folded by itself, since a fold has to be in one piece.
fn add_near(
  edit near: Folding,
  arrangement: Arrangement,
  window: Window,
  from: Size,
  to: Size,
  zeros: [u8],
) {
  proved require tile_bytes <= from <= to, from % tile_bytes == 0, is_clear(zeros)
  claim has_folded(old near, near, arrangement, window.seen, from, to)

  var start = from
  while start < to {
    end = min((start + 1).round_up(window.chunk_bytes), to)
    stretch = window.bytes(start - near_bytes, end)
    near.add(arrangement, stretch, zeros)
    proof stretch_has_counts(window.seen, arrangement, start, end, stretch)
    start = end
  }
}

fn add_far(
  edit counters: [Counter],
  arrangement: Arrangement,
  window: Window,
  from: Size,
  to: Size,
  zeros: [u8],
) {
  require counters.size == arrangement.far.size
  proved require tile_bytes <= from <= to, from % tile_bytes == 0, to % tile_bytes == 0
  proved require is_clear(zeros)
  claim every share in arrangement.shares {
    every column in 0..64 {
      far_count(counters, share, column) - far_count(old counters, share, column)
        == if share.seat is :far(_, _) { in_group(window.seen, share, column, from, to) } else { 0 }
    }
  } by {
    far_seat_gains(old counters, counters, arrangement, window.seen, from, to, share, column)
  }

  var at = from
  while at < to {
    // Every far group has compared the tiles before this one.
    invariant every group, lags in arrangement.far {
      has_compared((old counters)[group], counters[group], lags, window.seen, from, at)
    }

    tile = window.bytes(at, at + tile_bytes)
    for number, lags in arrangement.far {
      invariant every group, each in arrangement.far {
        end = if group < number { at + tile_bytes } else { at }
        has_compared((old counters)[group], counters[group], each, window.seen, from, end)
      }

      a = partner(window, at, lags[0], zeros)
      b = partner(window, at, lags[1], zeros)
      c = partner(window, at, lags[2], zeros)
      d = partner(window, at, lags[3], zeros)
      spec before = counters[number]
      counters[number].add_four(tile, a, b, c, d)
      proof one_more_tile(
        (old counters)[number],
        before,
        counters[number],
        lags,
        window.seen,
        from,
        at,
        tile,
        [a, b, c, d],
      )
    }

    at += tile_bytes
  }
}

// Returns what to compare the tile at `at` with. Until the input reaches back far enough, that's
// the tile itself, which counts nothing.
inline fn partner(window: Window, at: Size, lag: Size, zeros: [u8]) -> [u8] {
  proved require is_clear(zeros)
  claim is_partner(result, window.seen, at, lag)

  if lag == 0 { return zeros }

  from = if lag <= at { at - lag } else { at }
  window.bytes(from, from + tile_bytes)
}

// Counts what the groups leave out: the first tile, any in which a measure only begins, and all of
// a measure that's alone.
fn Differences.add_left_out(
  edit self,
  arrangement: Arrangement,
  window: Window,
  from: Size,
  to: Size,
) {
  require @rows.size == arrangement.shares.size
  proved require from <= to, from % tile_bytes == 0, to % tile_bytes == 0
  claim @rows.size == arrangement.shares.size
  claim every index, share in arrangement.shares {
    every column in 0..64 {
      @rows[index][column]
        == (old @rows)[index][column] + left_out(window.seen, share, column, from, to)
    }
  }

  for index, share in arrangement.shares {
    count_left_out(window, share, from, to, edit @rows[index])
  }
}

inline fn count_left_out(window: Window, share: Share, from: Size, to: Size, edit counts: Counts) {
  proved require from <= to, from % tile_bytes == 0, to % tile_bytes == 0
  claim every column in 0..64 {
    counts[column] == (old counts)[column] + left_out(window.seen, share, column, from, to)
  }

  first_whole = max(share.distance.ceil_div(8), 1).round_up(tile_bytes)
  prove first_whole == first_whole_tile(share)
  proof nothing_before(window.seen, share)
  end = if share.seat is :alone { to } else { min(first_whole, to) }
  start = max(from, first_whole - tile_bytes)
  var at = start
  while at < end {
    invariant at % tile_bytes == 0 and start <= at <= max(start, end)

    // A delayed tile ends just where the next one begins, so no bit falls between them.
    invariant every column in 0..64 {
      counts[column] == (old counts)[column] + in_tiles(window.seen, share, column, start, at)
    }

    count_words(window, share, 8 * at, 8 * (at + tile_bytes) - share.delay, edit counts)
    at += tile_bytes
  }
}

// Counts a measure a word at a time, from where the tile at bit `tile` would begin, up to bit `to`.
fn count_words(window: Window, share: Share, tile: Size, to: Size, edit counts: Counts) {
  proved require tile - share.delay <= to
  claim every column in 0..64 {
    counts[column] - (old counts)[column]
      == in_column(window.seen, share.distance, column, to)
        - in_column(window.seen, share.distance, column, tile - share.delay)
  } by {
    bits.none_before_distance(window.seen, share.distance, column, tile - share.delay)
  }

  // The first bits of the input have nothing to be compared with.
  from = max(tile - share.delay, share.distance)
  if from >= to { return }

  var words = differing_words(window, share.distance, from, to)
  spec unrotated = words
  for edit word in words { word = word.rotate_left(from % 64) }
  prove every column in 0..64 {
    ones(words, column)
      == in_column(window.seen, share.distance, column, to)
        - in_column(window.seen, share.distance, column, from)
  } by {
    rotated_words_count(unrotated, words, window.seen, share.distance, from, to, column)
  }

  popcount.add_words(edit counts, words)
}

fn differing_words(window: Window, distance: Size, from: Size, to: Size) -> List<u64> {
  require distance <= from < to
  claim are_differences(result, window.seen, distance, from, to)

  var words = words_of(window, from, to)
  if distance == 0 { return words }

  spec later = words
  earlier = words_of(window, from - distance, to - distance)
  for index, word in earlier { words[index] ^= word }
  prove every index, word in words {
    every bit in 0..64 {
      bit_of(word, bit) == Int(bit_of(later[index], bit) != bit_of(earlier[index], bit))
    }
  } by {
    bits.xor_differs(later[index], earlier[index], bit)
  }

  words
}

// Returns the input's bits from `from` up to `to`, with zeros to fill the last word.
fn words_of(window: Window, from: Size, to: Size) -> List<u64> {
  require from < to
  claim are_differences(result, window.seen, 0, from, to)

  bytes = concat([window.bytes(from / 8, to.ceil_div(8)), [u8(0); 8]])
  shift = from % 8
  var words = List.filled_by((to - from).ceil_div(64), index => shifted_word(bytes, index, shift))
  proof padded_has_bits(bytes, window.seen, from / 8, to.ceil_div(8))

  proof mask_clears_bits(words[words.size - 1], 64 * words.size - (to - from))
  words[words.size - 1] &= u64.max_value() >> (64 * words.size - (to - from))
  words
}

inline fn shifted_word(bytes: [u8], index: Size, shift: Size) -> u64 {
  require shift < 8, 8 * index + 9 <= bytes.size
  claim every bit in 0..64 {
    bit_of(result, bit) == bit_at(bytes, 64 * index + shift + bit)
  } by {
    bits.load_has_bits(bytes, 8 * index)
    bits.load_has_bits(bytes, 8 * index + 1)
    bit_of_two_loads(bytes.load_le64(8 * index), bytes.load_le64(8 * index + 1), shift, bit)
  }

  // The second load supplies the bits that shifting the first one leaves empty. They agree
  // wherever they overlap.
  (bytes.load_le64(8 * index) >> shift) | (bytes.load_le64(8 * index + 1) <<% (8 - shift))
}
