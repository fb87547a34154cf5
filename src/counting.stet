// Counts, for each of a plan's measures, the bits that differ from the bit at its distance.
//
// The input is cut into tiles, which any counter can take in any order. The counts for the first n
// bytes are those of the whole tiles among them, plus those of the tail that's left.
import ./bits { is_clear }
import ./folding { Folding }
import ./groups { Arrangement, Share, near_bytes }
import ./popcount { Counter, Counts, tile_bytes }
import ./window { Window }

// The counts for each of a plan's measures.
pub data Differences { rows: List<Counts> }

pub fn Differences.new(arrangement: Arrangement) -> Differences {
  Differences { rows: List.filled(arrangement.shares.size, [0; 64]) }
}

pub fn Differences.add(edit self, other: Differences) {
  require other.rows.size == @rows.size

  for index, edit row in @rows {
    for bit in 0..64 { row[bit] += other.rows[index][bit] }
  }
}

// Adds what the whole tiles leave out of the input up to the window's end.
pub fn Differences.add_tail(edit self, arrangement: Arrangement, window: Window) {
  size = window.end
  for index, share in arrangement.shares {
    count_words(window, share, 8 * size.round_down(tile_bytes), 8 * size, edit @rows[index])
  }
}

// One core's counts, of the tiles that it has been given so far.
pub type Counting {
  near: Folding,
  far: List<Counter>,     // one for each far group
  by_words: Differences,  // what the counters couldn't take
  zeros: List<u8> = List.filled(tile_bytes, 0),
}
  claim is_clear(@zeros)

pub fn Counting.new(arrangement: Arrangement) -> Counting {
  Counting {
    near: Folding.new(arrangement),
    far: List.filled(arrangement.far.size, Counter.new()),
    by_words: Differences.new(arrangement),
  }
}

// Counts the tiles from offset `from` up to `to`.
pub fn Counting.add(edit self, arrangement: Arrangement, window: Window, from: Size, to: Size) {
  require from % tile_bytes == 0, to % tile_bytes == 0

  var start = max(from, tile_bytes)
  while start < to {
    end = min((start + 1).round_up(window.chunk_bytes), to)
    @near.add(arrangement, window.bytes(start - near_bytes, end), @zeros)
    for at in start..end by tile_bytes { @add_far(arrangement, window, at) }
    start = end
  }

  // The groups leave out the first tile, and any in which a measure only begins.
  for index, share in arrangement.shares {
    first_whole = max(share.distance.ceil_div(8), 1).round_up(tile_bytes)
    end = if share.seat is :alone { to } else { min(first_whole, to) }
    for at in max(from, first_whole - tile_bytes)..end by tile_bytes {
      end_bit = 8 * (at + tile_bytes) - share.delay
      count_words(window, share, 8 * at, end_bit, edit @by_words.rows[index])
    }
  }
}

pub fn Counting.finish(take self, arrangement: Arrangement) -> Differences {
  var differences = take @by_words
  @near.finish(arrangement, edit differences.rows)
  for index, share in arrangement.shares {
    :far(group, lane) = share.seat else continue
    for bit, count in @far[group].counts(lane) { differences.rows[index][bit] += count }
  }

  differences
}

fn Counting.add_far(edit self, arrangement: Arrangement, window: Window, at: Size) {
  tile = window.bytes(at, at + tile_bytes)
  for number, lags in arrangement.far {
    [a, b, c, d] = lags
    @far[number].add_four(
      tile,
      partner(window, at, a, @zeros),
      partner(window, at, b, @zeros),
      partner(window, at, c, @zeros),
      partner(window, at, d, @zeros),
    )
  }
}

// Returns what to compare the tile at `at` with. Until the input reaches back far enough, that's
// the tile itself, which counts nothing.
inline fn partner(window: Window, at: Size, lag: Size, zeros: [u8]) -> [u8] {
  if lag == 0 { return zeros }

  from = if lag <= at { at - lag } else { at }
  window.bytes(from, from + tile_bytes)
}

// Counts a measure a word at a time, from where the tile at bit `tile` would begin, up to bit `to`.
fn count_words(window: Window, share: Share, tile: Size, to: Size, edit counts: Counts) {
  // The first bits of the input have nothing to be compared with.
  from = max(tile - share.delay, share.distance)
  if from >= to { return }

  var words = words_of(window, from, to)
  if share.distance > 0 {
    for index, word in words_of(window, from - share.distance, to - share.distance) {
      words[index] ^= word
    }
  }

  for edit word in words { word = word.rotate_left(from % 64) }
  popcount.add_words(edit counts, words)
}

// Returns the input's bits from `from` up to `to`, with zeros to fill the last word.
fn words_of(window: Window, from: Size, to: Size) -> List<u64> {
  require from < to

  bytes = concat([window.bytes(from / 8, to.ceil_div(8)), [u8(0); 8]])
  shift = from % 8
  var words = List.filled_by((to - from).ceil_div(64), index => {
    // The second load supplies the bits that shifting the first one leaves empty. They agree
    // wherever they overlap.
    (bytes.load_le64(8 * index) >> shift) | (bytes.load_le64(8 * index + 1) <<% (8 - shift))
  })

  words[words.size - 1] &= u64.max_value() >> (64 * words.size - (to - from))
  words
}
