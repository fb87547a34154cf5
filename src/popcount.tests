import random

fn is_set(bytes: [u8], index: Int) -> Bool { ((bytes[index / 8] >> (index % 8)) & 1) == 1 }

fn one_at_a_time(size: Size, is_counted: fn(Int) -> Bool) -> Counts {
  var counts = [0; 64]
  for index in 0..8 * size {
    if is_counted(index) { counts[index % 64] += 1 }
  }

  counts
}

type Tiles = Int where 0 <= it <= 3

test "the vector counts equal a bit-by-bit count" (seed: u32, tiles: Tiles) {
  var rng = random.new(seed), four = Counter.new(), pairs = Counter.new()
  size = tiles * tile_bytes
  shared = rng.bytes(size)
  a = rng.bytes(size + row_bytes)
  b = rng.bytes(size + row_bytes)
  others = [a[..], a[row_bytes..], b[..], b[row_bytes..]]

  for from in 0..size by tile_bytes {
    to = from + tile_bytes
    (w, x, y, z) = (others[0], others[1], others[2], others[3])
    four.add_four(shared[from..to], w[from..to], x[from..to], y[from..to], z[from..to])
    pairs.add_pairs(shared[from..to], a[from..to + row_bytes], b[from..to + row_bytes])
  }

  for lane, other in others {
    expected = one_at_a_time(size, i => is_set(shared, i) != is_set(other, i))
    expect four.counts(lane) == expected and pairs.counts(lane) == expected
  }
}

test "a delayed copy has each bit that many places later" (seed: u32, shift: Shift) {
  var rng = random.new(seed), delayed = List.filled(2 * row_bytes, u8(0))
  bytes = rng.bytes(delayed.size + 8)
  delay(bytes, shift, edit delayed)

  for i in 0..8 * delayed.size { expect is_set(delayed, i) == is_set(bytes, 64 + i - shift) }
}

test "words are counted by position" (words: List<u64>) {
  var counts = [0; 64]
  add_words(edit counts, words)

  expect counts == one_at_a_time(8 * words.size, i => ((words[i / 64] >> (i % 64)) & 1) == 1)
}

test "no count is lost as the digits fill up and overflow" {
  set = List.filled(tile_bytes, u8(255))
  clear = List.filled(tile_bytes, u8(0))

  // With the first row cleared, the low digits pass through every value as well.
  var nearly = copy set
  nearly[..row_bytes].fill(0)

  var counter = Counter.new()
  for tiles in 1..=(2 << high_digits) + 3 {
    counter.add_four(clear, set, nearly, clear, set)
    expect counter.counts(0) == [tiles * tile_bytes / 8; 64]
    expect counter.counts(1) == [tiles * (tile_bytes - row_bytes) / 8; 64]
    expect counter.counts(2) == [0; 64]
  }
}
