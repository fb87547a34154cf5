import random

fn is_set(bytes: [u8], index: Int) -> Bool { ((bytes[index / 8] >> (index % 8)) & 1) == 1 }

fn one_at_a_time(size: Size, is_counted: fn(Int) -> Bool) -> Counts {
  var counts = [0; 64]
  for index in 0..8 * size {
    if is_counted(index) { counts[index % 64] += 1 }
  }

  counts
}

type TileCount = Int where 0 <= it <= 3

test "the vector counts equal a bit-by-bit count" (seed: u32, tiles: TileCount) {
  var rng = random.new(seed), counter = Counter.new()
  size = tiles * tile_bytes
  shared = rng.bytes(size)
  others = List.filled_by(4, _ => rng.bytes(size))

  for from in 0..size by tile_bytes {
    [a, b, c, d] = others.map(other => copy other[from..][..tile_bytes]) else panic("there are 4")
    counter.add_four(shared[from..][..tile_bytes], a, b, c, d)
  }

  for lane, other in others {
    expect counter.counts(lane) == one_at_a_time(size, i => is_set(shared, i) != is_set(other, i))
  }
}

test "folds count the differences in both halves, and are off by just their odd bits" (seed: u32) {
  var rng = random.new(seed), four = Counter.new(), pairs = Counter.new()
  size = 3 * copy_bytes
  (first, second) = (rng.bytes(size), rng.bytes(size))
  var odd = List.filled(size, u8(0))
  fold(first, second, edit odd)

  all = Fold { first, odd }
  shared = all.part(0, fold_bytes)
  (a, b) = (all.part(copy_bytes, copy_bytes), all.part(2 * copy_bytes, copy_bytes))
  pairs.add_pairs(shared, a, b)
  four.add_folds(
    shared,
    a.part(0, fold_bytes),
    a.part(row_bytes, fold_bytes),
    b.part(0, fold_bytes),
    b.part(row_bytes, fold_bytes),
  )

  for lane in 0..4 {
    offset = 8 * ((1 + lane / 2) * copy_bytes + lane % 2 * row_bytes)
    var expected = [0; 64]
    for i in 0..8 * fold_bytes {
      (own_1, own_2) = (is_set(first, i), is_set(second, i))
      (other_1, other_2) = (is_set(first, offset + i), is_set(second, offset + i))
      expected[i % 64] += Int(own_1 != other_1) + Int(own_2 != other_2)
      expected[i % 64] += Int(own_1 != own_2) - Int(other_1 != other_2)
    }

    expect four.counts(lane) == expected and pairs.counts(lane) == expected
  }
}

test "a delayed copy has each bit that many places later" (seed: u32) {
  var rng = random.new(seed), copies = List.filled(4 * copy_bytes, u8(0))
  bytes = rng.bytes(8 + copy_bytes)
  delay(bytes, edit copies)

  for shift in 1..=4 {
    delayed = copies.chunk(shift - 1, copy_bytes)
    expect every i in 0..8 * copy_bytes { is_set(delayed, i) == is_set(bytes, 64 + i - shift) }
  }
}

test "words are counted by position" (words: List<u64>) {
  var counts = [0; 64]
  add_words(edit counts, words)

  expect counts == one_at_a_time(8 * words.size, i => ((words[i / 64] >> (i % 64)) & 1) == 1)
}

test "no count is lost as the digits fill up and overflow" {
  set = List.filled(tile_bytes, u8(255))
  clear = List.filled(tile_bytes, u8(0))

  // With the first row cleared, the low digits pass through every value as well.
  var nearly = copy set
  nearly[..row_bytes].fill(0)

  var counter = Counter.new()
  for tiles in 1..=(2 << high_digits) + 3 {
    counter.add_four(clear, set, nearly, clear, set)
    expect counter.counts(0) == [tiles * tile_bytes / 8; 64]
    expect counter.counts(1) == [tiles * (tile_bytes - row_bytes) / 8; 64]
    expect counter.counts(2) == [0; 64]
  }
}
