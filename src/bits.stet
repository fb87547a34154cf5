// The terms in which claims speak of the input's bits. None of this is built.
//
// A bit's column is its index modulo 64. The counters work by column, whatever the width of a word.

// The bit at an index of the stream, which takes each byte's least significant bit first.
pub spec fn bit_at(bytes: [u8], index: Int) -> Int {
  opaque

  claim 0 <= result <= 1

  if 0 <= index < 8 * bytes.size { Int(bytes[index / 8] >> (index % 8)) % 2 } else { 0 }
}

pub spec fn bit_of(word: u64, place: Int) -> Int {
  opaque

  claim 0 <= result <= 1

  Int(has_bit(word, place))
}

pub proof fn load_has_bits(bytes: [u8], at: Int) {
  require 0 <= at, at + 8 <= bytes.size
  claim every place in 0..64 {
    bit_of(bytes.load_le64(at), place) == bit_at(bytes, 8 * at + place)
  }
}

// 1 if bit i of `a` differs from bit j of `b`, and otherwise 0.
pub spec fn mismatch(a: [u8], i: Int, b: [u8], j: Int) -> Int { Int(bit_at(a, i) != bit_at(b, j)) }

// The mismatches between bits i and j, between the bits a word after those, and so on.
pub spec fn mismatches(a: [u8], i: Int, b: [u8], j: Int, words: Int) -> Int {
  opaque

  decreases words

  if words <= 0 { return 0 }
  mismatches(a, i, b, j, words - 1) + mismatch(a, i + 64 * (words - 1), b, j + 64 * (words - 1))
}

pub proof fn xor_differs(a: u64, b: u64, bit: Int) {
  claim bit_of(a ^ b, bit) == Int(bit_of(a, bit) != bit_of(b, bit))
}

pub proof fn xor_has_bits(a: [u8], b: [u8], at: Int, bit: Int) {
  require 0 <= bit < 64, 0 <= at, at + 8 <= a.size, at + 8 <= b.size
  claim bit_of(a.load_le64(at) ^ b.load_le64(at), bit) == mismatch(a, 8 * at + bit, b, 8 * at + bit)

  load_has_bits(a, at)
  load_has_bits(b, at)
}

// Says that the `size` bits from bit i of `a` are those from bit j of `b`.
pub spec fn same_bits(a: [u8], i: Int, b: [u8], j: Int, size: Int) -> Bool {
  every index in i..i + size { bit_at(a, index) == bit_at(b, index - i + j) }
}

pub proof fn store_has_bits(bytes: [u8], at: Int, word: u64) {
  require has_le64(bytes, at, word)
  claim every index in 8 * at..8 * at + 64 { bit_at(bytes, index) == bit_of(word, index - 8 * at) }

  load_has_bits(bytes, at)
}

// 1 if the bit at `index` differs from the one at a distance before it, and 0 if there's none
// there. At a distance of 0, it's the bit itself.
pub spec fn difference(input: [u8], distance: Int, index: Int) -> Int {
  if distance == 0 { return bit_at(input, index) }
  if index < distance { 0 } else { mismatch(input, index, input, index - distance) }
}

// The differences 64 bits before `index`, 128 bits before it, and so on back to the start. Any
// stretch's count is one of these less another, so adjacent stretches plainly add up.
pub spec fn running(input: [u8], distance: Int, index: Int) -> Int {
  opaque

  decreases index

  if index < 64 { return 0 }
  running(input, distance, index - 64) + difference(input, distance, index - 64)
}

// The differences among the first `size` bits, at the indexes that are `column` modulo 64.
pub spec fn in_column(input: [u8], distance: Int, column: Int, size: Int) -> Int {
  opaque

  running(input, distance, size + (column - size).floor_mod(64))
}

pub proof fn slice_has_bits(bytes: [u8], from: Int, size: Int) {
  require 0 <= from, 0 <= size, from + size <= bytes.size
  claim same_bits(bytes[from..][..size], 0, bytes, 8 * from, 8 * size)
}

pub proof fn xored_bytes_have_bits(a: [u8], b: [u8], odd: [u8]) {
  require a.size == odd.size, b.size == odd.size, every at, byte in odd { byte == a[at] ^ b[at] }
  claim every index in 0..8 * odd.size { bit_at(odd, index) == mismatch(a, index, b, index) } by {
    xored_byte_has_bits(a[index / 8], b[index / 8], index % 8)
  }
}

proof fn xored_byte_has_bits(a: u8, b: u8, place: Int) {
  require 0 <= place < 8
  claim Int((a ^ b) >> place) % 2 == Int(Int(a >> place) % 2 != Int(b >> place) % 2) by bits
}

pub spec fn is_clear(bytes: [u8]) -> Bool {
  every index in 0..8 * bytes.size { bit_at(bytes, index) == 0 }
}

pub proof fn none_before_distance(input: [u8], distance: Int, column: Int, size: Int) {
  claim if size <= distance { in_column(input, distance, column, size) == 0 }
}

// A count only depends on the bits that it covers, and those that they're compared with. Here `a`
// has the same ones as `b` has `offset` bits later.
pub proof fn same_differences(
  a: [u8],
  b: [u8],
  offset: Int,
  distance: Int,
  column: Int,
  from: Int,
  to: Int,
) {
  spec first = max(from - distance, 0)

  require 0 <= distance, from <= to, 0 <= offset, offset % 64 == 0, offset == 0 or distance <= from
  require same_bits(a, first, b, offset + first, to - first)
  decreases to - from

  claim in_column(a, distance, column, to) - in_column(a, distance, column, from)
    == in_column(b, distance, column, offset + to) - in_column(b, distance, column, offset + from)

  if from < to {
    same_differences(a, b, offset, distance, column, from, to - 1)
  }
}

pub proof fn one_more_bit(input: [u8], distance: Int, column: Int, size: Int) {
  claim in_column(input, distance, column, size + 1) - in_column(input, distance, column, size)
    == if size >= 0 and (column - size).floor_mod(64) == 0 {
      difference(input, distance, size)
    } else {
      0
    }
}
