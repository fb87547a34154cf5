// The terms in which claims speak of the input's bits. None of this is built.
import cursor/low_bits

// The bit at an index of the stream, which takes each byte's least significant bit first.
pub spec fn bit_at(bytes: [u8], index: Int) -> Int {
  opaque

  claim 0 <= result <= 1

  if 0 <= index < 8 * bytes.size { Int(bytes[index / 8] >> (index % 8)) % 2 } else { 0 }
}

pub spec fn bit_of(word: u64, place: Int) -> Int {
  opaque

  claim 0 <= result <= 1

  Int(has_bit(word, place))
}

pub proof fn load_has_bits(bytes: [u8], at: Int) {
  require 0 <= at, at + 8 <= bytes.size
  claim every place in 0..64 {
    bit_of(bytes.load_le64(at), place) == bit_at(bytes, 8 * at + place)
  }

  low_bits.load_matches(bytes, at)
}

// 1 if bit i of `a` differs from bit j of `b`, and otherwise 0.
pub spec fn mismatch(a: [u8], i: Int, b: [u8], j: Int) -> Int { Int(bit_at(a, i) != bit_at(b, j)) }

// The mismatches between bits i and j, between the bits a word after those, and so on.
pub spec fn mismatches(a: [u8], i: Int, b: [u8], j: Int, words: Int) -> Int {
  opaque

  decreases words

  if words <= 0 { return 0 }
  mismatches(a, i, b, j, words - 1) + mismatch(a, i + 64 * (words - 1), b, j + 64 * (words - 1))
}

pub proof fn xor_differs(a: u64, b: u64, bit: Int) {
  claim bit_of(a ^ b, bit) == Int(bit_of(a, bit) != bit_of(b, bit))
}

pub proof fn xor_has_bits(a: [u8], b: [u8], at: Int, bit: Int) {
  require 0 <= bit < 64, 0 <= at, at + 8 <= a.size, at + 8 <= b.size
  claim bit_of(a.load_le64(at) ^ b.load_le64(at), bit) == mismatch(a, 8 * at + bit, b, 8 * at + bit)

  load_has_bits(a, at)
  load_has_bits(b, at)
  xor_differs(a.load_le64(at), b.load_le64(at), bit)
}

// Says that the `size` bits from bit i of `a` are those from bit j of `b`.
pub spec fn same_bits(a: [u8], i: Int, b: [u8], j: Int, size: Int) -> Bool {
  every index in i..i + size { bit_at(a, index) == bit_at(b, index - i + j) }
}

pub proof fn store_has_bits(bytes: [u8], at: Int, word: u64) {
  require has_le64(bytes, at, word)
  claim every index in 8 * at..8 * at + 64 { bit_at(bytes, index) == bit_of(word, index - 8 * at) }

  prove bytes.load_le64(at) == word

  load_has_bits(bytes, at)
}
