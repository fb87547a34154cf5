// Why the adders lose nothing. Each fact is shown for one word, and then added up over a row.
part of popcount

// Says that at each bit, `sum` and `carry` are the two digits of a + b + c.
spec fn adds_up(a: u64, b: u64, c: u64, sum: u64, carry: u64) -> Bool {
  sum == a ^ b ^ c and carry == (a & b) | (a & c) | (b & c)
}

proof fn bit_adds_up(a: u64, b: u64, c: u64, sum: u64, carry: u64, bit: Int) {
  require adds_up(a, b, c, sum, carry), 0 <= bit < 64
  claim bit_of(sum, bit) + 2 * bit_of(carry, bit)
    == bit_of(a, bit) + bit_of(b, bit) + bit_of(c, bit)
}

proof fn row_adds_up(a: Row, b: Row, c: Row, sum: Row, carry: Row, bit: Int) {
  require 0 <= bit < 64, every k in 0..8 { adds_up(a[k], b[k], c[k], sum[k], carry[k]) }
  claim ones(sum, bit) + 2 * ones(carry, bit) == ones(a, bit) + ones(b, bit) + ones(c, bit)

  prove every k in 0..8 {
    bit_of(sum[k], bit) + 2 * bit_of(carry[k], bit)
      == bit_of(a[k], bit) + bit_of(b[k], bit) + bit_of(c[k], bit)
  }
}

spec fn byte_in(word: u64, byte: Int) -> Int {
  opaque
  if 0 <= byte < 8 { Int((word >> (8 * byte)) & 0xff) } else { 0 }
}

// Says that each byte of `sum` counts one bit of that byte in the words.
spec fn counts_by_byte(sum: u64, words: [u64], bit: Int) -> Bool {
  every byte in 0..8 { byte_in(sum, byte) == ones(words, 8 * byte + bit) }
}

proof fn bytes_do_not_carry(sum: u64, word: u64, bit: Int, byte: Int) {
  require 0 <= bit < 8, 0 <= byte < 8, every each in 0..8 { byte_in(sum, each) <= 8 }
  claim byte_in(sum +% ((word >> bit) & 0x0101_0101_0101_0101), byte)
    == byte_in(sum, byte) + bit_of(word, 8 * byte + bit) by bits
}

proof fn one_more_word(sum: u64, row: Row, done: Int, bit: Int) {
  require 0 <= bit < 8, 0 <= done < 8, counts_by_byte(sum, row[..done], bit)
  claim counts_by_byte(sum +% ((row[done] >> bit) & 0x0101_0101_0101_0101), row[..done + 1], bit)

  prove every byte in 0..8 {
    byte_in(sum +% ((row[done] >> bit) & 0x0101_0101_0101_0101), byte)
      == ones(row[..done + 1], 8 * byte + bit)
  } by {
    bytes_do_not_carry(sum, row[done], bit, byte)
  }
}

// The units and their falls count the differences in two rows, here in their first few words.
proof fn toggles_count(
  a: [u8],
  b: [u8],
  at: Int,
  before: Row,
  after: Row,
  twos: Row,
  bit: Int,
  words: Int,
) {
  require 0 <= bit < 64, 0 <= words <= 8, 0 <= at, at % 8 == 0
  require at + 2 * row_bytes <= a.size, at + 2 * row_bytes <= b.size
  require every k in 0..8 {
    next = at + row_bytes
    between = before[k] ^ a.load_le64(at + 8 * k) ^ b.load_le64(at + 8 * k)
    after[k] == between ^ a.load_le64(next + 8 * k) ^ b.load_le64(next + 8 * k)
      and twos[k] == (before[k] & ~between) | (between & ~after[k])
  }

  decreases words
  claim ones(after[..words], bit) + 2 * ones(twos[..words], bit) - ones(before[..words], bit)
    == mismatches(a, bit, b, bit, at / 8 + words)
      - mismatches(a, bit, b, bit, at / 8)
      + mismatches(a, bit, b, bit, at / 8 + 8 + words)
      - mismatches(a, bit, b, bit, at / 8 + 8)

  if words > 0 {
    k = words - 1
    (first, second) = (at + 8 * k, at + row_bytes + 8 * k)
    toggles_count(a, b, at, before, after, twos, bit, k)
    bits.xor_has_bits(a, b, first, bit)
    bits.xor_has_bits(a, b, second, bit)
    bit_adds_up(
      before[k],
      a.load_le64(first) ^ b.load_le64(first),
      a.load_le64(second) ^ b.load_le64(second),
      after[k],
      twos[k],
      bit,
    )
  }
}

spec fn half_weights(first: u64, odd: u64, other: u64, other_odd: u64) -> u64 {
  opaque

  ((first ^ other) & ~(odd ^ other_odd)) | (odd & ~other_odd)
}

proof fn bit_of_halves(first: u64, odd: u64, other: u64, other_odd: u64, twos: u64, bit: Int) {
  require 0 <= bit < 64, twos == half_weights(first, odd, other, other_odd)
  claim bit_of(twos, bit)
    == if bit_of(odd, bit) == bit_of(other_odd, bit) {
      Int(bit_of(first, bit) != bit_of(other, bit))
    } else {
      bit_of(odd, bit)
    }
}

proof fn halves_count(own: Fold, other: Fold, at: Int, skip: Int, twos: Row, bit: Int, words: Int) {
  require 0 <= bit < 64, 0 <= words <= 8, 0 <= at, at % 8 == 0, 0 <= skip
  require at + row_bytes <= own.first.size, at + skip + row_bytes <= other.first.size
  require every k in 0..8 {
    (i, j) = (at + 8 * k, at + skip + 8 * k)
    (odd, other_odd) = (own.odd.load_le64(i), other.odd.load_le64(j))
    twos[k] == half_weights(own.first.load_le64(i), odd, other.first.load_le64(j), other_odd)
  }

  decreases words
  claim 2 * ones(twos[..words], bit)
    == fold_count(own, other, 8 * skip, bit, at / 8 + words)
      - fold_count(own, other, 8 * skip, bit, at / 8)

  if words > 0 {
    k = words - 1
    (i, j) = (at + 8 * k, at + skip + 8 * k)
    halves_count(own, other, at, skip, twos, bit, k)
    bits.load_has_bits(own.first, i)
    bits.load_has_bits(own.odd, i)
    bits.load_has_bits(other.first, j)
    bits.load_has_bits(other.odd, j)
    (odd, other_odd) = (own.odd.load_le64(i), other.odd.load_le64(j))
    bit_of_halves(own.first.load_le64(i), odd, other.first.load_le64(j), other_odd, twos[k], bit)
  }
}

spec fn in_lane<T: Exact>(lane: Int, a: T, b: T, c: T, d: T) -> T {
  if lane == 0 { a } else if lane == 1 { b } else if lane == 2 { c } else { d }
}

// What the units and the three digits above them hold.
spec fn low_total(units: Rows, low: [Rows], lane: Int, bit: Int) -> Int {
  require 0 <= lane < 4, low.size >= 3

  ones(units[lane], bit)
    + 2 * ones(low[0][lane], bit)
    + 4 * ones(low[1][lane], bit)
    + 8 * ones(low[2][lane], bit)
}

// Two counters hold the same in any range of levels in which they're alike.
proof fn same_levels(
  high: Levels,
  new_high: Levels,
  waiting: Levels,
  new_waiting: Levels,
  tiles: Size,
  new_tiles: Size,
  from: Int,
  to: Int,
  lane: Int,
  bit: Int,
) {
  require 0 <= lane < 4, 0 <= from <= to <= high_digits
  require every level in from..to {
    high[level] == new_high[level]
      and waiting[level] == new_waiting[level]
      and ((tiles >> level) & 1) == ((new_tiles >> level) & 1)
  }

  decreases to
  claim high_total(new_high, new_waiting, new_tiles, to, lane, bit)
      - high_total(new_high, new_waiting, new_tiles, from, lane, bit)
    == high_total(high, waiting, tiles, to, lane, bit)
      - high_total(high, waiting, tiles, from, lane, bit)

  if from < to {
    same_levels(high, new_high, waiting, new_waiting, tiles, new_tiles, from, to - 1, lane, bit)
  }
}

// A carry comes to rest at the lowest bit of `tiles` that's clear, and nothing above that changes.
proof fn carry_waits(
  high: Levels,
  new_high: Levels,
  waiting: Levels,
  new_waiting: Levels,
  tiles: Size,
  level: Int,
  lane: Int,
  bit: Int,
) {
  require 0 <= lane < 4, 0 <= level < high_digits, tiles < 1 << 56
  require (tiles + 1) % (1 << level) == 0, ((tiles >> level) & 1) == 0
  require every above in level..high_digits { high[above] == new_high[above] }
  require every other in 0..high_digits { other == level or waiting[other] == new_waiting[other] }
  claim high_total(new_high, new_waiting, tiles + 1, high_digits, lane, bit)
      - high_total(high, waiting, tiles, high_digits, lane, bit)
    == high_total(new_high, waiting, tiles + 1, level, lane, bit)
      - high_total(high, waiting, tiles, level, lane, bit)
      + (ones(new_waiting[level][lane], bit) << (6 + level))

  next = tiles + 1
  prove ((next >> level) & 1) == 1 by { cases level }
  prove every above in level + 1..high_digits {
    ((next >> above) & 1) == ((tiles >> above) & 1)
  } by {
    cases level, above
  }

  same_levels(new_high, new_high, waiting, new_waiting, next, next, 0, level, lane, bit)
  same_levels(high, new_high, waiting, new_waiting, tiles, next, level + 1, high_digits, lane, bit)
}

spec fn delayed_word(before: u64, word: u64, shift: Int) -> u64 {
  require 1 <= shift <= 4

  kept = u64.max_value() >> shift
  ((word & kept) | (before & ~kept)).rotate_left(shift)
}

proof fn bit_of_delayed(before: u64, word: u64, shift: Int, bit: Int) {
  require 1 <= shift <= 4, 0 <= bit < 64
  claim bit_of(delayed_word(before, word, shift), bit)
    == if bit < shift {
      bit_of(before, 64 + bit - shift)
    } else {
      bit_of(word, bit - shift)
    } by bits
}

// Storing a word makes its own copy that much longer, and leaves the others alone.
proof fn store_is_delayed(earlier: [u8], copies: [u8], bytes: [u8], shift: Int, at: Int) {
  spec to = (shift - 1) * copy_bytes + at

  require 1 <= shift <= 4, 0 <= at <= copy_bytes - 8, bytes.size == 8 + copy_bytes
  require earlier.size == copies.size, is_delayed(earlier, bytes, shift, at)
  require has_le64(copies, to, delayed_word(bytes.load_le64(at), bytes.load_le64(at + 8), shift))
  require every i in 0..copies.size { to <= i < to + 8 or copies[i] == earlier[i] }

  claim is_delayed(copies, bytes, shift, at + 8)
  claim every other in 1..=4 {
    every size in 0..=copy_bytes {
      if other != shift and is_delayed(earlier, bytes, other, size) {
        is_delayed(copies, bytes, other, size)
      }
    }
  }

  (before, word) = (bytes.load_le64(at), bytes.load_le64(at + 8))

  prove every i in 8 * to..8 * to + 64 {
    bit_at(copies, i) == bit_at(bytes, i - 8 * to + 8 * at + 64 - shift)
  } by {
    bits.store_has_bits(copies, to, delayed_word(before, word, shift))
    bits.load_has_bits(bytes, at)
    bits.load_has_bits(bytes, at + 8)
    bit_of_delayed(before, word, shift, i - 8 * to)
  }
}
