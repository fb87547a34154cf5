// Population counts by position: how many 64-bit words have bit 0 set, how many bit 1, and so on.
//
// An ordinary population count forgets where the bits were. So these loops use the Harley-Seal
// method, which keeps a binary counter for every bit of a vector, with one vector for each digit.
// They make four comparisons at once, since a load that all four share costs a quarter as much.
import ./bits { bit_at, bit_of, mismatch, mismatches, same_bits }

part comparisons, proofs/popcount

pub const row_bytes = 64
pub const row_bits = 8 * row_bytes

// A counter takes this much at a time, which leaves room in the first cache for several copies.
pub const tile_bytes = 64 * row_bytes

// A tile that has been folded in half.
pub const fold_bytes = tile_bytes / 2

// Above the units are the digits that each tile is added into, and then ones that change less
// often.
const low_digits = 5
const high_digits = 7

// Item p is the count for the bits whose index in the input, modulo 64, is p.
pub type Counts = [Int; 64]

pub fn add_counts(edit total: Counts, more: Counts) {
  claim every bit in 0..64 { total[bit] == (old total)[bit] + more[bit] }

  for bit in 0..64 { total[bit] += more[bit] }
}

// Two stretches of input, kept as the first and the places where the second differs from it. Those
// are the places where an odd number of the two bits is set.
pub data Fold { first: [u8], odd: [u8] } where first.size == odd.size

pub inline fn Fold.part(self, from: Size, size: Size) -> Fold {
  Fold { first: @first[from..][..size], odd: @odd[from..][..size] }
}

// What comparing bit i of one fold with bit j of another counts. That's the differences in both
// halves, plus the first fold's odd bit, less the other's.
pub spec fn fold_weight(own: Fold, i: Int, other: Fold, j: Int) -> Int {
  own_second = mismatch(own.first, i, own.odd, i)
  other_second = mismatch(other.first, j, other.odd, j)
  mismatch(own.first, i, other.first, j)
    + Int(own_second != other_second)
    + bit_at(own.odd, i)
    - bit_at(other.odd, j)
}

// The same for one bit in each of the first few words, after `skipped` bits of the other fold.
pub spec fn fold_count(own: Fold, other: Fold, skipped: Int, bit: Int, words: Int) -> Int {
  opaque

  decreases words

  if words <= 0 { return 0 }
  last = 64 * (words - 1) + bit
  fold_count(own, other, skipped, bit, words - 1) + fold_weight(own, last, other, skipped + last)
}

type Row = [u64; 8]

// A row for each of the four comparisons.
type Rows = [Row; 4]
type Levels = [Rows; high_digits]

// How many of the words have this bit set.
pub spec fn ones(words: [u64], bit: Int) -> Int {
  opaque

  claim 0 <= result <= words.size

  words.sum(word => bit_of(word, bit))
}

// Running counts of the places where bits differ, in each of four comparisons.
pub type Counter {
  units: Rows = [[0; 8]; 4],
  low: [Rows; low_digits] = [[[0; 8]; 4]; low_digits],
  high: Levels = [[[0; 8]; 4]; high_digits],

  // An adder takes two carries at once, so the first waits here for the second. There's one waiting
  // at each level whose bit is set in `tiles`.
  waiting: Levels = [[[0; 8]; 4]; high_digits],

  // What has been carried out of the top digit.
  overflow: [Counts; 4] = [[0; 64]; 4],
  tiles: Size = 0,

  // This keeps every row of a list of counters within one cache line.
  padding: [u64; 7] = [0; 7],
}

// The number that a counter holds for one bit of one comparison.
pub spec fn Counter.total(self, lane: Int, bit: Int) -> Int {
  opaque

  require 0 <= lane < 4, 0 <= bit < 64

  ones(@units[lane], bit)
    + 2 * ones(@low[0][lane], bit)
    + 4 * ones(@low[1][lane], bit)
    + 8 * ones(@low[2][lane], bit)
    + 16 * ones(@low[3][lane], bit)
    + 32 * ones(@low[4][lane], bit)
    + high_total(@high, @waiting, @tiles, high_digits, lane, bit)
    + @overflow[lane][bit]
}

// What the first few high digits hold, along with the carries that wait at them.
spec fn high_total(
  high: Levels,
  waiting: Levels,
  tiles: Size,
  levels: Int,
  lane: Int,
  bit: Int,
) -> Int {
  require 0 <= lane < 4, 0 <= levels <= high_digits

  if levels == 0 { return 0 }
  level = levels - 1
  waits = if ((tiles >> level) & 1) == 1 { ones(waiting[level][lane], bit) } else { 0 }
  high_total(high, waiting, tiles, level, lane, bit)
    + ((ones(high[level][lane], bit) + waits) << (6 + level))
}

pub fn Counter.new() -> Counter {
  claim every lane in 0..4 {
    every bit in 0..64 { result.total(lane, bit) == 0 }
  }

  Counter {}
}

// Compares `shared` with each of the four others. It's fastest if those begin on cache lines.
pub simd fn Counter.add_four(edit self, shared: [u8], a: [u8], b: [u8], c: [u8], d: [u8]) {
  require shared.size == tile_bytes
  require a.size == tile_bytes, b.size == tile_bytes, c.size == tile_bytes, d.size == tile_bytes
  claim every lane, other in [a, b, c, d] {
    every bit in 0..64 {
      @total(lane, bit)
        == (old self).total(lane, bit) + mismatches(shared, bit, other, bit, tile_bytes / 8)
    }
  }

  @add_all(Tiles { shared, a, b, c, d })
}

// Compares a fold with each of four others, in four fifths of the instructions that `add_four`
// takes. What's counted is the differences in both halves, plus the odd bits of `shared`, less the
// odd bits of the other fold.
pub simd fn Counter.add_folds(edit self, shared: Fold, a: Fold, b: Fold, c: Fold, d: Fold) {
  require shared.first.size == fold_bytes
  require a.first.size == fold_bytes, b.first.size == fold_bytes
  require c.first.size == fold_bytes, d.first.size == fold_bytes
  claim every lane, other in [a, b, c, d] {
    every bit in 0..64 {
      @total(lane, bit)
        == (old self).total(lane, bit) + fold_count(shared, other, 0, bit, fold_bytes / 8)
    }
  }

  @add_all(Folds { shared, a, b, c, d })
}

// Like `add_folds`, for the start of `a`, the end of `a`, and then likewise for `b`. Those are a
// row apart, so each load serves twice.
pub simd fn Counter.add_pairs(edit self, shared: Fold, a: Fold, b: Fold) {
  require shared.first.size == fold_bytes
  require a.first.size == fold_bytes + row_bytes, b.first.size == fold_bytes + row_bytes
  claim every lane, other in [a, a, b, b] {
    every bit in 0..64 {
      @total(lane, bit)
        == (old self).total(lane, bit)
          + fold_count(shared, other, lane % 2 * row_bits, bit, fold_bytes / 8)
    }
  }

  @add_all(Pairs { shared, a, b })
}

// Returns the counts so far for one of the four comparisons.
pub simd fn Counter.counts(self, lane: Size) -> Counts {
  require lane < 4
  claim every bit in 0..64 { result[bit] == @total(lane, bit) }

  var counts = @overflow[lane]
  add_row(edit counts, @units[lane], 0)
  for digit in 0..low_digits { add_row(edit counts, @low[digit][lane], 1 + digit) }
  for level in 0..high_digits {
    add_row(edit counts, @high[level][lane], 1 + low_digits + level)
    if ((@tiles >> level) & 1) == 1 {
      add_row(edit counts, @waiting[level][lane], 1 + low_digits + level)
    }
  }

  counts
}

// Sets each bit of `odd` to whether `first` and `second` differ there.
pub simd fn fold(first: [u8], second: [u8], edit odd: [u8]) {
  require odd.size % row_bytes == 0, first.size == odd.size, second.size == odd.size
  claim every at in 0..odd.size { odd[at] == first[at] ^ second[at] }

  for row in 0..odd.size / row_bytes {
    at = row * row_bytes
    (a, b) = (load(first, at), load(second, at))
    for k in 0..8 { odd.store_le64(at + 8 * k, a[k] ^ b[k]) }
  }
}

// A delayed copy of a fold's half includes the row before it.
pub const copy_bytes = row_bytes + fold_bytes

// Says that the copy for this shift has its first `size` bytes: those of bytes[8..], that many bits
// late.
pub spec fn is_delayed(copies: [u8], bytes: [u8], shift: Int, size: Int) -> Bool {
  opaque

  same_bits(copies, 8 * (shift - 1) * copy_bytes, bytes, 64 - shift, 8 * size)
}

// Makes four copies of bytes[8..], which are delayed by 1, 2, 3 and 4 bits.
pub simd fn delay(bytes: [u8], edit copies: [u8]) {
  require bytes.size == 8 + copy_bytes, copies.size == 4 * copy_bytes
  claim every shift in 1..=4 { is_delayed(copies, bytes, shift, copy_bytes) }

  for row in 0..copy_bytes / row_bytes {
    at = row * row_bytes
    (before, words) = (load(bytes, at), load(bytes, at + 8))
    for shift in 1..5 {
      // Choosing the bits and then rotating takes one instruction less than two shifts do.
      kept = u64.max_value() >> shift
      var delayed = [u64(0); 8]
      for k in 0..8 {
        delayed[k] = ((words[k] & kept) | (before[k] & ~kept)).rotate_left(shift)
      }

      for k in 0..8 {
        invariant every each in 1..=4 {
          is_delayed(
            copies,
            bytes,
            each,
            at + if each < shift { row_bytes } else if each == shift { 8 * k } else { 0 },
          )
        }

        spec earlier = copies
        copies.store_le64((shift - 1) * copy_bytes + at + 8 * k, delayed[k])
        proof store_is_delayed(earlier, copies, bytes, shift, at + 8 * k)
      }
    }
  }
}

// Adds 1 to an item of `counts` for each bit that's set.
pub simd fn add_bits(edit counts: [Int], bytes: [u8]) {
  require bytes.size % 8 == 0, counts.size == 8 * bytes.size
  claim every at in 0..counts.size { counts[at] == (old counts)[at] + bit_at(bytes, at) }

  for index in 0..bytes.size / 8 {
    invariant every at in 0..counts.size {
      counts[at] == (old counts)[at] + if at < 64 * index { bit_at(bytes, at) } else { 0 }
    }

    word = bytes.load_le64(8 * index)
    prove every bit in 0..64 { Int((word >> bit) & 1) == bit_at(bytes, 64 * index + bit) } by {
      prove Int((word >> bit) & 1) == bit_of(word, bit)
    }

    edit own = counts.chunk(index, 64)
    for bit in 0..64 { own[bit] += Int((word >> bit) & 1) }
  }
}

// Counts the set bits of words one at a time, for stretches that don't fill a tile.
pub simd fn add_words(edit counts: Counts, words: [u64]) {
  claim every bit in 0..64 { counts[bit] == (old counts)[bit] + ones(words, bit) }

  for word in words {
    for bit in 0..64 { counts[bit] += Int((word >> bit) & 1) }
  }
}

// Counts each set bit of the row as 2^digit.
inline fn add_row(edit counts: Counts, row: Row, digit: Int) {
  require 0 <= digit <= 1 + low_digits + high_digits
  claim every bit in 0..64 { counts[bit] == (old counts)[bit] + (ones(row, bit) << digit) }

  // Each byte of a sum counts one bit of that byte in the eight words, so it's at most 8.
  var sums = [u64(0); 8]
  for done, word in row {
    invariant every bit in 0..8 { counts_by_byte(sums[bit], row[..done], bit) }

    for bit in 0..8 {
      proof one_more_word(sums[bit], row, done, bit)
      sums[bit] += (word >> bit) & 0x0101_0101_0101_0101
    }
  }

  for byte in 0..8 {
    for bit in 0..8 {
      invariant every at in 0..64 {
        counts[at]
          == (old counts)[at] + if at < 8 * byte + bit { ones(row, at) << digit } else { 0 }
      }

      prove byte_in(sums[bit], byte) == ones(row, 8 * byte + bit)
      counts[8 * byte + bit] += Int((sums[bit] >> (8 * byte)) & 0xff) << digit
    }
  }
}

inline fn load(bytes: [u8], at: Size) -> Row {
  require at + row_bytes <= bytes.size
  claim every k in 0..8 { result[k] == bytes.load_le64(at + 8 * k) }

  var row = [u64(0); 8]
  for k in 0..8 { row[k] = bytes.load_le64(at + 8 * k) }
  row
}

inline fn load_four(a: [u8], b: [u8], c: [u8], d: [u8], at: Size) -> Rows {
  [load(a, at), load(b, at), load(c, at), load(d, at)]
}

// Rows that are copied whole would be kept in memory, so these two go lane by lane.
inline fn assign(edit to: Rows, from: Rows) {
  claim to == from

  for lane in 0..4 {
    for k in 0..8 { to[lane][k] = from[lane][k] }
  }
}

inline fn fetch(rows: Rows) -> Rows {
  claim result == rows

  var fetched = [[u64(0); 8]; 4]
  assign(edit fetched, rows)
  fetched
}

// Adds each bit of a and b to the same bit of `digit`, and returns the carries.
inline fn add(edit digit: Rows, a: Rows, b: Rows) -> Rows {
  claim every lane in 0..4 {
    every bit in 0..64 {
      ones(digit[lane], bit) + 2 * ones(result[lane], bit)
        == ones((old digit)[lane], bit) + ones(a[lane], bit) + ones(b[lane], bit)
    }
  } by {
    row_adds_up((old digit)[lane], a[lane], b[lane], digit[lane], result[lane], bit)
  }

  var carry = [[u64(0); 8]; 4]
  for lane in 0..4 {
    invariant every each in lane..4 { digit[each] == (old digit)[each] }
    invariant every each in 0..lane {
      every k in 0..8 {
        adds_up((old digit)[each][k], a[each][k], b[each][k], digit[each][k], carry[each][k])
      }
    }

    for k in 0..8 {
      sum = digit[lane][k] ^ a[lane][k] ^ b[lane][k]
      carry[lane][k] = (a[lane][k] & b[lane][k]) | ((a[lane][k] ^ b[lane][k]) & ~sum)
      digit[lane][k] = sum
    }
  }

  carry
}

// Each of these adds that many rows, and returns the carries out of the last digit that it uses.
inline fn add_2(
  comparison: any Comparison,
  edit units: Rows,
  edit low: [Rows; 3],
  at: Size,
) -> Rows {
  require at + 2 * row_bytes <= fold_bytes
  proved require at % row_bytes == 0
  claim every lane in 0..4 {
    every bit in 0..64 {
      low_total(units, low, lane, bit)
          + 4 * ones(result[lane], bit)
          - low_total(old units, old low, lane, bit)
        == comparison.count(lane, bit, at + 2 * row_bytes) - comparison.count(lane, bit, at)
    }
  }

  first = comparison.twos(edit units, at)
  second = comparison.twos(edit units, at + row_bytes)
  add(edit low[0], first, second)
}

inline fn add_4(
  comparison: any Comparison,
  edit units: Rows,
  edit low: [Rows; 3],
  at: Size,
) -> Rows {
  require at + 4 * row_bytes <= fold_bytes
  proved require at % row_bytes == 0
  claim every lane in 0..4 {
    every bit in 0..64 {
      low_total(units, low, lane, bit)
          + 8 * ones(result[lane], bit)
          - low_total(old units, old low, lane, bit)
        == comparison.count(lane, bit, at + 4 * row_bytes) - comparison.count(lane, bit, at)
    }
  }

  first = add_2(comparison, edit units, edit low, at)
  second = add_2(comparison, edit units, edit low, at + 2 * row_bytes)
  add(edit low[1], first, second)
}

inline fn add_8(
  comparison: any Comparison,
  edit units: Rows,
  edit low: [Rows; 3],
  at: Size,
) -> Rows {
  require at + 8 * row_bytes <= fold_bytes
  proved require at % row_bytes == 0
  claim every lane in 0..4 {
    every bit in 0..64 {
      low_total(units, low, lane, bit)
          + 16 * ones(result[lane], bit)
          - low_total(old units, old low, lane, bit)
        == comparison.count(lane, bit, at + 8 * row_bytes) - comparison.count(lane, bit, at)
    }
  }

  first = add_4(comparison, edit units, edit low, at)
  second = add_4(comparison, edit units, edit low, at + 4 * row_bytes)
  add(edit low[2], first, second)
}

inline fn Counter.add_all(edit self, comparison: any Comparison) {
  claim every lane in 0..4 {
    every bit in 0..64 {
      @total(lane, bit) - (old self).total(lane, bit)
        == comparison.count(lane, bit, fold_bytes) - comparison.count(lane, bit, 0)
    }
  }

  // The registers have room for three digits.
  var low = [[[u64(0); 8]; 4]; 3], sixteens = [[[u64(0); 8]; 4]; 4]
  for digit in 0..3 { assign(edit low[digit], @low[digit]) }
  for part in 0..4 {
    assign(edit sixteens[part], add_8(comparison, edit @units, edit low, part * 8 * row_bytes))
  }

  for digit in 0..3 { assign(edit @low[digit], low[digit]) }

  first = add(edit @low[3], sixteens[0], sixteens[1])
  second = add(edit @low[3], sixteens[2], sixteens[3])
  @add_high(add(edit @low[4], first, second))
}

// Counts 64 for each bit that's set.
inline fn Counter.add_high(edit self, rows: Rows) {
  claim every lane in 0..4 {
    every bit in 0..64 {
      @total(lane, bit) == (old self).total(lane, bit) + 64 * ones(rows[lane], bit)
    }
  }

  var carry = fetch(rows)
  earlier_tiles = @tiles
  @tiles += 1
  for level in 0..high_digits {
    invariant @tiles % (1 << level) == 0
    invariant every above in level..high_digits { @high[above] == (old @high)[above] }
    invariant every lane in 0..4 {
      every bit in 0..64 {
        high_total(@high, @waiting, @tiles, level, lane, bit)
            + (ones(carry[lane], bit) << (6 + level))
          == high_total(old @high, @waiting, earlier_tiles, level, lane, bit)
            + 64 * ones(rows[lane], bit)
      }
    }

    if ((earlier_tiles >> level) & 1) == 0 {
      assign(edit @waiting[level], carry)
      prove every lane in 0..4 {
        every bit in 0..64 {
          high_total(@high, @waiting, @tiles, high_digits, lane, bit)
            == high_total(old @high, old @waiting, earlier_tiles, high_digits, lane, bit)
              + 64 * ones(rows[lane], bit)
        }
      } by {
        carry_waits(old @high, @high, old @waiting, @waiting, earlier_tiles, level, lane, bit)
      }

      return
    }

    spec (high_before, carry_in) = (@high, carry)
    assign(edit carry, add(edit @high[level], @waiting[level], carry))
    prove every lane in 0..4 {
      every bit in 0..64 {
        high_total(@high, @waiting, @tiles, level, lane, bit)
          == high_total(high_before, @waiting, @tiles, level, lane, bit)
      }
    } by {
      same_levels(high_before, @high, @waiting, @waiting, @tiles, @tiles, 0, level, lane, bit)
    }
  }

  @add_overflow(fetch(carry))
}

simd fn Counter.add_overflow(edit self, carry: Rows) {
  claim identical(self, Counter { ..old self, overflow: @overflow })
  claim every lane in 0..4 {
    every bit in 0..64 {
      @overflow[lane][bit] == (old @overflow)[lane][bit] + 8192 * ones(carry[lane], bit)
    }
  }

  for lane in 0..4 {
    add_row(edit @overflow[lane], carry[lane], 1 + low_digits + high_digits)
  }
}
