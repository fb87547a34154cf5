// Population counts by position: how many 64-bit words have bit 0 set, how many bit 1, and so on.
//
// An ordinary population count forgets where the bits were. So these loops use the Harley-Seal
// method, which keeps a binary counter for every bit of a vector, with one vector for each digit.
// They make four comparisons at once, since a load that all four share costs a quarter as much.

pub const row_bytes = 64

// A counter takes this much at a time, which leaves room in the first cache for several copies.
pub const tile_bytes = 64 * row_bytes

// A tile that has been folded in half.
pub const fold_bytes = tile_bytes / 2

// Above the units are the digits that each tile is added into, and then ones that change less
// often.
const low_digits = 5
const high_digits = 7

// Item p is the count for the bits whose index in the input, modulo 64, is p.
pub type Counts = [Int; 64]

// Two stretches of input, kept as the first and the places where the second differs from it. Those
// are the places where an odd number of the two bits is set.
pub data Fold { first: [u8], odd: [u8] } where first.size == odd.size

pub inline fn Fold.part(self, from: Size, size: Size) -> Fold {
  Fold { first: @first[from..][..size], odd: @odd[from..][..size] }
}

type Row = [u64; 8]

// A row for each of the four comparisons.
type Rows = [Row; 4]

// Running counts of the places where bits differ, in each of four comparisons.
pub type Counter {
  units: Rows = [[0; 8]; 4],
  low: [Rows; low_digits] = [[[0; 8]; 4]; low_digits],
  high: [Rows; high_digits] = [[[0; 8]; 4]; high_digits],

  // An adder takes two carries at once, so the first waits here for the second. There's one waiting
  // at each level whose bit is set in `tiles`.
  waiting: [Rows; high_digits] = [[[0; 8]; 4]; high_digits],

  // What has been carried out of the top digit.
  overflow: [Counts; 4] = [[0; 64]; 4],
  tiles: Size = 0,

  // This keeps every row of a list of counters within one cache line.
  padding: [u64; 7] = [0; 7],
}

pub fn Counter.new() -> Counter { Counter {} }

// Compares `shared` with each of the four others. It's fastest if those begin on cache lines.
pub simd fn Counter.add_four(edit self, shared: [u8], a: [u8], b: [u8], c: [u8], d: [u8]) {
  require shared.size == tile_bytes
  require a.size == tile_bytes, b.size == tile_bytes, c.size == tile_bytes, d.size == tile_bytes

  var units = fetch(@units)
  @add_twos(at => {
    first = 2 * at
    second = first + row_bytes
    between = toggled(units, load(shared, first), load_four(a, b, c, d, first))
    after = toggled(between, load(shared, second), load_four(a, b, c, d, second))
    twos = falls(units, between, after)
    assign(edit units, after)
    twos
  })

  assign(edit @units, units)
}

// Compares a fold with each of four others, in four fifths of the instructions that `add_four`
// takes. What's counted is the differences in both halves, plus the odd bits of `shared`, less the
// odd bits of the other fold.
pub simd fn Counter.add_folds(edit self, shared: Fold, a: Fold, b: Fold, c: Fold, d: Fold) {
  require shared.first.size == fold_bytes
  require a.first.size == fold_bytes, b.first.size == fold_bytes
  require c.first.size == fold_bytes, d.first.size == fold_bytes

  @add_twos(at => {
    firsts = load_four(a.first, b.first, c.first, d.first, at)
    odds = load_four(a.odd, b.odd, c.odd, d.odd, at)
    halves(load(shared.first, at), load(shared.odd, at), firsts, odds)
  })
}

// Like `add_folds`, for the start of `a`, the end of `a`, and then likewise for `b`. Those are a
// row apart, so each load serves twice.
pub simd fn Counter.add_pairs(edit self, shared: Fold, a: Fold, b: Fold) {
  require shared.first.size == fold_bytes
  require a.first.size == fold_bytes + row_bytes, b.first.size == fold_bytes + row_bytes

  @add_twos(at => {
    next = at + row_bytes
    firsts = [load(a.first, at), load(a.first, next), load(b.first, at), load(b.first, next)]
    odds = [load(a.odd, at), load(a.odd, next), load(b.odd, at), load(b.odd, next)]
    halves(load(shared.first, at), load(shared.odd, at), firsts, odds)
  })
}

// Returns the counts so far for one of the four comparisons.
pub simd fn Counter.counts(self, lane: Size) -> Counts {
  require lane < 4

  var counts = @overflow[lane]
  add_row(edit counts, @units[lane], 0)
  for digit in 0..low_digits { add_row(edit counts, @low[digit][lane], 1 + digit) }
  for level in 0..high_digits {
    add_row(edit counts, @high[level][lane], 1 + low_digits + level)
    if ((@tiles >> level) & 1) == 1 {
      add_row(edit counts, @waiting[level][lane], 1 + low_digits + level)
    }
  }

  counts
}

// Sets each bit of `odd` to whether `first` and `second` differ there.
pub simd fn fold(first: [u8], second: [u8], edit odd: [u8]) {
  require odd.size % row_bytes == 0, first.size == odd.size, second.size == odd.size

  for row in 0..odd.size / row_bytes {
    at = row * row_bytes
    (a, b) = (load(first, at), load(second, at))
    for k in 0..8 { odd.store_le64(at + 8 * k, a[k] ^ b[k]) }
  }
}

// A delayed copy of a fold's half includes the row before it.
pub const copy_bytes = row_bytes + fold_bytes

// Makes four copies of bytes[8..], which are delayed by 1, 2, 3 and 4 bits.
pub simd fn delay(bytes: [u8], edit copies: [u8]) {
  require bytes.size == 8 + copy_bytes, copies.size == 4 * copy_bytes

  for row in 0..copy_bytes / row_bytes {
    at = row * row_bytes
    (before, words) = (load(bytes, at), load(bytes, at + 8))
    for shift in 1..5 {
      // Choosing the bits and then rotating takes one instruction less than two shifts do.
      kept = u64.max_value() >> shift
      var delayed = [u64(0); 8]
      for k in 0..8 {
        delayed[k] = ((words[k] & kept) | (before[k] & ~kept)).rotate_left(shift)
      }

      for k in 0..8 {
        copies.store_le64((shift - 1) * copy_bytes + at + 8 * k, delayed[k])
      }
    }
  }
}

// Adds 1 to an item of `counts` for each bit that's set.
pub simd fn add_bits(edit counts: [Int], bytes: [u8]) {
  require bytes.size % 8 == 0, counts.size == 8 * bytes.size

  for index in 0..bytes.size / 8 {
    word = bytes.load_le64(8 * index)
    edit own = counts.chunk(index, 64)
    for bit in 0..64 { own[bit] += Int((word >> bit) & 1) }
  }
}

// Counts the set bits of words one at a time, for stretches that don't fill a tile.
pub simd fn add_words(edit counts: Counts, words: [u64]) {
  for word in words {
    for bit in 0..64 { counts[bit] += Int((word >> bit) & 1) }
  }
}

// Counts each set bit of the row as 2^digit.
inline fn add_row(edit counts: Counts, row: Row, digit: Int) {
  require 0 <= digit <= 1 + low_digits + high_digits

  // Each byte of a sum counts one bit of that byte in the eight words, so it's at most 8.
  var sums = [u64(0); 8]
  for word in row {
    for bit in 0..8 { sums[bit] += (word >> bit) & 0x0101_0101_0101_0101 }
  }

  for byte in 0..8 {
    for bit in 0..8 {
      counts[8 * byte + bit] += Int((sums[bit] >> (8 * byte)) & 0xff) << digit
    }
  }
}

inline fn load(bytes: [u8], at: Size) -> Row {
  require at + row_bytes <= bytes.size

  var row = [u64(0); 8]
  for k in 0..8 { row[k] = bytes.load_le64(at + 8 * k) }
  row
}

inline fn load_four(a: [u8], b: [u8], c: [u8], d: [u8], at: Size) -> Rows {
  [load(a, at), load(b, at), load(c, at), load(d, at)]
}

// Rows that are copied whole would be kept in memory, so these two go lane by lane.
inline fn assign(edit to: Rows, from: Rows) {
  for lane in 0..4 {
    for k in 0..8 { to[lane][k] = from[lane][k] }
  }
}

inline fn fetch(rows: Rows) -> Rows {
  var fetched = [[u64(0); 8]; 4]
  assign(edit fetched, rows)
  fetched
}

// Adds each bit of a and b to the same bit of `digit`, and returns the carries.
inline fn add(edit digit: Rows, a: Rows, b: Rows) -> Rows {
  var carry = [[u64(0); 8]; 4]
  for lane in 0..4 {
    for k in 0..8 {
      sum = digit[lane][k] ^ a[lane][k] ^ b[lane][k]
      carry[lane][k] = (a[lane][k] & b[lane][k]) | ((a[lane][k] ^ b[lane][k]) & ~sum)
      digit[lane][k] = sum
    }
  }

  carry
}

// Returns the units after the differences between `shared` and each of `others` are added to them.
inline fn toggled(units: Rows, shared: Row, others: Rows) -> Rows {
  var after = [[u64(0); 8]; 4]
  for lane in 0..4 {
    for k in 0..8 {
      after[lane][k] = units[lane][k] ^ shared[k] ^ others[lane][k]
    }
  }

  after
}

// There's a carry just when a unit falls from 1 to 0, so the differences themselves are never
// needed. With AVX-512, two rows then take three instructions in place of four.
inline fn falls(before: Rows, between: Rows, after: Rows) -> Rows {
  var carry = [[u64(0); 8]; 4]
  for lane in 0..4 {
    for k in 0..8 {
      carry[lane][k] = (before[lane][k] & ~between[lane][k]) | (between[lane][k] & ~after[lane][k])
    }
  }

  carry
}

// Returns half of: the differences between two folds, plus `odd`, less the other's odd bit.
//
// If their odd bits are equal, then either both halves differ or neither does. Otherwise just one
// does, and the odd bits make that 2 or 0. So two rows take two instructions, and need no units.
inline fn halves(first: Row, odd: Row, firsts: Rows, odds: Rows) -> Rows {
  var twos = [[u64(0); 8]; 4]
  for lane in 0..4 {
    for k in 0..8 {
      differs = first[k] ^ firsts[lane][k]
      twos[lane][k] = (differs & ~(odd[k] ^ odds[lane][k])) | (odd[k] & ~odds[lane][k])
    }
  }

  twos
}

// Each of these adds that many rows, and returns the carries out of the last digit that it uses.
inline fn add_2(edit low: [Rows; 3], at: Size, twos_at: fn(Size) -> Rows) -> Rows {
  first = twos_at(at)
  second = twos_at(at + row_bytes)
  add(edit low[0], first, second)
}

inline fn add_4(edit low: [Rows; 3], at: Size, twos_at: fn(Size) -> Rows) -> Rows {
  first = add_2(edit low, at, twos_at)
  second = add_2(edit low, at + 2 * row_bytes, twos_at)
  add(edit low[1], first, second)
}

inline fn add_8(edit low: [Rows; 3], at: Size, twos_at: fn(Size) -> Rows) -> Rows {
  first = add_4(edit low, at, twos_at)
  second = add_4(edit low, at + 4 * row_bytes, twos_at)
  add(edit low[2], first, second)
}

// Counts 2 for each bit that `twos_at` returns, for each row's offset in a fold, in order.
inline fn Counter.add_twos(edit self, twos_at: fn(Size) -> Rows) {
  // The registers have room for three digits.
  var low = [[[u64(0); 8]; 4]; 3], sixteens = [[[u64(0); 8]; 4]; 4]
  for digit in 0..3 { assign(edit low[digit], @low[digit]) }
  for part in 0..4 {
    assign(edit sixteens[part], add_8(edit low, part * 8 * row_bytes, twos_at))
  }

  for digit in 0..3 { assign(edit @low[digit], low[digit]) }

  first = add(edit @low[3], sixteens[0], sixteens[1])
  second = add(edit @low[3], sixteens[2], sixteens[3])
  var carry = fetch(add(edit @low[4], first, second))

  earlier_tiles = @tiles
  @tiles += 1
  for level in 0..high_digits {
    if ((earlier_tiles >> level) & 1) == 0 {
      assign(edit @waiting[level], carry)
      return
    }

    assign(edit carry, add(edit @high[level], @waiting[level], carry))
  }

  @add_overflow(fetch(carry))
}

simd fn Counter.add_overflow(edit self, carry: Rows) {
  for lane in 0..4 {
    add_row(edit @overflow[lane], carry[lane], 1 + low_digits + high_digits)
  }
}
