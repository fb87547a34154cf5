// Population counts by position: how many 64-bit words have bit 0 set, how many bit 1, and so on.
//
// An ordinary population count forgets where the bits were. So these loops use the Harley-Seal
// method, which keeps a binary counter for every bit of a vector, with one vector for each digit.
// They make four comparisons at once, since a load that all four share costs a quarter as much.

pub const row_bytes = 64

// A counter takes this much at a time, which leaves room in the first cache for several copies.
pub const tile_bytes = 64 * row_bytes

// The digits that a tile's rows are added into, and the ones above them, which change less often.
const low_digits = 6
const high_digits = 7

// Item p is the count for the bits whose index in the input, modulo 64, is p.
pub type Counts = [Int; 64]
pub type Shift = Int where 1 <= it <= 7

type Row = [u64; 8]

// A row for each of the four comparisons.
type Rows = [Row; 4]

// Running counts of the places where bits differ, in each of four comparisons.
pub type Counter {
  low: [Rows; low_digits] = [[[0; 8]; 4]; low_digits],
  high: [Rows; high_digits] = [[[0; 8]; 4]; high_digits],

  // An adder takes two carries at once, so the first waits here for the second. There's one waiting
  // at each level whose bit is set in `tiles`.
  waiting: [Rows; high_digits] = [[[0; 8]; 4]; high_digits],

  // What has been carried out of the top digit.
  overflow: [Counts; 4] = [[0; 64]; 4],
  tiles: Size = 0,

  // This keeps every row of a list of counters within one cache line.
  padding: [u64; 7] = [0; 7],
}

pub fn Counter.new() -> Counter { Counter {} }

// Compares `shared` with each of the four others. It's fastest if those begin on cache lines.
pub simd fn Counter.add_four(edit self, shared: [u8], a: [u8], b: [u8], c: [u8], d: [u8]) {
  require shared.size == tile_bytes
  require a.size == tile_bytes, b.size == tile_bytes, c.size == tile_bytes, d.size == tile_bytes

  @add_tile(at => (load(shared, at), [load(a, at), load(b, at), load(c, at), load(d, at)]))
}

// Compares `shared` with the start of `a`, with the end of `a`, and then likewise with `b`. Those
// are a row apart, so each load serves twice.
pub simd fn Counter.add_pairs(edit self, shared: [u8], a: [u8], b: [u8]) {
  require shared.size == tile_bytes
  require a.size == tile_bytes + row_bytes, b.size == tile_bytes + row_bytes

  @add_tile(at => {
    next = at + row_bytes
    (load(shared, at), [load(a, at), load(a, next), load(b, at), load(b, next)])
  })
}

// Returns the counts so far for one of the four comparisons.
pub simd fn Counter.counts(self, lane: Size) -> Counts {
  require lane < 4

  var counts = @overflow[lane]
  for digit in 0..low_digits { add_row(edit counts, @low[digit][lane], digit) }
  for level in 0..high_digits {
    add_row(edit counts, @high[level][lane], low_digits + level)
    if ((@tiles >> level) & 1) == 1 {
      add_row(edit counts, @waiting[level][lane], low_digits + level)
    }
  }

  counts
}

// Sets bit i of `delayed` to the bit that's `shift` before bit i of bytes[8..].
pub simd fn delay(bytes: [u8], shift: Shift, edit delayed: [u8]) {
  require delayed.size % row_bytes == 0, bytes.size == delayed.size + 8

  for row in 0..delayed.size / row_bytes {
    at = row * row_bytes
    before = load(bytes, at)
    var words = load(bytes, at + 8)
    for k in 0..8 {
      words[k] = (words[k] <<% shift) | (before[k] >> (64 - shift))
    }

    for k in 0..8 { delayed.store_le64(at + 8 * k, words[k]) }
  }
}

// Counts the set bits of words one at a time, for stretches that don't fill a tile.
pub simd fn add_words(edit counts: Counts, words: [u64]) {
  var found = [u64(0); 64]
  for word in words {
    // A count can't pass the number of words, so it doesn't wrap.
    for bit in 0..64 { found[bit] = found[bit] +% ((word >> bit) & 1) }
  }

  for bit in 0..64 { counts[bit] += Int(found[bit]) }
}

// Counts each set bit of the row as 2^digit.
inline fn add_row(edit counts: Counts, row: Row, digit: Int) {
  require 0 <= digit <= low_digits + high_digits

  // Each byte of a sum counts one bit of that byte in the eight words, so it's at most 8.
  var sums = [u64(0); 8]
  for word in row {
    for bit in 0..8 {
      sums[bit] = sums[bit] +% ((word >> bit) & 0x0101_0101_0101_0101)
    }
  }

  for byte in 0..8 {
    for bit in 0..8 {
      counts[8 * byte + bit] += Int((sums[bit] >> (8 * byte)) & 0xff) << digit
    }
  }
}

inline fn load(bytes: [u8], at: Size) -> Row {
  require at + row_bytes <= bytes.size

  var row = [u64(0); 8]
  for k in 0..8 { row[k] = bytes.load_le64(at + 8 * k) }
  row
}

// Rows that are copied whole would be kept in memory, so these two go lane by lane.
inline fn assign(edit to: Rows, from: Rows) {
  for lane in 0..4 {
    for k in 0..8 { to[lane][k] = from[lane][k] }
  }
}

inline fn fetch(rows: Rows) -> Rows {
  var fetched = [[u64(0); 8]; 4]
  assign(edit fetched, rows)
  fetched
}

// Adds each bit of a and b to the same bit of `digit`, and returns the carries.
inline fn add(edit digit: Rows, a: Rows, b: Rows) -> Rows {
  var carry = [[u64(0); 8]; 4]
  for lane in 0..4 {
    for k in 0..8 {
      sum = digit[lane][k] ^ a[lane][k] ^ b[lane][k]
      carry[lane][k] = (a[lane][k] & b[lane][k]) | ((a[lane][k] ^ b[lane][k]) & ~sum)
      digit[lane][k] = sum
    }
  }

  carry
}

// Adds the differences in two rows to the units, and returns the carries. There's a carry just when
// a unit falls from 1 to 0, so the differences themselves are never needed. With AVX-512 that makes
// three instructions in place of four.
inline fn add_2(edit units: Rows, at: Size, rows_at: fn(Size) -> (Row, Rows)) -> Rows {
  (first, first_others) = rows_at(at)
  (second, second_others) = rows_at(at + row_bytes)
  var carry = [[u64(0); 8]; 4]
  for lane in 0..4 {
    for k in 0..8 {
      between = units[lane][k] ^ first[k] ^ first_others[lane][k]
      after = between ^ second[k] ^ second_others[lane][k]
      carry[lane][k] = (units[lane][k] & ~between) | (between & ~after)
      units[lane][k] = after
    }
  }

  carry
}

// Each of these adds that many rows, and returns the carries out of the last digit that it uses.
inline fn add_4(edit low: [Rows; 4], at: Size, rows_at: fn(Size) -> (Row, Rows)) -> Rows {
  first = add_2(edit low[0], at, rows_at)
  second = add_2(edit low[0], at + 2 * row_bytes, rows_at)
  add(edit low[1], first, second)
}

inline fn add_8(edit low: [Rows; 4], at: Size, rows_at: fn(Size) -> (Row, Rows)) -> Rows {
  first = add_4(edit low, at, rows_at)
  second = add_4(edit low, at + 4 * row_bytes, rows_at)
  add(edit low[2], first, second)
}

inline fn add_16(edit low: [Rows; 4], at: Size, rows_at: fn(Size) -> (Row, Rows)) -> Rows {
  first = add_8(edit low, at, rows_at)
  second = add_8(edit low, at + 8 * row_bytes, rows_at)
  add(edit low[3], first, second)
}

// `rows_at` returns the shared row at an offset in the tile, and the four to compare it with.
inline fn Counter.add_tile(edit self, rows_at: fn(Size) -> (Row, Rows)) {
  // The registers have room for four digits.
  var low = [[[u64(0); 8]; 4]; 4], sixteens = [[[u64(0); 8]; 4]; 4]
  for digit in 0..4 { assign(edit low[digit], @low[digit]) }
  for part in 0..4 {
    assign(edit sixteens[part], add_16(edit low, part * 16 * row_bytes, rows_at))
  }

  for digit in 0..4 { assign(edit @low[digit], low[digit]) }

  first = add(edit @low[4], sixteens[0], sixteens[1])
  second = add(edit @low[4], sixteens[2], sixteens[3])
  var carry = fetch(add(edit @low[5], first, second))

  earlier_tiles = @tiles
  @tiles += 1
  for level in 0..high_digits {
    if ((earlier_tiles >> level) & 1) == 0 {
      assign(edit @waiting[level], carry)
      return
    }

    assign(edit carry, add(edit @high[level], @waiting[level], carry))
  }

  @add_overflow(fetch(carry))
}

simd fn Counter.add_overflow(edit self, carry: Rows) {
  for lane in 0..4 {
    add_row(edit @overflow[lane], carry[lane], low_digits + high_digits)
  }
}
