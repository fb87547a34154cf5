// Population counts by position: how many 64-bit words have bit 0 set, how many bit 1, and so on.
//
// An ordinary population count forgets where the bits were. So these loops use the Harley-Seal
// method, which keeps a binary counter for every bit of a vector, with one vector for each digit.

// The functions here take whole groups of 16 vectors.
pub const group_bytes = 1024

// A group adds at most 1 to a counter that's a byte wide.
pub const max_bytes = 255 * group_bytes

// Item p is the count for the bits whose index in the input, modulo 64, is p.
pub type Counts = [Int; 64]
pub type Shift = Int where 1 <= it <= 7

type Row = [u64; 8]

const low_bits: u64 = 0x0101_0101_0101_0101
const even_bytes: u64 = 0x00ff_00ff_00ff_00ff

// Counts the bits that are set.
pub simd fn ones(bytes: [u8]) -> Counts {
  require bytes.size % group_bytes == 0, bytes.size <= max_bytes

  count_rows(bytes.size / group_bytes, at => load(bytes, at))
}

// Counts the places where bit i of `later` differs from bit i of `earlier`.
pub simd fn differences(later: [u8], earlier: [u8]) -> Counts {
  require later.size % group_bytes == 0, later.size <= max_bytes, earlier.size == later.size

  count_rows(later.size / group_bytes, at => {
    var row = load(later, at)
    other = load(earlier, at)
    for k in 0..8 { row[k] ^= other[k] }
    row
  })
}

// Counts the places where bit i of `later` differs from bit i + shift of `earlier`.
pub simd fn shifted_differences(later: [u8], earlier: [u8], shift: Shift) -> Counts {
  require later.size % group_bytes == 0, later.size <= max_bytes, earlier.size == later.size + 1

  count_rows(later.size / group_bytes, at => {
    var row = load(later, at)

    // The second load supplies the bits that shifting the first one leaves empty. They agree
    // wherever they overlap.
    low = load(earlier, at)
    high = load(earlier, at + 1)
    for k in 0..8 { row[k] ^= (low[k] >> shift) | (high[k] <<% (8 - shift)) }
    row
  })
}

inline fn load(bytes: [u8], at: Size) -> Row {
  require at + 64 <= bytes.size

  var row = [u64(0); 8]
  for k in 0..8 { row[k] = bytes.load_le64(at + 8 * k) }
  row
}

// Adds each bit of a and b to the same bit of `digit`, and returns the carries.
inline fn add(edit digit: Row, a: Row, b: Row) -> Row {
  var carry = [u64(0); 8]
  for k in 0..8 {
    either = a[k] ^ b[k]
    carry[k] = (a[k] & b[k]) | (either & digit[k])
    digit[k] ^= either
  }

  carry
}

// Moves the given bit of each byte to the bottom of that byte, and clears the rest.
inline fn pick(word: u64, bit: Int) -> u64 {
  require 0 <= bit < 8

  (word >> bit) & low_bits
}

// Counts the set bits of the rows that `row_at` returns for the offsets 0, 64, 128 and so on.
// The sums use +% only to do without guards. The comments say why none of them wraps.
inline fn count_rows(groups: Size, row_at: fn(Size) -> Row) -> Counts {
  require groups <= 255

  var units = [u64(0); 8], twos = [u64(0); 8], fours = [u64(0); 8], eights = [u64(0); 8]

  // Each byte of sixteens[bit] counts the carries out of `eights` at that bit of the byte. It gains
  // at most 1 for each group.
  var sixteens = [[u64(0); 8]; 8]
  for group in 0..groups {
    at = group * group_bytes
    a = add(edit units, row_at(at), row_at(at + 64))
    b = add(edit units, row_at(at + 128), row_at(at + 192))
    ab = add(edit twos, a, b)
    c = add(edit units, row_at(at + 256), row_at(at + 320))
    d = add(edit units, row_at(at + 384), row_at(at + 448))
    cd = add(edit twos, c, d)
    first_half = add(edit fours, ab, cd)
    e = add(edit units, row_at(at + 512), row_at(at + 576))
    f = add(edit units, row_at(at + 640), row_at(at + 704))
    ef = add(edit twos, e, f)
    g = add(edit units, row_at(at + 768), row_at(at + 832))
    h = add(edit units, row_at(at + 896), row_at(at + 960))
    gh = add(edit twos, g, h)
    second_half = add(edit fours, ef, gh)
    carry = add(edit eights, first_half, second_half)
    for bit in 0..8 {
      for k in 0..8 { sixteens[bit][k] = sixteens[bit][k] +% pick(carry[k], bit) }
    }
  }

  var counts = [0; 64]
  for bit in 0..8 {
    // Add up the eight lanes. Each byte of `rest` reaches at most 8 * 15. The sixteens can reach
    // 8 * 255, so their even and odd bytes are added apart, in 16 bits each.
    var rest: u64 = 0, even: u64 = 0, odd: u64 = 0
    for k in 0..8 {
      low_digits = pick(units[k], bit) | (pick(twos[k], bit) <<% 1)
      high_digits = (pick(fours[k], bit) <<% 2) | (pick(eights[k], bit) <<% 3)
      rest = rest +% (low_digits | high_digits)
      even = even +% (sixteens[bit][k] & even_bytes)
      odd = odd +% ((sixteens[bit][k] >> 8) & even_bytes)
    }

    for pair in 0..4 {
      at = 16 * pair
      counts[at + bit] = 16 * Int((even >> at) & 0xffff) + Int((rest >> at) & 0xff)
      counts[at + 8 + bit] = 16 * Int((odd >> at) & 0xffff) + Int((rest >> (at + 8)) & 0xff)
    }
  }

  counts
}
