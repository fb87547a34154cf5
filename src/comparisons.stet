// The three ways in which a counter is given its input.
part of popcount

// Four comparisons, which are made a row of a fold at a time. That's two rows of a tile.
trait Comparison {
  // What a lane has to count at one bit, in the rows before the offset `at` of a fold.
  spec count(self, lane: Int, bit: Int, at: Int) -> Int

  // Adds the row at `at` to the units, and returns the carries.
  twos(self, edit units: Rows, at: Size) -> Rows
    require at + row_bytes <= fold_bytes
    claim every lane in 0..4 {
      every bit in 0..64 { has_added_row(self, at, old units, units, result, lane, bit) }
    }
}

// Says that the units and their carries have gained just what the row at `at` has to count.
spec fn has_added_row(
  comparison: any Comparison,
  at: Int,
  before: Rows,
  units: Rows,
  twos: Rows,
  lane: Int,
  bit: Int,
) -> Bool {
  require 0 <= lane < 4

  gain = ones(units[lane], bit) + 2 * ones(twos[lane], bit) - ones(before[lane], bit)
  at % row_bytes != 0
    or gain == comparison.count(lane, bit, at + row_bytes) - comparison.count(lane, bit, at)
}

data Tiles { shared: [u8], a: [u8], b: [u8], c: [u8], d: [u8] }
  where shared.size == tile_bytes,
    a.size == tile_bytes,
    b.size == tile_bytes,
    c.size == tile_bytes,
    d.size == tile_bytes

data Folds { shared: Fold, a: Fold, b: Fold, c: Fold, d: Fold }
  where shared.first.size == fold_bytes,
    a.first.size == fold_bytes,
    b.first.size == fold_bytes,
    c.first.size == fold_bytes,
    d.first.size == fold_bytes

data Pairs { shared: Fold, a: Fold, b: Fold }
  where shared.first.size == fold_bytes,
    a.first.size == fold_bytes + row_bytes,
    b.first.size == fold_bytes + row_bytes

Tiles is Comparison {
  spec fn count(self, lane: Int, bit: Int, at: Int) -> Int {
    mismatches(@shared, bit, in_lane(lane, @a, @b, @c, @d), bit, 2 * at / 8)
  }

  inline fn twos(self, edit units: Rows, at: Size) -> Rows {
    claim every lane in 0..4 {
      every bit in 0..64 { has_added_row(self, at, old units, units, result, lane, bit) }
    } by {
      other = in_lane(lane, @a, @b, @c, @d)
      toggles_count(@shared, other, 2 * at, (old units)[lane], units[lane], result[lane], bit, 8)
    }

    first = 2 * at
    second = first + row_bytes
    between = toggled(units, load(@shared, first), load_four(@a, @b, @c, @d, first))
    after = toggled(between, load(@shared, second), load_four(@a, @b, @c, @d, second))
    twos = falls(units, between, after)
    assign(edit units, after)
    twos
  }
}

Folds is Comparison {
  spec fn count(self, lane: Int, bit: Int, at: Int) -> Int {
    fold_count(@shared, in_lane(lane, @a, @b, @c, @d), 0, bit, at / 8)
  }

  inline fn twos(self, edit _units: Rows, at: Size) -> Rows {
    claim every lane in 0..4 {
      every bit in 0..64 {
        has_added_row(self, at, old _units, _units, result, lane, bit)
      }
    } by {
      halves_count(@shared, in_lane(lane, @a, @b, @c, @d), at, 0, result[lane], bit, 8)
    }

    firsts = load_four(@a.first, @b.first, @c.first, @d.first, at)
    odds = load_four(@a.odd, @b.odd, @c.odd, @d.odd, at)
    halves(load(@shared.first, at), load(@shared.odd, at), firsts, odds)
  }
}

Pairs is Comparison {
  spec fn count(self, lane: Int, bit: Int, at: Int) -> Int {
    fold_count(@shared, in_lane(lane, @a, @a, @b, @b), lane % 2 * row_bits, bit, at / 8)
  }

  inline fn twos(self, edit _units: Rows, at: Size) -> Rows {
    claim every lane in 0..4 {
      every bit in 0..64 {
        has_added_row(self, at, old _units, _units, result, lane, bit)
      }
    } by {
      halves_count(@shared, @a, at, 0, result[0], bit, 8)
      halves_count(@shared, @a, at, row_bytes, result[1], bit, 8)
      halves_count(@shared, @b, at, 0, result[2], bit, 8)
      halves_count(@shared, @b, at, row_bytes, result[3], bit, 8)
    }

    next = at + row_bytes
    firsts = [load(@a.first, at), load(@a.first, next), load(@b.first, at), load(@b.first, next)]
    odds = [load(@a.odd, at), load(@a.odd, next), load(@b.odd, at), load(@b.odd, next)]
    halves(load(@shared.first, at), load(@shared.odd, at), firsts, odds)
  }
}

// Returns the units after the differences between `shared` and each of `others` are added to them.
inline fn toggled(units: Rows, shared: Row, others: Rows) -> Rows {
  claim every lane in 0..4 {
    every k in 0..8 {
      result[lane][k] == units[lane][k] ^ shared[k] ^ others[lane][k]
    }
  }

  var after = [[u64(0); 8]; 4]
  for lane in 0..4 {
    for k in 0..8 {
      after[lane][k] = units[lane][k] ^ shared[k] ^ others[lane][k]
    }
  }

  after
}

// There's a carry just when a unit falls from 1 to 0, so the differences themselves are never
// needed. With AVX-512, two rows then take three instructions in place of four.
inline fn falls(before: Rows, between: Rows, after: Rows) -> Rows {
  claim every lane in 0..4 {
    every k in 0..8 {
      result[lane][k]
        == (before[lane][k] & ~between[lane][k]) | (between[lane][k] & ~after[lane][k])
    }
  }

  var carry = [[u64(0); 8]; 4]
  for lane in 0..4 {
    for k in 0..8 {
      carry[lane][k] = (before[lane][k] & ~between[lane][k]) | (between[lane][k] & ~after[lane][k])
    }
  }

  carry
}

// Returns half of: the differences between two folds, plus `odd`, less the other's odd bit.
//
// If their odd bits are equal, then either both halves differ or neither does. Otherwise just one
// does, and the odd bits make that 2 or 0. So two rows take two instructions, and need no units.
inline fn halves(first: Row, odd: Row, firsts: Rows, odds: Rows) -> Rows {
  claim every lane in 0..4 {
    every k in 0..8 {
      result[lane][k] == half_weights(first[k], odd[k], firsts[lane][k], odds[lane][k])
    }
  }

  var twos = [[u64(0); 8]; 4]
  for lane in 0..4 {
    for k in 0..8 {
      differs = first[k] ^ firsts[lane][k]
      twos[lane][k] = (differs & ~(odd[k] ^ odds[lane][k])) | (odd[k] & ~odds[lane][k])
    }
  }

  twos
}
