// Takes a plan's measures on a block of the input. Blocks can be counted in any order, and their
// tallies add up to those of the whole input.
import ./measures { Measure, Plan, Width }
import ./popcount

// All the measures go over one tile before the next, so that they find it in the cache.
const tile_bytes = 128 * popcount.group_bytes

// How many bits were looked at, and how many of them were what the measure counts.
pub data Tally { trials: Size = 0, hits: Size = 0 } where hits <= trials

pub fn Tally.plus(self, other: Tally) -> Tally {
  Tally { trials: @trials + other.trials, hits: @hits + other.hits }
}

// A row for each of a plan's measures, with a tally for each position.
pub data Tallies { rows: List<List<Tally>> }

pub fn Tallies.new(plan: Plan) -> Tallies {
  Tallies { rows: List.filled(plan.measures.size, List.filled(plan.width, Tally {})) }
}

pub fn Tallies.add(edit self, other: Tallies) {
  require other.rows.size == @rows.size

  for index, edit row in @rows {
    for position, edit tally in row { tally = tally.plus(other.rows[index][position]) }
  }
}

// A piece of the input, which begins `offset` bytes into it. Its first `history` bytes belong to
// earlier blocks, and are here only for the others to be compared with.
pub data Block { bytes: List<u8>, offset: Size, history: Size } where history <= bytes.size

pub fn count(plan: Plan, block: Block) -> Tallies {
  // Otherwise the comparisons that cross the block's start would be lost.
  require block.offset == 0 or block.history >= plan.history_bytes()

  var tallies = Tallies.new(plan)
  for from in block.history..block.bytes.size by tile_bytes {
    to = min(from + tile_bytes, block.bytes.size)
    for index, measure in plan.measures {
      block.count_tile(measure, plan.width, from, to, edit tallies.rows[index])
    }
  }

  tallies
}

// Adds the bits of bytes[from..to] to `row`. Vectors count as many whole groups as there are, and
// the ragged ends are counted singly.
fn Block.count_tile(self, measure: Measure, width: Width, from: Size, to: Size, edit row: [Tally]) {
  // The first bits of the input have nothing to be compared with.
  first_bit = max(8 * from, measure.distance())
  if first_bit >= 8 * to { return }

  start = first_bit.ceil_div(8)
  end = to - (to - start) % popcount.group_bytes
  @count_singly(measure, width, first_bit, 8 * start, edit row)
  @count_groups(measure, width, start, end, edit row)
  @count_singly(measure, width, 8 * end, 8 * to, edit row)
}

fn Block.count_singly(
  self,
  measure: Measure,
  width: Width,
  from_bit: Size,
  to_bit: Size,
  edit row: [Tally],
) {
  for index in from_bit..to_bit {
    is_hit = match measure {
      :balance => @bit(index)
      :transitions => @bit(index) != @bit(index - 1)
      :agreement(distance) => @bit(index) == @bit(index - distance)
    }

    edit tally = row[@position(index, width)]
    tally = tally.plus(Tally { trials: 1, hits: Int(is_hit) })
  }
}

fn Block.count_groups(
  self,
  measure: Measure,
  width: Width,
  from: Size,
  to: Size,
  edit row: [Tally],
) {
  trials = (to - from) / 8
  counts = match measure {
    :balance => popcount.ones(@bytes[from..to])
    :transitions | :agreement(_) => @differences(measure.distance(), from, to)
  }

  for lane, found in counts {
    hits = if measure is :agreement(_) { trials - found } else { found }
    edit tally = row[@position(8 * from + lane, width)]
    tally = tally.plus(Tally { trials, hits })
  }
}

// Counts the bits of bytes[from..to] that differ from the bit `distance` before them.
fn Block.differences(self, distance: Size, from: Size, to: Size) -> popcount.Counts {
  back = distance.ceil_div(8)
  shift = 8 * back - distance
  if shift == 0 {
    return popcount.differences(@bytes[from..to], @bytes[from - back..to - back])
  }

  popcount.shifted_differences(@bytes[from..to], @bytes[from - back..to - back + 1], shift)
}

fn Block.bit(self, index: Size) -> Bool { ((@bytes[index / 8] >> (index % 8)) & 1) == 1 }

// A width is a power of two, so a mask does for a much slower division.
fn Block.position(self, index: Size, width: Width) -> Size { (8 * @offset + index) & (width - 1) }
