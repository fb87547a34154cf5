// Arranges a plan's measures in groups of four that can share their loads.
//
// Balance has a distance of 0, and is counted as the places where the input differs from zeros.
import ./measures { Plan }
import ./popcount { row_bytes, tile_bytes }

// How far back a near group can look. That's 32 words of 64 bits.
pub const near_bytes = 4 * row_bytes
const max_short_bits = 8 * row_bytes

pub type ShortBits = Int where 4 <= it <= max_short_bits
pub type PairBytes = Int where row_bytes < it <= near_bytes
pub type NearBytes = Int where 0 <= it <= near_bytes

// What a near group's four lanes compare.
pub type Shape =
  // Lane j has a distance of this many bits, less j. The number is a multiple of 4.
  | short(ShortBits)
  // The lanes look back by the first number of bytes, by a row less, and likewise for the second.
  | pairs(PairBytes, PairBytes)
  // The lanes look back by any numbers of bytes. A spare one has 0, and counts a fold's odd bits.
  | lags([NearBytes; 4])

// The index in the plan of each lane's measure, or none if the lane is spare.
pub type Lanes = [Size?; 4]

pub data NearGroup { shape: Shape, measures: Lanes }

// The lanes look back by these numbers of bytes.
pub data FarGroup { lags: [Size; 4], measures: Lanes }

// A measure's place in the arrangement.
//
// A short group's lane j gets its distance by delaying the later bits, and not the earlier ones. So
// each tile counts that measure for a stretch that begins and ends j bits before its own.
pub data Share { distance: Size, delay: Size = 0, is_grouped: Bool = false }

// The last near group is always of lags, and its last lane is spare.
pub data Arrangement { near: List<NearGroup>, far: List<FarGroup>, shares: List<Share> }

pub fn Arrangement.new(plan: Plan) -> Arrangement {
  shares = plan.measures.map(measure => Share { distance: measure.distance() })
  var arrangement = Arrangement { near: [], far: [], shares }
  arrangement.add_short_groups()
  arrangement.add_pairs()
  arrangement.add_near_lags()
  arrangement.add_far_lags()
  arrangement
}

// Returns how many bytes before a tile have to be at hand for it to be counted.
pub fn Arrangement.history_bytes(self) -> Size {
  max((@shares.map(share => share.distance).max() else 0).ceil_div(8), tile_bytes)
}

// Finds a measure at this distance that isn't in a group yet, marks it and returns its index.
fn Arrangement.recruit(edit self, distance: Int, delay: Size = 0) -> Size? {
  index = try @shares.find_where(share => share.distance == distance and not share.is_grouped)
  @shares[index] = Share { distance, delay, is_grouped: true }
  index
}

// Only a short group can take a distance that isn't a whole number of bytes.
fn Arrangement.add_short_groups(edit self) {
  for index in 0..@shares.size {
    share = @shares[index]
    if share.is_grouped or share.distance % 8 == 0 or share.distance > max_short_bits { continue }

    bits = share.distance.round_up(4)
    var lanes: Lanes = [none; 4]
    for lane in 0..4 { lanes[lane] = @recruit(bits - lane, delay: lane) }
    @near.push(NearGroup { shape: :short(bits), measures: lanes })
  }
}

fn Arrangement.add_pairs(edit self) {
  var pairs = List<(PairBytes, Size?, Size?)>()
  for index in 0..@shares.size {
    share = @shares[index]
    if share.is_grouped or share.distance % 8 != 0 { continue }

    bytes = PairBytes.of(share.distance / 8) else continue
    near = @recruit(share.distance - 8 * row_bytes) else continue
    pairs.push((bytes, @recruit(share.distance), near))
  }

  for two in pairs.chunks(2) {
    (a, a_far, a_near) = two[0]
    (b, b_far, b_near) = two.get(1) else (a, none, none)
    @near.push(NearGroup { shape: :pairs(a, b), measures: [a_far, a_near, b_far, b_near] })
  }
}

// Returns the distances in bytes of the measures that aren't in a group yet, if they're whole.
fn Arrangement.lags_left(self) -> List<Size> {
  left = @shares.filter(share => not share.is_grouped and share.distance % 8 == 0)
  left.map(share => share.distance / 8)
}

fn Arrangement.add_near_lags(edit self) {
  left = @lags_left().filter(lag => 0 < lag <= near_bytes)
  for first in 0..=left.size by 4 {
    var lags: [NearBytes; 4] = [0; 4], lanes: Lanes = [none; 4]
    for lane, lag in left[first..].first_items(4) {
      lags[lane] = lag
      lanes[lane] = @recruit(8 * lag)
    }

    @near.push(NearGroup { shape: :lags(lags), measures: lanes })
  }
}

fn Arrangement.add_far_lags(edit self) {
  left = @lags_left()
  for four in left.chunks(4) {
    var lags: [Size; 4] = [0; 4], lanes: Lanes = [none; 4]
    for lane, lag in four {
      lags[lane] = lag
      lanes[lane] = @recruit(8 * lag)
    }

    @far.push(FarGroup { lags, measures: lanes })
  }
}
