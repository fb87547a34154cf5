// Arranges a plan's measures in groups of four that can share their loads.
//
// Balance has a distance of 0, and is counted as the places where the input differs from zeros.
import ./measures { Plan }
import ./popcount { row_bytes, tile_bytes }

// How far back a near group can look. That's 32 words of 64 bits.
pub const near_bytes = 4 * row_bytes
const max_short_bits = 8 * row_bytes

pub type ShortBits = Int where 4 <= it <= max_short_bits and it % 4 == 0
pub type PairBytes = Int where row_bytes < it <= near_bytes
pub type NearBytes = Int where 0 <= it <= near_bytes
pub type Lane = Int where 0 <= it < 4

// What a near group's four lanes compare.
pub type Shape =
  // Lane j has a distance of this many bits, less j.
  | short(ShortBits)
  // The lanes look back by the first number of bytes, by a row less, and likewise for the second.
  | pairs(PairBytes, PairBytes)
  // The lanes look back by any numbers of bytes. A spare one has 0, and counts a fold's odd bits.
  | lags([NearBytes; 4])

pub fn Shape.distance(self, lane: Lane) -> Size {
  match self {
    :short(bits) => bits - lane
    :pairs(a, b) => 8 * ((if lane < 2 { a } else { b }) - lane % 2 * row_bytes)
    :lags(lags) => 8 * lags[lane]
  }
}

// A short group's lane j gets its distance by delaying the later bits, and not the earlier ones. So
// each tile counts that measure for a stretch that begins and ends j bits before its own.
pub fn Shape.delay(self, lane: Lane) -> Lane {
  if self is :short(_) { lane } else { 0 }
}

// A far group's lanes look back by these numbers of bytes.
pub type FarLags = [Size; 4]

// The group and the lane that count a measure. One that's alone is counted a word at a time.
pub type Seat = alone | near(Size, Lane) | far(Size, Lane)

// A measure's place in the arrangement.
pub data Share { distance: Size, delay: Lane = 0, seat: Seat = :alone }

pub type Arrangement {
  pub readonly near: List<Shape> = [],
  pub readonly far: List<FarLags> = [],
  pub readonly shares: List<Share>,

  // How many bytes before a tile have to be at hand for it to be counted.
  pub readonly history_bytes: Size,
}
  claim @history_bytes >= tile_bytes
  claim every share in @shares { share.distance <= 8 * @history_bytes }
  claim every share in @shares { is_seated(share, @near, @far) }
  claim every method {
    @shares.size == (old @shares).size
      and every index, share in @shares { share.distance == (old @shares)[index].distance }
  }

// Says that a measure's lane is at the measure's own distance.
pub spec fn is_seated(share: Share, near: [Shape], far: [FarLags]) -> Bool {
  match share.seat {
    :alone => share.delay == 0
    :near(group, lane) => group < near.size
      and 0 < share.distance == near[group].distance(lane)
      and share.delay == near[group].delay(lane)
    :far(group, lane) =>
      group < far.size and share.distance == 8 * far[group][lane] and share.delay == 0
  }
}

pub spec fn Arrangement.is_for(self, plan: Plan) -> Bool {
  @shares.size == plan.measures.size
    and every index, share in @shares { share.distance == plan.measures[index].distance() }
}

pub fn Arrangement.new(plan: Plan) -> Arrangement {
  claim result.is_for(plan) and result.ends_with_spare_lane()

  shares = plan.measures.map(measure => Share { distance: measure.distance() })
  var arrangement = Arrangement { shares, history_bytes: max(plan.history_bytes(), tile_bytes) }
  arrangement.add_short_groups()
  arrangement.add_pairs()
  arrangement.add_near_lags()
  arrangement.add_far_lags()
  arrangement
}

pub fn Arrangement.ends_with_spare_lane(self) -> Bool { @near.last() is some(:lags([_, _, _, 0])) }

// Gives this place to a measure at its distance, if there's one that isn't in a group yet.
fn Arrangement.recruit(edit self, place: Share) {
  proved require is_seated(place, @near, @far)

  index = @shares.find_where(share => share.distance == place.distance and share.seat is :alone)
    else return
  @shares[index] = place
}

fn Arrangement.add_near(edit self, shape: Shape) {
  claim @near == old @near + [shape]

  group = @near.size
  @near.push(shape)
  for lane in 0..4 {
    distance = shape.distance(lane)
    if distance > 0 {
      @recruit(Share { distance, delay: shape.delay(lane), seat: :near(group, lane) })
    }
  }
}

// Only a short group can take a distance that isn't a whole number of bytes.
fn Arrangement.add_short_groups(edit self) {
  for index in 0..@shares.size {
    share = @shares[index]
    if share.seat is :alone and share.distance % 8 != 0 and share.distance <= max_short_bits {
      @add_near(:short(share.distance.round_up(4)))
    }
  }
}

fn Arrangement.add_pairs(edit self) {
  var unpaired = List<Size>(), pairs = List<PairBytes>()
  for lag in @lags_left() {
    if PairBytes.of(lag) is some(bytes) and unpaired.find(bytes - row_bytes) is some(nearer) {
      unpaired.remove(nearer)
      pairs.push(bytes)
    } else {
      unpaired.push(lag)
    }
  }

  for two in pairs.chunks(2) { @add_near(:pairs(two[0], two[two.size - 1])) }
}

// Returns the distances in bytes of the measures that aren't in a group yet, if they're whole.
fn Arrangement.lags_left(self) -> List<Size> {
  left = @shares.filter(share => share.seat is :alone and share.distance % 8 == 0)
  left.map(share => share.distance / 8)
}

fn Arrangement.add_near_lags(edit self) {
  claim @ends_with_spare_lane()

  left = @lags_left().filter(lag => 0 < lag <= near_bytes)
  for group in 0..left.size / 4 + 1 {
    invariant group <= left.size / 4 or @ends_with_spare_lane()

    var lags: [NearBytes; 4] = [0; 4]
    for lane, lag in left[4 * group..].first_items(4) { lags[lane] = lag }
    @add_near(:lags(lags))
  }
}

fn Arrangement.add_far_lags(edit self) {
  left = @lags_left()
  for four in left.chunks(4) {
    var lags: FarLags = [0; 4]
    lags[..four.size].copy_from(four)
    group = @far.size
    @far.push(lags)
    for lane in 0..four.size {
      @recruit(Share { distance: 8 * lags[lane], seat: :far(group, lane) })
    }
  }
}
