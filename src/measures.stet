// What gets counted.
//
// The input is one stream of bits, which takes each byte's least significant bit first. A bit's
// position is its index in the stream, modulo the width of a word. So for little-endian words,
// position 0 is the least significant bit.

pub type Width = Int where it is 8 | 16 | 32 | 64, "must be 8, 16, 32 or 64"
pub type Position = Int where 0 <= it < 64

// The width of a word that has only the chosen bits, packed together.
pub type PackedWidth = Int where 1 <= it <= 64

// A distance in words.
pub type Lag = Int where 1 <= it <= 1 << 32

// A distance in bits. A distance of 1 is left to the count of transitions.
pub type Distance = Int where 2 <= it <= 1 << 38

pub type Measure =
  | balance              // bits that are 1
  | transitions          // bits that differ from the bit before, and so begin a new run
  | agreement(Distance)  // bits that equal an earlier bit

pub const every_lag_up_to = 32
const longest_standard_lag = 1 << 16

// Returns how many bits back the measure looks.
pub fn Measure.distance(self) -> Size {
  match self {
    :balance => 0
    :transitions => 1
    :agreement(distance) => distance
  }
}

// The measures to take, in order of distance.
pub data Plan { width: Width, measures: List<Measure> }

// Says that agreement is always measured at this distance in bits.
spec fn is_standard(distance: Int, width: PackedWidth) -> Bool {
  words = distance / width
  2 <= distance <= 2 * width or (distance % width == 0 and (3 <= words <= 32 or is_long_lag(words)))
}

spec fn is_long_lag(words: Int) -> Bool {
  words is 64 | 128 | 256 | 512 | 1024 | 2048 | 4096 | 8192 | 16_384 | 32_768 | 65_536
}

// Says that these are balance, transitions, and agreement at just the standard distances and the
// extra lags.
pub spec fn are_measures_for(measures: [Measure], width: PackedWidth, extra_lags: [Lag]) -> Bool {
  measures.has(:balance) and measures.has(:transitions) and every distance: Distance {
    measures.has(:agreement(distance))
      == (is_standard(distance, width) or any extra in extra_lags { distance == extra * width })
  }
}

pub fn Plan.new(width: Width, extra_lags: [Lag] = []) -> Plan {
  claim result.width == width and are_measures_for(result.measures, width, extra_lags)
  claim every extra in extra_lags { result.measures.has(:agreement(extra * width)) }

  Plan { width, measures: measures_for(width, extra_lags) }
}

// Returns the measures for words of any width, in order of distance.
pub fn measures_for(width: PackedWidth, extra_lags: [Lag]) -> List<Measure> {
  claim are_measures_for(result, width, extra_lags)

  // If a word has one bit, a lag of 1 is left to the count of transitions.
  var distances = standard_distances(width)
  distances.append(extra_lags.filter(extra => extra * width > 1).map(extra => extra * width))
  spec unsorted = distances
  prove every distance: Distance {
    unsorted.has(distance)
      == (is_standard(distance, width) or any extra in extra_lags { distance == extra * width })
  }

  distances.sort()
  distances.dedup()
  prove every distance: Distance { distances.has(distance) == unsorted.has(distance) }

  var measures: List<Measure> = [:balance, :transitions]
  for done, distance in distances {
    invariant every each: Distance {
      measures.has(:agreement(each)) == distances[..done].has(each)
    }

    measures.push(:agreement(distance))
  }

  measures
}

fn standard_distances(width: PackedWidth) -> List<Distance> {
  claim every distance: Distance { result.has(distance) == is_standard(distance, width) }

  // These distances pair each bit with every bit of its own word and of the word before.
  var distances = List<Distance>()
  for distance in 2..2 * width { distances.push(distance) }

  // The longer ones pair it with its own position. Powers of two show up short periods.
  for lag in 2..every_lag_up_to + 1 {
    invariant every each: Distance {
      distances.has(each) == (is_standard(each, width) and each < lag * width)
    }

    distances.push(lag * width)
  }

  var lag = 2 * every_lag_up_to
  while lag <= longest_standard_lag {
    invariant is_long_lag(lag) or lag == 2 * longest_standard_lag
    invariant every each: Distance {
      distances.has(each) == (is_standard(each, width) and each < lag * width)
    }

    distances.push(lag * width)
    lag *= 2
  }

  distances
}

// Returns how many bytes of earlier input the measures look back over.
pub fn Plan.history_bytes(self) -> Size {
  claim every measure in @measures { measure.distance() <= 8 * result }

  (@measures.map(measure => measure.distance()).max() else 0).ceil_div(8)
}

// Leaves off the longest measures, if they can't have a single trial in this many bytes.
pub fn Plan.within(self, bytes: Size) -> Plan {
  claim result.measures.is_prefix_of(@measures)
  claim every index in result.measures.size..@measures.size {
    @measures[index].distance() >= 8 * bytes
  }

  claim if result.measures.last() is some(longest) { longest.distance() < 8 * bytes }

  last = @measures.find_last_where(measure => measure.distance() < 8 * bytes) else -1
  Plan { width: @width, measures: @measures[..last + 1] }
}
