// Turns the counts of differing bits into each measure's trials and hits at each position.
import ./counting { Differences }
import ./measures { Plan, Position, Width }

// How many bits were looked at, and how many of them were what the measure counts.
pub data Tally { trials: Size = 0, hits: Size = 0 } where hits <= trials

pub fn Tally.plus(self, other: Tally) -> Tally {
  Tally { trials: @trials + other.trials, hits: @hits + other.hits }
}

// A row for each of a plan's measures, with a tally for each position.
pub data Tallies { rows: List<List<Tally>> }

// `differences` has the counts for the input's first `bytes` bytes.
pub fn Tallies.of(plan: Plan, bytes: Size, differences: Differences) -> Tallies {
  require differences.rows.size == plan.measures.size

  var rows = List<List<Tally>>()
  for index, measure in plan.measures {
    // The first bits of the input have nothing to be compared with.
    unpaired = min(measure.distance(), 8 * bytes)
    rows.push(List.filled_by(plan.width, position => {
      trials = bits_at(position, plan.width, 8 * bytes) - bits_at(position, plan.width, unpaired)
      var found = 0
      for bit in position..64 by plan.width { found += differences.rows[index][bit] }
      Tally { trials, hits: if measure is :agreement(_) { trials - found } else { found } }
    }))
  }

  Tallies { rows }
}

// Returns how many of the input's first `bits` bits are at a position.
fn bits_at(position: Position, width: Width, bits: Size) -> Size {
  bits / width + Int(position < bits % width)
}
