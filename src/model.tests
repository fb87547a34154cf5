// The slow and obvious count, which the tests compare with. It shares no code with the real one.
import ./measures { Plan }
import ./tallies { Tallies, Tally }

pub fn bit_by_bit(plan: Plan, input: [u8]) -> Tallies {
  var bits = List<Bool>()
  for byte in input {
    for place in 0..8 { bits.push(((byte >> place) & 1) == 1) }
  }

  var rows = List<List<Tally>>()
  for measure in plan.measures {
    var trials = [0; 64], hits = [0; 64]
    for index, bit in bits {
      is_hit = match measure {
        :balance => bit
        :transitions if index >= 1 => bit != bits[index - 1]
        :agreement(distance) if index >= distance => bit == bits[index - distance]
        else => continue
      }

      trials[index % plan.width] += 1
      if is_hit { hits[index % plan.width] += 1 }
    }

    rows.push(List.filled_by(plan.width, at => Tally { trials: trials[at], hits: hits[at] }))
  }

  Tallies { rows }
}
