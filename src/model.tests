// The slow and obvious count, which the tests compare with. It shares no code with the real one.
import ./measures { Measure, Plan }
import ./tallies { Tallies, Tally }

pub fn bit_by_bit(plan: Plan, input: [u8]) -> Tallies {
  count(plan.measures, plan.width, bits_of(input))
}

// Packs the chosen bits together, and counts them as words of their own.
pub fn packed(measures: [Measure], width: Int, chosen: Set<Int>, input: [u8]) -> Tallies {
  var kept = List<Bool>()
  for index, bit in bits_of(input) {
    if chosen.has(index % width) { kept.push(bit) }
  }

  count(measures, chosen.size, kept)
}

fn bits_of(input: [u8]) -> List<Bool> {
  var bits = List<Bool>()
  for byte in input {
    for place in 0..8 { bits.push(((byte >> place) & 1) == 1) }
  }

  bits
}

fn count(measures: [Measure], width: Int, bits: [Bool]) -> Tallies {
  var rows = List<List<Tally>>()
  for measure in measures {
    var trials = [0; 64], hits = [0; 64]
    for index, bit in bits {
      is_hit = match measure {
        :balance => bit
        :transitions if index >= 1 => bit != bits[index - 1]
        :agreement(distance) if index >= distance => bit == bits[index - distance]
        else => continue
      }

      trials[index % width] += 1
      if is_hit { hits[index % width] += 1 }
    }

    rows.push(List.filled_by(width, at => Tally { trials: trials[at], hits: hits[at] }))
  }

  Tallies { rows }
}
