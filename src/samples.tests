// Generators for the tests to inspect.
import random
import ./measures { Plan }
import ./rounds { Inspection }
import ./tallies { Block }

// Returns good 32-bit words that have each been through `spoil`, which also gets the words so far.
pub fn words(count: Size, seed: Int, spoil: fn(u32, [u32]) -> u32) -> List<u8> {
  var rng = random.new(seed), made = List<u32>(), bytes = List<u8>()
  for _ in 0..count {
    word = spoil(u32.wrap(rng.next()), made)
    made.push(word)
    bytes.put_le32(word)
  }

  bytes
}

pub fn good(count: Size, seed: Int = 1) -> List<u8> { words(count, seed, (word, _) => word) }

// Adds a round for the whole of `input`.
pub fn add_round(edit inspection: Inspection, input: [u8]) {
  totals = tallies.count(inspection.plan, Block { bytes: input, offset: 0, history: 0 })
  inspection.add_round(input.size, totals)
}

// Returns a standard inspection of 32-bit words, with a single round.
pub fn inspected(input: [u8]) -> Inspection {
  var inspection = Inspection.new(Plan.new(32), 1000)
  add_round(edit inspection, input)
  inspection
}
