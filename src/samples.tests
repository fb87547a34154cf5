// Generators for the tests to inspect.
import random
import ./counting { Counting }
import ./groups { Arrangement }
import ./inspections { Inspection }
import ./measures { Measure, Plan, Width }
import ./packing { Suite }
import ./popcount { tile_bytes }
import ./selection { Selection }
import ./tallies { Tallies }
import ./window { Window }

// Returns good 32-bit words that have each been through `spoil`, which also gets the words so far.
pub fn words(count: Size, seed: Int, spoil: fn(u32, [u32]) -> u32) -> List<u8> {
  var rng = random.new(seed), made = List<u32>(), bytes = List<u8>()
  for _ in 0..count {
    word = spoil(u32.wrap(rng.next()), made)
    made.push(word)
    bytes.put_le32(word)
  }

  bytes
}

pub fn good(count: Size, seed: Int = 1) -> List<u8> { words(count, seed, (word, _) => word) }

// Returns characters from ? to ~, as in most of the owner's samples. Bits 0-5 of each are fair, but
// bit 6 is nearly always 1 and bit 7 is 0.
pub fn six_bits(size: Size, seed: Int = 1) -> List<u8> {
  var rng = random.new(seed)
  List.filled_by(size, _ => u8(63 + rng.below(64)))
}

// Reads `input` into the window, as far as `goal`.
pub fn feed(edit window: Window, input: [u8], goal: Size) {
  while window.end < goal {
    _ = window.advance(goal, (at, edit buffer) => {
      buffer.copy_from(input[at..][..buffer.size])
      buffer.size
    })
  }
}

// Counts the whole of `input` in one go.
pub fn tallies_of(plan: Plan, input: [u8]) -> Tallies {
  arrangement = Arrangement.new(plan)
  var whole = Window.new((input.size + 1).round_up(tile_bytes), 0)
  feed(edit whole, input, input.size)
  var counted = Counting.new(arrangement)
  counted.add(arrangement, whole, 0, input.size.round_down(tile_bytes))
  var differences = counted.finish(arrangement)
  differences.add_tail(arrangement, whole)
  Tallies.of(plan, input.size, differences)
}

// Returns a suite that tests every bit by just these measures.
pub fn suite_of(width: Width, measures: [Measure]) -> Suite {
  Suite { selection: Selection.all(width), measures }
}

// Adds a round for the whole of `input`.
pub fn add_round(edit inspection: Inspection, input: [u8]) {
  plan = Plan.new(inspection.width())
  inspection.add_round(input.size, inspection.suite.tallies(plan, tallies_of(plan, input)))
}

// Returns a standard inspection, with a single round.
pub fn inspected(input: [u8], selection: Selection = Selection.all(32)) -> Inspection {
  var inspection = Inspection.new(Suite.new(selection), 1000)
  add_round(edit inspection, input)
  inspection
}
