import random
import ./model

fn whole(plan: Plan, input: [u8]) -> Tallies {
  count(plan, Block { bytes: input, offset: 0, history: 0 })
}

test "a count by hand" {
  plan = Plan { width: 8, measures: [:balance, :transitions, :agreement(8)] }
  rows = whole(plan, [0b0000_0011, 0b1000_0001]).rows

  expect rows[0].map(tally => tally.hits) == [2, 1, 0, 0, 0, 0, 0, 1]
  expect rows[1].map(tally => tally.hits) == [1, 1, 1, 0, 0, 0, 0, 1]
  expect rows[1].map(tally => tally.trials) == [1, 2, 2, 2, 2, 2, 2, 2]
  expect rows[2].map(tally => tally.hits) == [1, 0, 1, 1, 1, 1, 1, 0]
  expect rows[2].all(tally => tally.trials == 1)
}

type Near = Int where 2 <= it <= 130
type Far = Int where 2 <= it <= 20_000
type BlockSize = Int where 0 <= it <= 2100

test "however the input is cut into blocks, the tallies equal a bit-by-bit count" (
  seed: u32,
  width: Width,
  near: Near,
  far: Far,
  sizes: [BlockSize; 3],
) {
  plan = Plan { width, measures: [:balance, :transitions, :agreement(near), :agreement(far)] }
  var rng = random.new(seed), input = List<u8>(), total = Tallies.new(plan)
  for size in sizes {
    history = min(input.size, plan.history_bytes())
    offset = input.size - history
    input.append(rng.bytes(size))
    total.add(count(plan, Block { bytes: input[offset..], offset, history }))
  }

  expect total == model.bit_by_bit(plan, input)
}

test "every standard measure equals a bit-by-bit count" {
  plan = Plan.new(each(8, 16, 32, 64))
  var rng = random.new(1)
  input = rng.bytes(1301)

  expect whole(plan, input) == model.bit_by_bit(plan, input)
}

test "comparisons reach from one tile into the next" {
  past_a_tile = 8 * tile_bytes + 3
  plan = Plan { width: 32, measures: [:transitions, :agreement(64), :agreement(past_a_tile)] }
  var rng = random.new(2)
  input = rng.bytes(tile_bytes + 2055)

  expect whole(plan, input) == model.bit_by_bit(plan, input)
}
