import random
import sim
import tasks
import ./measures { Plan, Width }
import ./model
import ./popcount { row_bytes }
import ./samples
import ./tallies { Tallies }

type Near = Int where 2 <= it <= 520
type Far = Int where 2 <= it <= 80_000
type FarBytes = Int where 1 <= it <= 10_000
type CloseBytes = Int where 1 <= it <= 260
type BlockSize = Int where 0 <= it <= 7000

test "however the tiles are shared out, the tallies equal a bit-by-bit count" (
  seed: u32,
  width: Width,
  near: Near,
  far: Far,
  lag: FarBytes,
  close: CloseBytes,
  sizes: [BlockSize; 3],
) {
  distances = [near, far, 8 * lag, 8 * (lag + row_bytes), 8 * close, 8 * (close + row_bytes)]
  agreements = distances.map(distance => measures.Measure.agreement(distance))
  plan = Plan { width, measures: [:balance, :transitions] + agreements }
  arrangement = Arrangement.new(plan)
  var rng = random.new(seed), input = List<u8>(), total = Differences.new(arrangement)
  var held = Window.new(2 * tile_bytes, arrangement.history_bytes + 2 * tile_bytes)
  for size in sizes {
    from = input.size.round_down(tile_bytes)
    input.append(rng.bytes(size))
    samples.feed(edit held, input, input.size)

    var counted = Counting.new(arrangement)
    recent = held.since(max(from - arrangement.history_bytes, 0))
    counted.add(arrangement, recent, from, input.size.round_down(tile_bytes))
    total.add(counted.finish(arrangement))
  }

  total.add_tail(arrangement, held)
  expect Tallies.of(plan, input.size, total) == model.bit_by_bit(plan, input)
}

test "every standard measure equals a bit-by-bit count" {
  plan = Plan.new(each(8, 16, 32, 64))
  var rng = random.new(1)
  input = rng.bytes(2 * tile_bytes + 1301)

  expect samples.tallies_of(plan, input) == model.bit_by_bit(plan, input)
}

test "comparisons reach from one tile into the next" {
  past_a_tile = 8 * tile_bytes + each(-8, -3, 0, 3, 8)
  plan = Plan { width: 32, measures: [:transitions, :agreement(64), :agreement(past_a_tile)] }
  var rng = random.new(2)
  input = rng.bytes(3 * tile_bytes + each(0, 1, 2055))

  expect samples.tallies_of(plan, input) == model.bit_by_bit(plan, input)
}

test "a lost tile, a repeated one or missing history panics, and gives no tallies" {
  plan = Plan { width: 8, measures: [:balance, :agreement(8 * 2 * tile_bytes)] }
  var whole = Window.new(tile_bytes, 4 * tile_bytes)
  samples.feed(edit whole, samples.good(tile_bytes), 4 * tile_bytes)
  (tiles, kept): (List<Int>, Int) = each(([0, 1, 3], 2), ([0, 1, 2, 2, 3], 2), ([0, 1, 2, 3], 1))

  sim.allow_panics(1)
  expect tasks.isolated(() => count_tiles(plan, whole, [3, 1, 0, 2], 2)) succeeds
  expect tasks.isolated(() => count_tiles(plan, whole, tiles, kept)) fails tasks.StopReport { .. }
}

// Counts the tiles with these numbers, giving each `kept` tiles of history.
fn count_tiles(plan: Plan, whole: Window, tiles: [Int], kept: Int) -> Tallies {
  arrangement = Arrangement.new(plan)
  var counted = Counting.new(arrangement)
  for tile in tiles {
    recent = whole.since(max(tile - kept, 0) * tile_bytes)
    counted.add(arrangement, recent, tile * tile_bytes, (tile + 1) * tile_bytes)
  }

  Tallies.of(plan, whole.end, counted.finish(arrangement))
}
