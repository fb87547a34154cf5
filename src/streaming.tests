import random
import system { FakeStdin }
import ./measures { Plan }
import ./model
import ./tallies { Tallies }

with Stdin = FakeStdin.new([])

// With so few polls, each run is short enough for many orders to be tried, and cores do sleep.
test "no job is lost or counted twice as cores poll, sleep and wake" {
  var rng = random.new(5)
  bytes = rng.bytes(4 * tile_bytes)
  plan = Plan { width: 8, measures: [:agreement(8 * tile_bytes)] }
  expected = model.bit_by_bit(plan, bytes)
  arrangement = Arrangement.new(plan)
  Stdin.input = bytes

  simulate(only: [], () => {
    stream = Stream { ..Stream.new(:piped, arrangement, tile_bytes), polls: 1 }
    (differences, _) = stream.count_up_to(arrangement, 1 << 20)
    expect Tallies.of(plan, bytes.size, differences) == expected
  })
}
