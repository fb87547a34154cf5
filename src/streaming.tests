import random
import sim
import system { FakeStdin }
import ./measures { Plan }
import ./model
import ./tallies { Tallies }

with Stdin = FakeStdin.new([])

// With so few polls, each run is short enough for many orders to be tried, and cores do sleep.
test "no job is lost or counted twice as cores poll, sleep and wake" {
  var rng = random.new(5)
  bytes = rng.bytes(4 * tile_bytes)
  plan = Plan { width: 8, measures: [:agreement(8 * tile_bytes)] }
  expected = model.bit_by_bit(plan, bytes)
  arrangement = Arrangement.new(plan)
  Stdin.input = bytes

  simulate(only: [], () => {
    stream = Stream { ..Stream.new(:piped, arrangement, tile_bytes), polls: 1 }
    (differences, _) = stream.count_up_to(arrangement, 1 << 20)
    expect Tallies.of(plan, bytes.size, differences) == expected
  })
}

// Unlike a FakeStdin, this doesn't copy what's left of its input on each read.
type EndlessZeros {}

EndlessZeros is Stdin {
  forward open_file, stat_file

  fn read(self, max_bytes: Int) -> Stdin.read { :ok(List.filled(max_bytes, 0)) }

  fn read_into(self, edit into: [u8]) -> Stdin.read_into {
    into.fill(0)
    :ok(into.size)
  }
}

// Returns what's allocated to read 3 MiB more, once the window is full.
fn allocated_to_read_on(lag_bytes: Size) -> Int {
  arrangement = Arrangement.new(Plan { width: 8, measures: [:agreement(8 * lag_bytes)] })
  with Stdin = EndlessZeros {} {
    var held = some(Stream.new(:piped, arrangement, 128 << 10).count_up_to(arrangement, 4 << 20).1)
    sim.bytes_allocated(() => {
      stream = held.take() else panic("this runs once")
      _ = stream.count_up_to(arrangement, 7 << 20)
    })
  }
}

test "on one core, a long lag's input is held once" {
  cores.at_most(1)

  expect allocated_to_read_on(2 << 20) < 1 << 20
}
