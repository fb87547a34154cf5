import io
import random
import sim
import system { FakeStdin, FsError }
import ./measures { Plan }
import ./model
import ./tallies { Tallies }

with Stdin = FakeStdin.new([])

// With so few polls, each run is short enough for many orders to be tried, and cores do sleep.
test "no job is lost or counted twice as cores poll, sleep and wake" {
  var rng = random.new(5)
  bytes = rng.bytes(4 * tile_bytes)
  plan = Plan { width: 8, measures: [:agreement(8 * tile_bytes)] }
  expected = model.bit_by_bit(plan, bytes)
  arrangement = Arrangement.new(plan)
  Stdin.input = bytes

  simulate(only: [], () => {
    stream = Stream { ..Stream.new(:piped, arrangement, tile_bytes), polls: 1 }
    (differences, _) = stream.count_up_to(arrangement, 1 << 20)
    expect Tallies.of(plan, bytes.size, differences) == expected
  })
}

// A named pipe or a device is read through a Reader, as standard input is here.
test "a Reader's pieces are joined in order" (cuts: [u8; 6]) {
  var rng = random.new(8), input = List<u8>()
  for number, cut in cuts {
    piece = rng.bytes(1 + 9 * Int(cut))
    Stdin.after(1s * (number + 1), piece)
    input.extend(piece)
  }

  arrangement = Arrangement.new(Plan { width: 8, measures: [:balance] })
  stream = Stream.new(:other(io.stdin()), arrangement, 4 * tile_bytes)
  (_, read) = stream.count_up_to(arrangement, input.size)
  for at, byte in input { expect read.window.bytes(at, at + 1) == [byte] }
  expect read.count_up_to(arrangement, 1 << 20).1.window.end == input.size
}

test "a Reader's failure isn't taken for the end, whatever its reason" {
  for _ in 0..each(0, 3) { Stdin.read_into.answer_next(:ok(1000)) }
  Stdin.read_into.answer_next(:failed(each(FsError.all)))
  arrangement = Arrangement.new(Plan { width: 8, measures: [:balance] })
  stream = Stream.new(:other(io.stdin()), arrangement, tile_bytes)

  expect stream.count_up_to(arrangement, 1 << 20) fails io.Error { .. }
}

// Unlike a FakeStdin, this doesn't copy what's left of its input on each read.
type EndlessZeros {}

EndlessZeros is Stdin {
  forward open_file, stat_file

  fn read(self, max_bytes: Int) -> Stdin.read { :ok(List.filled(max_bytes, 0)) }

  fn read_into(self, edit into: [u8]) -> Stdin.read_into {
    into.fill(0)
    :ok(into.size)
  }
}

// Returns what's allocated to read 3 MiB more, once the window is full.
fn allocated_to_read_on(lag_bytes: Size) -> Int {
  arrangement = Arrangement.new(Plan { width: 8, measures: [:agreement(8 * lag_bytes)] })
  with Stdin = EndlessZeros {} {
    var held = some(Stream.new(:piped, arrangement, 128 << 10).count_up_to(arrangement, 4 << 20).1)
    sim.bytes_allocated(() => {
      stream = held.take() else panic("this runs once")
      _ = stream.count_up_to(arrangement, 7 << 20)
    })
  }
}

// Each core's counters take about 70 KB, and any more than that is a second copy of the input.
test "once the window is full, its chunks are reused, whatever the lag and the number of cores" {
  core_count = each(1..=4)
  cores.at_most(core_count)

  expect allocated_to_read_on(each(1, 300_001, 2 << 20)) < core_count * 100_000 + (128 << 10)
}
