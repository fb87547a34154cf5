import io
import random
import system { FakeDisk, FakeStdin, FsError }
import tasks
import ./measures { Distance, Width }
import ./model
import ./popcount { tile_bytes }
import ./regular { Changed, Shrank }

with Fs, Disk, FileInfo, FileControl = FakeDisk.new(), Stdin = FakeStdin.new([])

type Near = Int where 2 <= it <= 130
type Far = Int where 2 <= it <= 80_000
type Length = Int where 0 <= it <= 14_000
type ChunkTiles = Int where 1 <= it <= 2

test "at each length, the tallies equal a bit-by-bit count of all that has been read" (
  width: Width,
  near: Near,
  far: Far,
  size: Length,
  chunk_tiles: ChunkTiles,
  is_piped: Bool,
  goals: [Length; 3],
) {
  var rng = random.new(size)
  bytes = rng.bytes(size)
  Fs.files["in"] = bytes
  Stdin.input = bytes
  plan = Plan { width, measures: [:balance, :transitions, :agreement(near), :agreement(far)] }

  var input = Input.open(if is_piped { none } else { "in" }, plan, chunk_tiles * tile_bytes)
  for goal in goals.sorted() {
    (totals, rest) = input.count_up_to(goal)
    input = rest

    expect input.bytes_read == min(goal, size)
    expect totals == model.bit_by_bit(plan, bytes[..min(goal, size)])
  }
}

test "cores that share a pipe count each tile once, however they take turns" {
  var rng = random.new(3)
  bytes = rng.bytes(9 * tile_bytes + 5)
  plan = Plan { width: 32, measures: [:transitions, :agreement(8 * tile_bytes)] }
  expected = model.bit_by_bit(plan, bytes)
  Stdin.input = bytes

  simulate(only: [], () => {
    (totals, _) = Input.open(none, plan, tile_bytes).count_up_to(1 << 20)
    expect totals == expected
  })
}

test "a pipe that delivers odd pieces, and then stays open, is counted up to the goal" {
  var rng = random.new(6)
  bytes = rng.bytes(2 * tile_bytes + 9)
  plan = Plan { width: 16, measures: [:balance, :transitions, :agreement(16)] }
  cuts = [0, 1, 8, tile_bytes - 1, tile_bytes + 2, 2 * tile_bytes, bytes.size]
  for piece in 1..cuts.size { Stdin.after(1s * piece, bytes[cuts[piece - 1]..cuts[piece]]) }
  Stdin.stays_open = true

  (totals, _) = Input.open(none, plan, tile_bytes).count_up_to(bytes.size)
  expect totals == model.bit_by_bit(plan, bytes)
}

test "a read that fails isn't taken for the end of the input" {
  Stdin.read_into.answer_next(:failed(:other))

  expect Input.open(none, Plan.new(32)).count_up_to(1 << 20) fails io.Error {
    path: "standard input",
    reason: :other,
    ..,
  }
}

test "a pipe's failure is passed on for any reason, even once other cores have jobs" {
  for _ in 0..each(0, 1, 5) { Stdin.read_into.answer_next(:ok(tile_bytes)) }
  Stdin.read_into.answer_next(:failed(each(FsError.all)))
  plan = Plan { width: 8, measures: [:balance] }

  expect Input.open(none, plan, tile_bytes).count_up_to(1 << 20) fails io.Error { .. }
}

// With chunks of one tile, this is enough for several spans.
const long_file_bytes = 75 * tile_bytes + 77

test "a file that's split among cores has the tallies of a bit-by-bit count" {
  var rng = random.new(4)
  bytes = rng.bytes(long_file_bytes)
  Fs.files["in"] = bytes
  plan = Plan { width: 32, measures: [:agreement(each(3, 8 * 5000))] }

  var input = Input.open("in", plan, tile_bytes)
  expect input.method is :split(_)

  for goal in [0, 5001, 1 << 20] {
    (totals, rest) = input.count_up_to(goal)
    input = rest

    expect input.bytes_read == min(goal, bytes.size)
    expect totals == model.bit_by_bit(plan, bytes[..input.bytes_read])
  }
}

test "cores that share a file give exact tallies, unless a read fails and they give none" {
  var rng = random.new(7)
  bytes = rng.bytes(33 * tile_bytes + 5)
  Fs.files["in"] = bytes
  plan = Plan { width: 8, measures: [:transitions] }
  expected = model.bit_by_bit(plan, bytes)

  simulate(() => {
    (totals, _) = Input.open("in", plan, tile_bytes).count_up_to(1 << 20) catch _ { return }
    expect totals == expected
  })
}

test "a file that grows is read as far as it first went, and one that shrinks is an error" {
  size = each(3 * tile_bytes, long_file_bytes)
  plan = Plan { width: 32, measures: [:balance] }
  Fs.files["in"] = List.filled(size, 1)
  growing = Input.open("in", plan, tile_bytes)
  shrinking = Input.open("in", plan, tile_bytes)

  io.open_to_write("in").resize(size + 1)
  expect growing.count_up_to(1 << 20).1.bytes_read == size

  io.open_to_write("in").resize(each(size - 1, 0))
  expect shrinking.count_up_to(1 << 20) fails Shrank { name: "in" }
}

test "a file that really is busy isn't said to have shrunk" {
  Fs.files["in"] = List.filled(each(3 * tile_bytes, long_file_bytes), 1)
  input = Input.open("in", Plan { width: 32, measures: [:balance] }, tile_bytes)
  Disk.read_at_yielding.answer_next(:failed(:busy))

  expect input.count_up_to(1 << 20) fails io.Error { reason: :busy, .. }
}

test "a file that a read found short, and that has grown back since, is said to have changed" {
  Fs.files["in"] = List.filled(3 * tile_bytes, 1)
  input = Input.open("in", Plan { width: 32, measures: [:balance] }, tile_bytes)
  _ = tasks.sleep(3s)
  io.open_to_write("in").write_at(0, [2])
  Disk.read_at_yielding.answer_next(:failed(:busy))

  expect input.count_up_to(1 << 20) fails Changed { name: "in" }
}

test "a lag is only held if it can have a trial, and its tallies are exact either way" {
  var rng = random.new(8)
  size = 2 * tile_bytes + each(0, 3)
  bytes = rng.bytes(size)
  lag = size + each(-1, 0, 1, 1 << 30)
  plan = Plan { width: 8, measures: [:balance, :agreement(8 * 5000), :agreement(8 * lag)] }
  Fs.files["in"] = bytes
  Fs.files["longer"] = bytes + bytes
  Stdin.input = bytes + bytes

  (path, max_bytes): (Path?, Size?) =
    each(("in", none), ("in", 1 << 40), ("longer", size), (none, size))
  input = Input.open(path, plan, tile_bytes, max_bytes)

  expect input.arrangement.history_bytes == if lag < size { lag } else { 5000 }
  expect input.count_up_to(size).0 == model.bit_by_bit(plan, bytes)
}

test "a file is still split when a lag is too long for it" {
  var rng = random.new(9)
  bytes = rng.bytes(long_file_bytes)
  Fs.files["in"] = bytes
  plan = Plan { width: 8, measures: [:transitions, :agreement(8 * long_file_bytes)] }
  input = Input.open("in", plan, tile_bytes)

  expect input.method is :split(_)
  expect input.count_up_to(1 << 20).0 == model.bit_by_bit(plan, bytes)
}

test "a read of a file that times out is tried again" {
  Fs.files["in"] = List.filled(3 * tile_bytes, 1)
  input = Input.open("in", Plan { width: 32, measures: [:balance] }, tile_bytes)
  Disk.read_at_yielding.answer_next(:timed_out)

  expect input.count_up_to(1 << 20).1.bytes_read == 3 * tile_bytes
}
