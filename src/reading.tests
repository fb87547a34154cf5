import random
import system { FakeDisk }
import ./measures { Distance, Width }
import ./model

with Fs, Disk, FileInfo, FileControl = FakeDisk.new()

type Near = Int where 2 <= it <= 130
type Far = Int where 2 <= it <= 80_000
type Length = Int where 0 <= it <= 14_000
type SmallBlock = Int where 1 <= it <= 6000

test "at each length, the tallies equal a bit-by-bit count of all that has been read" (
  width: Width,
  near: Near,
  far: Far,
  size: Length,
  block_bytes: SmallBlock,
  goals: [Length; 3],
) {
  var rng = random.new(size)
  bytes = rng.bytes(size)
  Fs.files["in"] = bytes
  plan = Plan { width, measures: [:balance, :transitions, :agreement(near), :agreement(far)] }

  var input = Input.new(io.reader("in"), plan, block_bytes)
  for goal in goals.sorted() {
    (totals, rest) = input.count_up_to(goal)
    input = rest

    expect input.bytes_read == min(goal, size)
    expect totals == model.bit_by_bit(plan, bytes[..min(goal, size)])
  }
}
