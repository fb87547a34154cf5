import random

fn is_set(bytes: [u8], index: Int) -> Bool { ((bytes[index / 8] >> (index % 8)) & 1) == 1 }

fn one_at_a_time(size: Size, is_counted: fn(Int) -> Bool) -> Counts {
  var counts = [0; 64]
  for index in 0..8 * size {
    if is_counted(index) { counts[index % 64] += 1 }
  }

  counts
}

type Groups = Int where 0 <= it <= 3

test "the vector counts equal a bit-by-bit count" (seed: u32, groups: Groups, shift: Shift) {
  var rng = random.new(seed)
  size = groups * group_bytes
  later = rng.bytes(size)
  earlier = rng.bytes(size + 1)

  expect ones(later) == one_at_a_time(size, i => is_set(later, i))
  expect differences(later, earlier[..size])
    == one_at_a_time(size, i => is_set(later, i) != is_set(earlier, i))
  expect shifted_differences(later, earlier, shift)
    == one_at_a_time(size, i => is_set(later, i) != is_set(earlier, i + shift))
}

test "no counter overflows on the largest input" {
  set = List.filled(max_bytes, u8(255))
  clear = List.filled(max_bytes + 1, u8(0))
  full = [max_bytes / 8; 64]

  expect ones(set) == full
  expect differences(set, clear[1..]) == full
  expect shifted_differences(set, clear, 3) == full

  // With the first row cleared, all the low digits end up set as well.
  var nearly = copy set
  nearly[..64].fill(0)
  expect ones(nearly) == [max_bytes / 8 - 8; 64]
}
