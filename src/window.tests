import random
import sim
import tasks
import ./samples

type Length = Int where 0 <= it <= 12_000

test "a window has the input's latest bytes, and a share of it keeps them" (steps: [Length; 4]) {
  var rng = random.new(1), window = Window.new(tile_bytes, 2 * tile_bytes)
  var shares = List<Window>()
  input = rng.bytes(steps.sum())
  for step in steps {
    samples.feed(edit window, input, window.end + step)
    shares.push(window.since(max(window.end - 2 * tile_bytes, 0)))
  }

  expect window.chunks.size <= 3
  for share in shares {
    for from in max(share.end - 2 * tile_bytes, 0)..share.end by 509 {
      to = min(from + tile_bytes, share.end)
      expect share.bytes(from, to) == input[from..to]
    }
  }
}

test "asking for input that's no longer at hand panics, and never gives other bytes" {
  var window = Window.new(2 * tile_bytes, 0)
  samples.feed(edit window, List.filled(6 * tile_bytes, 1), 6 * tile_bytes - 1)

  // These are in a chunk that was reused, further back than an overlap goes, and not read yet.
  (from, to) = each(
    (2 * tile_bytes - 1, 3 * tile_bytes),
    (4 * tile_bytes - overlap - 1, 4 * tile_bytes + 1),
    (5 * tile_bytes, 6 * tile_bytes),
  )

  sim.allow_panics(1)
  expect tasks.isolated(() => window.bytes(from + 1, to - 1).size) succeeds
  expect tasks.isolated(() => window.bytes(from, to).size) fails tasks.StopReport { .. }
}
