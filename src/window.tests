import random
import ./samples

type Length = Int where 0 <= it <= 12_000

test "a window has the input's latest bytes, and a share of it keeps them" (steps: [Length; 4]) {
  var rng = random.new(1), window = Window.new(tile_bytes, 2 * tile_bytes)
  var shares = List<Window>()
  input = rng.bytes(steps.sum())
  for step in steps {
    samples.feed(edit window, input, window.end + step)
    shares.push(window.since(max(window.end - 2 * tile_bytes, 0)))
  }

  expect window.chunks.size <= 3
  for share in shares {
    for from in max(share.end - 2 * tile_bytes, 0)..share.end by 509 {
      to = min(from + tile_bytes, share.end)
      expect share.bytes(from, to) == input[from..to]
    }
  }
}
