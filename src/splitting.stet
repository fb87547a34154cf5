// Counts a regular file. Each core reads spans of its own, so it counts what's already in its
// cache.
import cores
import io
import ./counting { Counting, Differences }
import ./groups { Arrangement }
import ./popcount { tile_bytes }
import ./window { ChunkSize, Window }

// Each span has to read its history again, so it's at least this many chunks long.
const least_span_chunks = 32

data Span { from: Size, to: Size }

// `size` is what the file had when it was opened. Anything that's added later is left out.
pub type Split { file: io.File, size: Size, chunk_bytes: ChunkSize }

// Says whether a file is long enough to split, and its history short enough for each core to hold.
pub fn is_worthwhile(size: Size, arrangement: Arrangement, chunk_bytes: ChunkSize) -> Bool {
  arrangement.history_bytes() <= least_span_chunks * chunk_bytes < size
}

pub fn Split.new(take file: io.File, size: Size, chunk_bytes: ChunkSize) -> Split {
  Split { file, size, chunk_bytes }
}

// Reads on from `from` to `goal` or the end of the file. Returns the counts of the tiles that this
// completes, and a window that ends there.
pub fn Split.count(
  self,
  arrangement: Arrangement,
  from: Size,
  goal: Size,
) -> (Differences, Window) {
  end = min(goal, @size)
  last_edge = end.round_down(tile_bytes)
  differences = cores.fold(
    spans(from.round_down(tile_bytes), last_edge, @chunk_bytes, cores.count()),
    :any_order,
    Differences.new(arrangement),
    span => @count_span(arrangement, span),
    (edit total, take part) => total.add(part),
  )

  var window = @window_before(arrangement, last_edge)
  while window.end < end { @advance(edit window, end) }
  (differences, window)
}

// The spans get shorter toward the end, so that the cores finish together.
fn spans(from: Size, to: Size, chunk_bytes: ChunkSize, core_count: Size) -> List<Span> {
  require core_count > 0

  var found = List<Span>(), at = from
  while at < to {
    length = max((to - at) / (2 * core_count), least_span_chunks * chunk_bytes)
    end = min((at + length).round_down(chunk_bytes), to)
    found.push(Span { from: at, to: end })
    at = end
  }

  found
}

fn Split.count_span(self, arrangement: Arrangement, span: Span) -> Differences {
  var window = @window_before(arrangement, span.from), counted = Counting.new(arrangement)
  while window.end < span.to {
    from = window.end
    @advance(edit window, span.to)
    counted.add(arrangement, window, from, window.end)
  }

  counted.finish(arrangement)
}

// Returns a window that ends at `at`, and has the history that the tile there needs.
fn Split.window_before(self, arrangement: Arrangement, at: Size) -> Window {
  history = arrangement.history_bytes()
  var window = Window.new(@chunk_bytes, history, max(at - history, 0))
  while window.end < at { @advance(edit window, at) }
  window
}

fn Split.advance(self, edit window: Window, goal: Size) {
  // A file that has shrunk gets the same failure as it would from a Reader.
  if not window.advance(goal, (at, edit buffer) => @file.read_at(at, edit buffer)) {
    fail @file.error(:busy)
  }
}
