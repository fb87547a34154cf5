// Counts a regular file. Each core reads spans of its own, so it counts what's already in its
// cache.
import cores
import io
import ./counting { Counting, Differences }
import ./groups { Arrangement }
import ./popcount { tile_bytes }
import ./regular { RegularFile, Shrank }
import ./window { ChunkSize, Window }

// Each span has to read its history again, so it's at least this many chunks long.
const least_span_chunks = 32

data Span { from: Size, to: Size } where from <= to

pub data Split { file: RegularFile, chunk_bytes: ChunkSize }

// Says whether a file is long enough to split, and its history short enough for each core to hold.
pub fn is_worthwhile(size: Size, arrangement: Arrangement, chunk_bytes: ChunkSize) -> Bool {
  arrangement.history_bytes <= least_span_chunks * chunk_bytes < size
}

// Reads on from `from` to `goal` or the end of the file. Returns the counts of the tiles that this
// completes, and a window that ends there.
pub fn Split.count(
  self,
  arrangement: Arrangement,
  from: Size,
  goal: Size,
) -> (Differences, Window) {
  claim if succeeds { result.1.end == min(goal, @file.size) }
  claim every contents: List<u8> {
    if succeeds and io.holds(@file.handle.name, contents) { result.1.is_part_of(contents) }
  }

  end = min(goal, @file.size)
  last_edge = end.round_down(tile_bytes)
  differences = cores.fold(
    spans(from.round_down(tile_bytes), last_edge, @chunk_bytes, cores.count()),
    :any_order,
    Differences.new(arrangement),
    span => @count_span(arrangement, span),
    (edit total, take part) => total.add(part),
  )

  var window = @window_before(arrangement, last_edge)
  @read_up_to(edit window, end)
  (differences, window)
}

// The spans get shorter toward the end, so that the cores finish together.
fn spans(from: Size, to: Size, chunk_bytes: ChunkSize, core_count: Size) -> List<Span> {
  require core_count > 0

  // They cover each tile once: each begins where the last one ended, on the edge of a tile.
  claim result.is_empty() == (from >= to)
  claim if from < to { result[0].from == from and result[result.size - 1].to == to }
  claim every index in 1..result.size { result[index].from == result[index - 1].to }
  claim every span in result {
    span.from < span.to and (span.to == to or span.to % tile_bytes == 0)
  }

  var found = List<Span>(), at = from
  while at < to {
    length = max((to - at) / (2 * core_count), least_span_chunks * chunk_bytes)
    end = min((at + length).round_down(chunk_bytes), to)
    found.push(Span { from: at, to: end })
    at = end
  }

  found
}

fn Split.count_span(self, arrangement: Arrangement, span: Span) -> Differences {
  claim never uses files except [files.read]
  claim if succeeds { io.File.read_at never failed }
  claim every contents: List<u8> {
    if succeeds and io.holds(@file.handle.name, contents) {
      result.are_of_tiles(arrangement, contents, span.from, span.to)
    }
  }

  var window = @window_before(arrangement, span.from), counted = Counting.new(arrangement)
  while window.end < span.to {
    invariant window.end <= span.to and io.File.read_at never failed
    invariant every contents: List<u8> {
      if io.holds(@file.handle.name, contents) {
        window.is_part_of(contents)
          and counted.is_of_tiles(arrangement, contents, span.from, window.end)
      }
    }

    from = window.end
    @advance(edit window, span.to)
    counted.add(arrangement, window, from, window.end)
    prove every contents: List<u8> {
      if io.holds(@file.handle.name, contents) {
        counted.is_of_tiles(arrangement, contents, span.from, window.end)
      }
    } by {
      counting.history_is_enough(window, arrangement, contents, from, window.end)
    }
  }

  counted.finish(arrangement)
}

// Returns a window that ends at `at`, and has the history that the tile there needs.
fn Split.window_before(self, arrangement: Arrangement, at: Size) -> Window {
  claim if succeeds { result.end == at and io.File.read_at never failed }
  claim every contents: List<u8> {
    if succeeds and io.holds(@file.handle.name, contents) { result.is_part_of(contents) }
  }

  history = arrangement.history_bytes
  var window = Window.new(@chunk_bytes, history, max(at - history, 0))
  @read_up_to(edit window, at)
  window
}

fn Split.read_up_to(self, edit window: Window, goal: Size) {
  claim if succeeds {
    window.end == max(old window.end, goal) and io.File.read_at never failed
  }

  claim every contents: List<u8> {
    if succeeds and io.holds(@file.handle.name, contents) and (old window).is_part_of(contents) {
      window.is_part_of(contents)
    }
  }

  while window.end < goal { @advance(edit window, goal) }
}

fn Split.advance(self, edit window: Window, goal: Size) {
  claim old window.end <= window.end <= goal
  claim if succeeds { io.File.read_at never failed }
  claim every contents: List<u8> {
    if succeeds and io.holds(@file.handle.name, contents) and (old window).is_part_of(contents) {
      window.is_part_of(contents)
    }
  }

  if not window.advance(goal, (at, edit buffer) => @file.handle.read_at(at, edit buffer)) {
    fail Shrank { name: @file.handle.name }
  }
}
