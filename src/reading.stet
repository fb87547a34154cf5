// Reads the input up to each length in turn, and returns its tallies.
import io
import ./counting { Differences }
import ./groups { Arrangement }
import ./measures { Plan }
import ./streaming { Source, Stream }
import ./tallies { Tallies }
import ./window { ChunkSize }

pub type Input {
  plan: Plan,
  arrangement: Arrangement,
  stream: Stream,
  in_tiles: Differences,  // the counts of the whole tiles that have been read
}

// Reads standard input if there's no path.
pub fn Input.open(path: Path?, plan: Plan, chunk_bytes: ChunkSize = 128 << 10) -> Input {
  arrangement = Arrangement.new(plan)
  reader = io.reader_or_stdin(path)
  source: Source = if path is none and reader.size() is none { :piped } else { :other(reader) }
  stream = Stream.new(source, arrangement, chunk_bytes)
  Input { plan, arrangement, stream, in_tiles: Differences.new(arrangement) }
}

pub fn Input.bytes_read(self) -> Size { @stream.window.end }

// Reads on until `goal` bytes have been read in all, or the input ends. Returns the tallies of all
// that has been read.
pub fn Input.count_up_to(take self, goal: Size) -> (Tallies, Input) {
  require goal >= @bytes_read()

  Input { plan, arrangement, stream, in_tiles } = take self
  (more, rest) = stream.count_up_to(arrangement, goal)
  var total = in_tiles
  total.add(more)

  var all = copy total
  all.add_tail(arrangement, rest.window)
  (
    Tallies.of(plan, rest.window.end, all),
    Input { plan, arrangement, stream: rest, in_tiles: total },
  )
}
