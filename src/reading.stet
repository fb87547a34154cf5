// Reads the input up to each length in turn, and returns its tallies.
import io
import ./counting { Differences }
import ./groups { Arrangement }
import ./measures { Plan }
import ./splitting { Split }
import ./streaming { Stream }
import ./tallies { Tallies }
import ./window { ChunkSize, Window }

type Method = split(Split) | stream(Stream)

pub type Input {
  plan: Plan,
  arrangement: Arrangement,
  method: Method,
  in_tiles: Differences,  // the counts of the whole tiles that have been read
  pub readonly bytes_read: Size = 0,
}

// Reads standard input if there's no path.
pub fn Input.open(path: Path?, plan: Plan, chunk_bytes: ChunkSize = 128 << 10) -> Input {
  arrangement = Arrangement.new(plan)
  file = if path is some(named) { some(io.open(named)) } else { io.open_stdin() }
  method = method_for(file, arrangement, chunk_bytes)
  Input { plan, arrangement, method, in_tiles: Differences.new(arrangement) }
}

fn method_for(take opened: io.File?, arrangement: Arrangement, chunk_bytes: ChunkSize) -> Method {
  file = take opened else return :stream(Stream.new(:piped, arrangement, chunk_bytes))
  if file.reader().size() is some(size)
      and splitting.is_worthwhile(size, arrangement, chunk_bytes) {
    return :split(Split.new(file, size, chunk_bytes))
  }

  :stream(Stream.new(:other(file.into_reader()), arrangement, chunk_bytes))
}

// Reads on until `goal` bytes have been read in all, or the input ends. Returns the tallies of all
// that has been read.
pub fn Input.count_up_to(take self, goal: Size) -> (Tallies, Input) {
  require goal >= @bytes_read
  claim if succeeds { @bytes_read <= result.1.bytes_read <= goal }

  Input { plan, arrangement, method, in_tiles, bytes_read } = take self
  (more, window, rest) = match take method {
    :split(split) => {
      (counts, last) = split.count(arrangement, bytes_read, goal)
      (counts, last, Method.split(split))
    }
    :stream(stream) => {
      (counts, moved_on) = stream.count_up_to(arrangement, goal)
      (counts, copy moved_on.window, Method.stream(moved_on))
    }
  }

  // A proof can't follow a stream from one core to another, so this is checked as it runs.
  if not (bytes_read <= window.end <= goal) { panic("reading goes forward, and stops at its goal") }

  var total = in_tiles
  total.add(more)
  var all = copy total
  all.add_tail(arrangement, window)
  tallies = Tallies.of(plan, window.end, all)
  (tallies, Input { plan, arrangement, method: rest, in_tiles: total, bytes_read: window.end })
}
