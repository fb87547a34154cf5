// Reads the input up to each length in turn, and returns its tallies.
import system
import ./bits
import ./counting { Differences, last_edge }
import ./groups { Arrangement }
import ./measures { Plan }
import ./sources { Source }
import ./splitting { Split }
import ./streaming { Stream }
import ./tallies { Tallies }
import ./window { ChunkSize, Window }

type Method = split(Split) | stream(Stream)

pub type Input {
  pub readonly plan: Plan,
  most_bytes: Size,  // the input is known to be no longer than this
  arrangement: Arrangement,
  method: Method,
  in_tiles: Differences,  // the counts of the whole tiles that have been read
  pub readonly bytes_read: Size = 0,
}
  claim covers(@arrangement, @plan, @most_bytes)

// Says that the arrangement has the plan's first measures, and that the rest can't have a trial in
// this many bytes.
spec fn covers(arrangement: Arrangement, plan: Plan, bytes: Int) -> Bool {
  arrangement.shares.size <= plan.measures.size
    and (every index, share in arrangement.shares {
      share.distance == plan.measures[index].distance()
    })
    and every index in arrangement.shares.size..plan.measures.size {
      plan.measures[index].distance() >= 8 * bytes
    }
}

// Says that the counts so far are those of this input.
pub spec fn Input.has_counted(self, input: [u8]) -> Bool {
  @in_tiles.are_of_tiles(@arrangement, input, 0, last_edge(@bytes_read))
}

// Says that the cores have handed back the input's latest bytes, and the counts of its new tiles.
// That's proved of each span and each job, but passing them between cores is only tested.
spec fn Input.is_continued_by(self, counts: Differences, window: Window, input: [u8]) -> Bool {
  window.is_part_of(input)
    and counts.are_of_tiles(@arrangement, input, last_edge(@bytes_read), last_edge(window.end))
}

// Reads standard input if there's no path. No goal may be past `max_bytes`.
pub fn Input.open(
  path: Path?,
  plan: Plan,
  chunk_bytes: ChunkSize = 128 << 10,
  max_bytes: Size? = none,
) -> Input {
  claim if succeeds { result.plan == plan and result.bytes_read == 0 }
  claim if succeeds {
    every input: List<u8> { result.has_counted(input) }
  }

  source = Source.open(path)
  most_bytes = min(source.size() else system.no_limit, max_bytes else system.no_limit)

  // A measure that can't have a trial is left out of the counting, so no input is held for it.
  arrangement = Arrangement.new(plan.within(most_bytes))
  method = method_for(source, arrangement, chunk_bytes)
  Input { plan, most_bytes, arrangement, method, in_tiles: Differences.new(arrangement) }
}

fn method_for(take source: Source, arrangement: Arrangement, chunk_bytes: ChunkSize) -> Method {
  match take source {
    :regular(file, _) if splitting.is_worthwhile(file.size, arrangement, chunk_bytes) =>
      :split(Split { file, chunk_bytes })
    whole => :stream(Stream.new(whole, arrangement, chunk_bytes))
  }
}

// Reads on until `goal` bytes have been read in all, or the input ends. Returns the tallies of all
// that has been read.
pub fn Input.count_up_to(take self, goal: Size) -> (Tallies, Input) {
  require goal >= @bytes_read
  claim if succeeds { @bytes_read <= result.1.bytes_read <= goal }
  claim if succeeds {
    result.1.plan == @plan and result.1.may_never_end() == @may_never_end()
  }

  claim if succeeds { Split.count never failed and Stream.count_up_to never failed }
  claim before Split.count(_, _, from, to) { from == @bytes_read and to == goal }
  claim before Stream.count_up_to(_, _, to) { to == goal }

  // At each length, wherever it falls in a tile, the tallies equal a bit-by-bit count.
  claim every input: List<u8> {
    if succeeds
        and @has_counted(input)
        and (every Split.count returned more { @is_continued_by(more.0, more.1, input) })
        and (every Stream.count_up_to returned more {
          @is_continued_by(more.0, more.1.window, input)
        }) {
      result.0.are_of(@plan, input, result.1.bytes_read) and result.1.has_counted(input)
    }
  }

  Input { plan, most_bytes, arrangement, method, in_tiles, bytes_read } = take self
  (more, window, rest) = match take method {
    :split(split) => {
      (counts, last) = split.count(arrangement, bytes_read, goal)
      (counts, last, Method.split(split))
    }
    :stream(stream) => {
      (counts, moved_on) = stream.count_up_to(arrangement, goal)
      (counts, copy moved_on.window, Method.stream(moved_on))
    }
  }

  // A proof can't follow a stream from one core to another, so this is checked as it runs.
  if not (bytes_read <= window.end <= goal) { panic("reading goes forward, and stops at its goal") }
  if window.end > most_bytes { panic("the input is no longer than it was known to be") }

  var total = in_tiles
  total.add(more)

  totals = with_tail(plan, arrangement, total, window)
  (
    totals,
    Input { plan, most_bytes, arrangement, method: rest, in_tiles: total, bytes_read: window.end },
  )
}

// Says that neither a file's size nor `max_bytes` puts an end to it.
pub fn Input.may_never_end(self) -> Bool { @most_bytes == system.no_limit }

// Fails if this is a regular file whose size or modification time isn't what it was when it was
// opened.
pub fn Input.check_unchanged(self) {
  match @method {
    :split(split) => split.file.check_unchanged()
    :stream(stream) => if stream.source.file() is some(file) { file.check_unchanged() }
  }
}

// Returns the tallies of the input up to the window's end, given the counts of its whole tiles.
fn with_tail(
  plan: Plan,
  arrangement: Arrangement,
  in_tiles: Differences,
  window: Window,
) -> Tallies {
  spec edge = last_edge(window.end)
  proved require covers(arrangement, plan, window.end)
  claim every input: List<u8> {
    if window.is_part_of(input) and in_tiles.are_of_tiles(arrangement, input, 0, edge) {
      result.are_of(plan, input, window.end)
    }
  }

  var all = copy in_tiles
  all.add_tail(arrangement, window)
  prove every input: List<u8> {
    if window.is_part_of(input) and in_tiles.are_of_tiles(arrangement, input, 0, edge) {
      every index, share in arrangement.shares {
        every column in 0..64 {
          all.rows[index][column] == bits.in_column(input, share.distance, column, 8 * window.end)
        }
      }
    }
  } by {
    counting.history_is_enough(window, arrangement, input, edge, edge)
    counting.nothing_before_first_tile(input, arrangement)
  }

  // The measures that were left out have had nothing to compare.
  all.rows.grow_to(plan.measures.size, [0; 64])
  Tallies.of(plan, window.end, all)
}
