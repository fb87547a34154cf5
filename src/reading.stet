// Reads the input in blocks, and counts them on all cores.
import cores
import io
import ./counting { Counting, Differences }
import ./groups { Arrangement }
import ./measures { Plan }
import ./popcount { tile_bytes }
import ./tallies { Tallies }
import ./window { Window }

pub type BlockSize = Size where it > 0

pub type Input {
  reader: io.Reader,
  plan: Plan,
  block_bytes: BlockSize,
  recent: Window = Window { held: [], offset: 0 },  // the unfinished tile, and its history
  in_tiles: Differences,
  pub readonly bytes_read: Size = 0,
  goal: Size = 0,
}

// The whole tiles from `from` up to `to`, with their history.
data Block { window: Window, from: Size, to: Size }

pub fn Input.new(take reader: io.Reader, plan: Plan, block_bytes: BlockSize = 1 << 20) -> Input {
  // Each block has its own copy of the history, which mustn't dwarf it.
  Input {
    reader,
    plan,
    block_bytes: max(block_bytes, plan.history_bytes()),
    in_tiles: Differences.new(Arrangement.new(plan)),
  }
}

// Reads on until `goal` bytes have been read in all, or the input ends. Returns the tallies of all
// that has been read.
pub fn Input.count_up_to(take self, goal: Size) -> (Tallies, Input) {
  require goal >= @bytes_read

  arrangement = Arrangement.new(@plan)
  in_tiles = @in_tiles
  (more, rest) = cores.fold_stream(
    Input { ..self, goal },
    Input.next_block,
    :any_order,
    in_tiles,
    block => {
      var counted = Counting.new(arrangement)
      counted.add(arrangement, block.window, block.from, block.to)
      counted.finish(arrangement)
    },
    (edit total, take part) => total.add(part),
  )

  var all = copy more
  all.add_tail(arrangement, rest.recent, rest.bytes_read)
  (Tallies.of(rest.plan, rest.bytes_read, all), Input { ..rest, in_tiles: more })
}

fn Input.next_block(edit self) -> Block? {
  wanted = min(@block_bytes, @goal - @bytes_read)
  size = min(@reader.fill(wanted), wanted)
  if size == 0 { return none }

  held = concat([@recent.held, @reader.buffered()[..size]])
  block = Block {
    window: Window { held, offset: @recent.offset },
    from: @bytes_read.round_down(tile_bytes),
    to: (@bytes_read + size).round_down(tile_bytes),
  }

  @reader.skip(size)
  @bytes_read += size
  offset = max(block.to - window.history_bytes(@plan), 0)
  @recent = Window { held: block.window.bytes(offset, @bytes_read), offset }
  block
}
