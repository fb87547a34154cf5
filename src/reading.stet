// Reads the input in blocks, and counts them on all cores.
import cores
import io
import ./measures { Plan }
import ./tallies { Block, Tallies }

pub type BlockSize = Size where it > 0

pub type Input {
  reader: io.Reader,
  block_bytes: BlockSize,
  history_bytes: Size,
  history: List<u8> = [],  // the last `history_bytes` that were read, or all if there are fewer
  pub readonly bytes_read: Size = 0,
  goal: Size = 0,
}

pub fn Input.new(take reader: io.Reader, plan: Plan, block_bytes: BlockSize = 1 << 20) -> Input {
  // Each block has its own copy of the history, which mustn't dwarf it.
  history_bytes = plan.history_bytes()
  Input { reader, block_bytes: max(block_bytes, history_bytes), history_bytes }
}

// Reads on until `goal` bytes have been read in all, or the input ends. Returns the tallies of the
// new bytes.
pub fn Input.count_up_to(take self, plan: Plan, goal: Size) -> (Tallies, Input) {
  require goal >= @bytes_read

  cores.fold_stream(
    Input { ..self, goal },
    Input.next_block,
    :any_order,
    Tallies.new(plan),
    // allow(slow-guard): it looks at each measure once for a whole block.
    block => tallies.count(plan, block),
    (edit total, take part) => total.add(part),
  )
}

fn Input.next_block(edit self) -> Block? {
  wanted = min(@block_bytes, @goal - @bytes_read)
  size = min(@reader.fill(wanted), wanted)
  if size == 0 { return none }

  block = Block {
    bytes: concat([@history, @reader.buffered()[..size]]),
    offset: @bytes_read - @history.size,
    history: @history.size,
  }

  @reader.skip(size)
  @bytes_read += size
  @history.clear()
  @history.extend(block.bytes.last_items(@history_bytes))
  block
}
