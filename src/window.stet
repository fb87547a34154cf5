// The part of the input that's in memory. It's kept in chunks, which cores share without copying.
import ./popcount { tile_bytes }

// Each chunk begins with this much of the one before it. So a tile and a little more is always in
// one piece, and so is any part of a chunk along with that much history.
const overlap = tile_bytes + popcount.row_bytes

pub type ChunkSize = Size where it > 0 and it % tile_bytes == 0

pub type Window {
  pub readonly chunk_bytes: ChunkSize,
  most_chunks: Size,
  chunks: Deque<Frozen<List<u8>>> = Deque(),
  pub readonly start: Size,  // where the first chunk's own bytes begin in the input
  pub readonly end: Size,

  // For proofs, all that has been read. A window that began partway has zeros before that.
  pub readonly seen: ProofOnly<List<u8>>,
}
  claim @seen.size == @end and @start <= @end
  claim @end - @start <= @chunks.size * @chunk_bytes <= @end - @start + @chunk_bytes
  claim are_filled(@chunks.items(), @chunk_bytes, @start, @seen)

// Says that a chunk whose own bytes begin at `at` has what was read there, and so does its overlap.
spec fn is_filled(chunk: [u8], at: Int, start: Int, seen: [u8]) -> Bool {
  every offset in max(max(at - overlap, start), 0)..min(at - overlap + chunk.size, seen.size) {
    chunk[offset - at + overlap] == seen[offset]
  }
}

spec fn are_filled(chunks: [Frozen<List<u8>>], chunk_bytes: Int, start: Int, seen: [u8]) -> Bool {
  every number, chunk in chunks {
    chunk.value.size == overlap + chunk_bytes
      and is_filled(chunk.value, start + number * chunk_bytes, start, seen)
  }
}

// Says that what the window has at hand is that part of this input.
pub spec fn Window.is_part_of(self, input: [u8]) -> Bool {
  every offset in @start..@end { offset < input.size and @seen[offset] == input[offset] }
}

// Returns an empty window, which will begin at the chunk that has the offset `from`. As it moves
// on, it keeps at least `kept_bytes` before its last chunk.
pub fn Window.new(chunk_bytes: ChunkSize, kept_bytes: Size, from: Size = 0) -> Window {
  claim result.start == result.end <= from

  start = from.round_down(chunk_bytes)
  most_chunks = kept_bytes.ceil_div(chunk_bytes) + 1
  Window { chunk_bytes, most_chunks, start, end: start, seen: proof_only(repeated_byte(0, start)) }
}

// Returns the input's bytes from `from` up to `to`. It panics if they're no longer at hand.
pub fn Window.bytes(self, from: Size, to: Size) -> [u8] {
  require @start <= from < to <= @end
  claim result == @seen[from..to]

  number = (to - 1 - @start) / @chunk_bytes
  chunk_start = @start + number * @chunk_bytes - overlap
  @chunks[number].value[from - chunk_start..to - chunk_start]
}

// Returns a window that shares the chunks from the one that has the offset `from`.
pub fn Window.since(self, from: Size) -> Window {
  require @start <= from <= @end
  claim result.seen == @seen and @start <= result.start <= from

  first = (from - @start) / @chunk_bytes
  var chunks = Deque<Frozen<List<u8>>>()
  for number in first..@chunks.size {
    invariant chunks.items() == @chunks.items()[first..number]

    chunks.push_back(@chunks[number])
  }

  Window { ..self, chunks, start: @start + first * @chunk_bytes }
}

// Reads on as far as `goal` or the end of a chunk, and returns false if the input ended first.
// `read` has to fill its buffer with the bytes at an offset, as far as there are any, and count
// them.
pub fn Window.advance<E>(edit self, goal: Size, read: fn(Size, edit [u8]) -> Size fails E) -> Bool {
  require goal > @end
  claim (old @seen).is_prefix_of(@seen) and old @start <= @start and @end <= goal

  var chunk = take_open_chunk(edit @chunks, edit @start, @chunk_bytes, @most_chunks, @end, @seen)
  filled = @end - @start - @chunks.size * @chunk_bytes
  wanted = min(@chunk_bytes - filled, goal - @end)
  size = read(@end, edit chunk[overlap + filled..][..wanted]) catch e {
    @chunks.push_back(Frozen.of(chunk))
    fail e
  }

  if size > wanted { panic("a read fits its buffer") }
  @seen = proof_only(@seen + chunk[overlap + filled..][..size])
  prove is_filled(chunk, @end - filled, @start, @seen)
  prove are_filled(@chunks.items(), @chunk_bytes, @start, @seen)
  @chunks.push_back(Frozen.of(chunk))
  @end += size
  size == wanted
}

// Takes out the chunk that the byte at `end` belongs in. A chunk that's still shared is copied
// first.
fn take_open_chunk(
  edit chunks: Deque<Frozen<List<u8>>>,
  edit start: Size,
  chunk_bytes: ChunkSize,
  most_chunks: Size,
  end: Size,
  seen: ProofOnly<List<u8>>,
) -> List<u8> {
  proved require seen.size == end,
    start <= end,
    are_filled(chunks.items(), chunk_bytes, start, seen)
  proved require end - start <= chunks.size * chunk_bytes <= end - start + chunk_bytes
  claim old start <= start and 0 <= end - start - chunks.size * chunk_bytes < chunk_bytes
  claim are_filled(chunks.items(), chunk_bytes, start, seen)
  claim result.size == overlap + chunk_bytes
  claim is_filled(result, start + chunks.size * chunk_bytes, start, seen)

  if end < start + chunks.size * chunk_bytes {
    return (chunks.pop_back() else panic("a window with room has a chunk")).into_owned()
  }

  var chunk = if chunks.size >= max(most_chunks, 2) and take chunks.pop_front() is some(oldest) {
    start += chunk_bytes
    oldest.into_owned()
  } else {
    List.filled(overlap + chunk_bytes, u8(0))
  }

  if chunks.last() is some(last) { chunk[..overlap].copy_from(last.value[chunk_bytes..]) }
  chunk
}
