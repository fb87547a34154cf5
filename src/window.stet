// The part of the input that's in memory. It's kept in chunks, which cores share without copying.
import ./popcount { tile_bytes }

// Each chunk begins with this much of the one before it. So a tile and a little more is always in
// one piece, and so is any part of a chunk along with that much history.
const overlap = tile_bytes + popcount.row_bytes

pub type ChunkSize = Size where it > 0 and it % tile_bytes == 0

pub type Window {
  pub readonly chunk_bytes: ChunkSize,
  most_chunks: Size,
  chunks: Deque<Frozen<List<u8>>> = Deque(),
  start: Size,  // where the first chunk's own bytes begin in the input
  pub readonly end: Size,
}

// Returns an empty window, which will begin at the chunk that has the offset `from`. As it moves
// on, it keeps at least `kept_bytes` before its last chunk.
pub fn Window.new(chunk_bytes: ChunkSize, kept_bytes: Size, from: Size = 0) -> Window {
  start = from.round_down(chunk_bytes)
  Window { chunk_bytes, most_chunks: kept_bytes.ceil_div(chunk_bytes) + 1, start, end: start }
}

// Returns the input's bytes from `from` up to `to`.
pub fn Window.bytes(self, from: Size, to: Size) -> [u8] {
  require @start <= from < to <= @end

  number = (to - 1 - @start) / @chunk_bytes
  chunk_start = @start + number * @chunk_bytes - overlap
  @chunks[number].value[from - chunk_start..to - chunk_start]
}

// Returns a window that shares the chunks from the one that has the offset `from`.
pub fn Window.since(self, from: Size) -> Window {
  require @start <= from <= @end

  first = (from - @start) / @chunk_bytes
  var chunks = Deque<Frozen<List<u8>>>()
  for number in first..@chunks.size { chunks.push_back(@chunks[number]) }
  Window { ..self, chunks, start: @start + first * @chunk_bytes }
}

// Reads on as far as `goal` or the end of a chunk, and returns false if the input ended first.
// `read` has to fill its buffer with the bytes at an offset, as far as there are any, and count
// them.
pub fn Window.advance<E>(edit self, goal: Size, read: fn(Size, edit [u8]) -> Size fails E) -> Bool {
  require goal > @end

  var chunk = @take_open_chunk()
  filled = @end % @chunk_bytes
  wanted = min(@chunk_bytes - filled, goal - @end)
  size = read(@end, edit chunk[overlap + filled..][..wanted])
  @chunks.push_back(Frozen.of(chunk))
  @end += size
  size == wanted
}

// Takes out the chunk that the next byte belongs in. A chunk that's still shared is copied first.
fn Window.take_open_chunk(edit self) -> List<u8> {
  if @end < @start + @chunks.size * @chunk_bytes {
    return (@chunks.pop_back() else panic("a window with room has a chunk")).into_owned()
  }

  var chunk = if @chunks.size >= max(@most_chunks, 2) and take @chunks.pop_front() is some(oldest) {
    @start += @chunk_bytes
    oldest.into_owned()
  } else {
    List.filled(overlap + @chunk_bytes, u8(0))
  }

  if @chunks.last() is some(last) { chunk[..overlap].copy_from(last.value[@chunk_bytes..]) }
  chunk
}
