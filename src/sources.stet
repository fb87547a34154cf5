// Opens an input of any kind, and reads it in order.
import io
import ./regular { RegularFile }

// A pipe on standard input is read straight into the window, which saves a Reader's copy.
pub type Source = piped | regular(RegularFile, io.Reader) | other(io.Reader)

// Reads standard input if there's no path.
pub fn Source.open(path: Path?) -> Source {
  file = if path is some(named) { some(io.open(named)) } else { io.open_stdin() }
  handle = take file else return :piped

  // This comes before the Reader fixes its size, so that no change can fall between the two unseen.
  opened = handle.stat()
  reader = handle.reader()
  size = reader.size() else return :other(handle.into_reader())
  :regular(RegularFile { handle, opened, size }, reader)
}

pub fn Source.file(self) -> read RegularFile? {
  if self is :regular(file, _) { file } else { none }
}

// Returns the most that can be read, if that's known. A size of 0 says nothing, since the files in
// /proc have it too.
pub fn Source.size(self) -> Size? {
  file = try @file()
  if file.size > 0 { file.size } else { none }
}

// Fills as much of the buffer as there's input for, and returns how much that is.
pub fn Source.fill(edit self, edit buffer: [u8]) -> Size {
  // Neither a short read nor a failed one is taken for the end of the input.
  claim if succeeds and result < buffer.size { read_piped returned 0 or read_buffered returned 0 }
  claim if succeeds { read_piped never failed and read_buffered never failed }

  var filled = 0
  while filled < buffer.size {
    size = match edit self {
      :piped => read_piped(edit buffer[filled..])
      :regular(file, reader) => read_regular(file, edit reader, edit buffer[filled..])
      :other(reader) => read_buffered(edit reader, edit buffer[filled..])
    }

    if size == 0 { break }
    filled += size
  }

  filled
}

fn read_piped(edit buffer: [u8]) -> Size {
  require buffer.size > 0
  claim if succeeds and result == 0 { Stdin.read_into returned :closed }

  match Stdin.read_into(edit buffer) {
    :ok(size) => size
    :closed => 0
    :failed(reason) => fail io.Error { path: "standard input", reason }
    :canceled => fail io.Error { path: "standard input", reason: :canceled }
    :timed_out => fail io.Error { path: "standard input", reason: :busy }
    :malformed => fail io.Error { path: "standard input", reason: :other }
  }
}

// A Reader says that a file is busy if it has shrunk, and also if it really is busy. One that's
// being saved again may have grown back by now.
fn read_regular(file: RegularFile, edit reader: io.Reader, edit buffer: [u8]) -> Size {
  require buffer.size > 0

  read_buffered(edit reader, edit buffer) catch e {
    if e.reason is :busy { file.check_unchanged() }
    fail e
  }
}

fn read_buffered(edit reader: io.Reader, edit buffer: [u8]) -> Size {
  require buffer.size > 0
  claim if succeeds and result == 0 { io.Reader.fill(_, 1) returned 0 }

  size = min(reader.fill(1), buffer.size)
  buffer[..size].copy_from(reader.buffered()[..size])
  reader.skip(size)
  size
}
