// An open regular file. Its size and time show when it's no longer what was opened.
import io

// `size` is how far the file is read. Anything that's added later is left out.
pub data RegularFile { handle: io.File, opened: io.Stat, size: Size }

pub data Shrank { name: Text }
pub data Changed { name: Text }

pub Shrank is Shown {
  fn text(self) -> LogLine { "{@name}: it shrank while it was being read" }
}

pub Changed is Shown {
  fn text(self) -> LogLine { "{@name}: it changed while it was being read" }
}

// This asks the open file and not its name, so renaming or removing it isn't a change.
pub fn RegularFile.check_unchanged(self) {
  claim if succeeds {
    last io.File.stat(asked) returned now
      and identical(asked, @handle)
      and now.size == @opened.size
      and now.modified == @opened.modified
  }

  now = @handle.stat()
  if now.size < @opened.size { fail Shrank { name: @handle.name } }
  if now.size > @opened.size or now.modified != @opened.modified {
    fail Changed { name: @handle.name }
  }
}
