// Notices that a regular file is no longer the one that was opened, going by its size and time.
import io

pub data Shrank { name: Text }
pub data Changed { name: Text }

pub Shrank is Shown {
  fn text(self) -> LogLine { "{@name}: it shrank while it was being read" }
}

pub Changed is Shown {
  fn text(self) -> LogLine { "{@name}: it changed while it was being read" }
}

// This asks the open file and not its name, so renaming or removing it isn't a change.
pub fn check_unchanged(file: io.File, opened: io.Stat) {
  claim if succeeds {
    last io.File.stat(asked) returned now
      and identical(asked, file)
      and now.size == opened.size
      and now.modified == opened.modified
  }

  now = file.stat()
  if now.size < opened.size { fail Shrank { name: file.name } }
  if now.size > opened.size or now.modified != opened.modified { fail Changed { name: file.name } }
}
