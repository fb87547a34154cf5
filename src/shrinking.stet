// The failure of a file that ends before the size that it had when it was opened.

pub data Shrank { name: Text }

pub Shrank is Shown {
  fn text(self) -> LogLine { "{@name}: it shrank while it was being read" }
}
