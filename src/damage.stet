// The failure for a file of the store that isn't as it was written. Such a file may have held any
// pair, so it stops the command. Only `--keep-going` goes on, by hiding whatever a damaged filter
// can't be asked about.
pub data Damaged { file: Text }

Damaged is Shown {
  fn text(self) -> LogLine { "{@file} is damaged" }
}
