// The failure for a file of the store that isn't as it was written. Such a file may have held any
// pair, so no answer can be given without it.
pub data Damaged { file: Text }

Damaged is Shown {
  fn text(self) -> LogLine { "{@file} is damaged" }
}
