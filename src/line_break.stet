// A catalog or an export has to end in a line break, since a line that's cut may still look valid.

pub data Missing {}

pub Missing is Shown {
  fn text(self) -> LogLine { "the last line has no line break, so it may be cut short" }
}
