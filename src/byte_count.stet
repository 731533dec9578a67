// A number of bytes on the command line, such as 4096, 500M or 1.5G. A K is 1,024 and a KB is
// 1,000, as in df.
import settings

pub data ByteCount { bytes: Int } where bytes >= 0

pub ByteCount is Shown {
  fn text(self) -> Text { "{@bytes}" }
}

pub ByteCount is FromText {
  misfit = "has to be a size, such as 4096, 500M or 1.5G"

  fn read(text: Str) -> ByteCount? {
    // KiB and its like are powers of 1,024 in either base.
    base: settings.SizeBase = if text.lower_ascii().ends_with("b") { :decimal } else { :binary }
    ByteCount { bytes: try base.parse_size(text) }
  }
}
