// The operator's own rules for one file, as the catalog gives them. eligibility.stet applies them.
import cli
import ./byte_count { ByteCount }
import ./layout { PageSize }

pub data PageSizes { sizes: List<PageSize> }

pub PageSizes is Shown {
  fn text(self) -> Text { @sizes.map(size => "{size}").join(" ") }
}

pub PageSizes is FromText {
  misfit = "has to be powers of two from 512 to 16384, with spaces between them"

  fn read(text: Str) -> PageSizes? {
    var sizes = List<PageSize>()
    for word in text.split(' ') {
      if not word.is_empty() { sizes.push_unique(try PageSize.of(try word.to_int())) }
    }

    if sizes.is_empty() { none } else { PageSizes { sizes } }
  }
}

pub data TimeLimit { time: Duration } where time >= 0s

pub TimeLimit is Shown {
  fn text(self) -> Text { "{@time}" }
}

pub TimeLimit is FromText {
  misfit = "has to be a length of time, such as 250ms, 30s or 1h30m"

  // It's read as an option, so that it's written just as --window is. A cell that's read as a plain
  // Duration may have other forms, such as a fraction of a microsecond.
  fn read(text: Str) -> TimeLimit? {
    option = cli.parse<TimeOption>("hashplan", ["--time={text}"]) catch _ { return none }
    if option.time >= 0s { TimeLimit { time: option.time } } else { none }
  }
}

data TimeOption { time: Duration }

TimeOption is cli.Cli

// What the `rebuild` column says.
pub table Demand | word: Str {
  forbidden      | "never"
  required       | "must"
}

pub Demand is Shown {
  fn text(self) -> Text { @word }
}

pub Demand is FromText {
  misfit = "has to be never or must"

  fn read(text: Str) -> Demand? { Demand.all.first_where(demand => demand.word == text) }
}

pub data Rules {
  page_sizes: PageSizes? = none,
  max_size: ByteCount? = none,  // of its new copy
  max_time: TimeLimit? = none,  // for its rebuild
  rebuild: Demand? = none,
}

pub fn Rules.limits_alone(self) -> Rules { Rules { ..self, rebuild: none } }

pub fn Rules.is_must(self) -> Bool { @rebuild == :required }

pub fn Rules.is_never(self) -> Bool { @rebuild == :forbidden }

pub fn Rules.has_limits(self) -> Bool {
  @page_sizes is not none or @max_size is not none or @max_time is not none
}
