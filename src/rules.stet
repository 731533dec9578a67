// The operator's own rules for one file, as the catalog gives them.
import ./layout { PageSize }

pub data PageSizes { sizes: List<PageSize> }

pub PageSizes is Shown {
  fn text(self) -> Text { @sizes.map(size => "{size}").join(" ") }
}

pub PageSizes is FromText {
  misfit = "has to be powers of two from 512 to 16384, with spaces between them"

  fn read(text: Str) -> PageSizes? {
    var sizes = List<PageSize>()
    for word in text.split(' ') {
      if not word.is_empty() { sizes.push_unique(try PageSize.of(try word.to_int())) }
    }

    if sizes.is_empty() { none } else { PageSizes { sizes } }
  }
}

pub data Rules { page_sizes: PageSizes? = none }

pub fn Rules.has_limits(self) -> Bool { @page_sizes is not none }

// Whether the file may be rebuilt with pages of this size.
pub fn Rules.allows_pages_of(self, page_size: PageSize) -> Bool {
  @page_sizes?.sizes.has(page_size) else true
}
