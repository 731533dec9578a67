// What the search found for one file.
import ./rebuild { Rebuild, offer_of }
import ./rules { Rules }
import ./study { Study, Trial }

// `rebuilds` go from the greatest saving down, and leave out any that another beats on all counts.
// They're all within the rules, and only a layout that's within them can beat another.
pub data Findings { rules: Rules, present: Trial, tested: Int, rebuilds: List<Rebuild> }

// Whether every count in them, today's and the forecast, is just what the file has in that layout.
pub spec fn Findings.are_true_of(self, file: Study) -> Bool {
  file.gives(@present) and every found in @rebuilds { file.gives(found.after) }
}

// Whether one of the rebuilds saves as much as this one, for no more time and no more disk.
pub spec fn is_matched(other: Rebuild, rebuilds: [Rebuild]) -> Bool {
  any found in rebuilds { offer_of(found).is_no_worse_than(offer_of(other)) }
}
