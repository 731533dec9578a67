// Reads the catalog, which lists a system's hashed files and their present layouts.
import csv
import unicode
import ./byte_count { ByteCount }
import ./column_names
import ./growth { Percent }
import ./layout { Groups, Layout, PageSize, Threshold }
import ./line_break
import ./records { max_records }
import ./rules { Demand, PageSizes, Rules, TimeLimit }

// A name picks the file that holds the records, and is shown in reports.
pub type Name = Text
  where is_name(it), "can't be empty, . or .., or have a slash or a control character"

fn is_name(text: Str) -> Bool {
  text is not "" | "." | ".." and text.char_list().all(c => c != '/' and not c.is_unsafe_to_print())
}

pub type RecordCount = Int where 0 <= it <= max_records, "has to be from 0 to 100,000,000"

pub data Listing {
  name: Name,
  groups: Groups,
  page_size: PageSize,
  threshold: Threshold,
  growth: Percent,               // how many more records it has each month
  records: RecordCount? = none,  // how many its export should hold
  page_sizes: PageSizes? = none,
  max_size: ByteCount? = none,
  max_time: TimeLimit? = none,
  rebuild: Demand? = none,
}

Listing is csv.Csv

pub fn Listing.layout(self) -> Layout {
  Layout { groups: @groups, page_size: @page_size, threshold: @threshold }
}

pub fn Listing.rules(self) -> Rules {
  Rules { page_sizes: @page_sizes, max_size: @max_size, max_time: @max_time, rebuild: @rebuild }
}

// Whether an export may have this many records.
pub spec fn Listing.allows(self, count: Int) -> Bool { @records is none or @records == count }

pub data RepeatedName { name: Text }

pub RepeatedName is Shown {
  fn text(self) -> Text { "the name \"{@name}\" appears more than once" }
}

// Such a column would be ignored, and what it asks for would go undone with no warning.
pub data NearMiss { heading: Text, column: Text }

pub NearMiss is Shown {
  fn text(self) -> Text { "the heading \"{@heading}\" has to be written \"{@column}\"" }
}

const optional_columns: [Str] = ["records", "page_sizes", "max_size", "max_time", "rebuild"]

pub fn parse(text: Str) -> List<Listing> {
  // A last line that was cut short could have lost a rule.
  claim if succeeds { text.ends_with("\n") }

  // A file that was listed twice could be rebuilt twice, and its savings counted twice.
  claim if succeeds {
    every i in 0..result.size {
      every j in 0..i { result[j].name != result[i].name }
    }
  }

  listings = decode(text)
  var names = Set<Text>()
  for listing in listings {
    if names.has(listing.name) { fail RepeatedName { name: listing.name } }
    names.add(listing.name)
  }

  if not text.ends_with("\n") { fail line_break.Missing {} }
  listings
}

// The library can only allow every repeated column or none, so the header is checked first.
fn decode(text: Str) -> List<Listing> {
  var reader = csv.reader(text, ',')
  for heading in column_names.read(edit reader, csv.column_names<Listing>()) {
    column = unicode.trim(heading).lower_ascii()
    if column != heading and optional_columns.has(column) { fail NearMiss { heading, column } }
  }

  header_rules = csv.HeaderRules { duplicate_names: :first }
  options = csv.Options { header_rules, max_row_bytes: text.size }
  csv.decode_with<Listing>(text, options, records: csv.RecordOptions {
    allow_missing: optional_columns,
  })
}
