import random
import ./eligibility
import ./model

const header = "name,groups,page_size,threshold,growth\n"

test "it reads each file's layout" {
  expect parse("{header}ORDERS,101,2048,1600,2.5\n&HOLD&,1,512,0,2.5\n").map(file => file.layout())
    == [
      Layout { groups: 101, page_size: 2048, threshold: 1600 },
      Layout { groups: 1, page_size: 512, threshold: 0 },
    ]
}

test "other columns may share a name" {
  expect parse("note,name,groups,page_size,threshold,growth,note\nx,A,7,512,0,2.5,y\n")
    == parse("{header}A,7,512,0,2.5\n")
}

test "other columns change nothing, whatever they're called and wherever they are" (seed: u32) {
  var rng = random.new(seed)
  text = "{header}A,7,512,0,2.5\nB,1,1024,800,0\n"
  expect parse(model.with_other_columns(text, edit rng)) == parse(text)
}

test "a column that's needed can't come twice" {
  column = each("name", "groups", "page_size", "threshold", "growth")
  expect parse("{column},{header}512,A,7,512,0,2.5\n") fails csv.ParseError {
    line: 1,
    kind: :duplicate_column,
  }
}

test "a value that's out of range is refused, with its column" {
  expect parse("{header}{each("\"\"", "..", "a/b", "a\tb")},1,512,0,2.5\n") fails csv.RecordError {
    column: "name",
    line: 2,
    ..,
  }

  expect parse("{header}A,{each("0", "100000001")},512,0,2.5\n") fails csv.RecordError {
    column: "groups",
    ..,
  }

  expect parse("{header}A,1,{each("256", "1000", "32768")},0,2.5\n") fails csv.RecordError {
    column: "page_size",
    ..,
  }

  expect parse("{header}A,1,512,-1,2.5\n") fails csv.RecordError { column: "threshold", .. }
  expect parse("{header}A,1,512,0,{each("-1", "5%", "")}\n") fails csv.RecordError {
    column: "growth",
    ..,
  }
}

const counted_header = "name,groups,page_size,threshold,growth,records\n"

test "a record count may be given, or left out" {
  rows = "A,1,512,0,0,0\nB,1,512,0,0,100000000\nC,1,512,0,0,\nD,1,512,0,0,\"\"\n"
  expect parse(counted_header + rows).map(file => file.records) == [0, 100_000_000, none, none]
  expect parse("{header}A,1,512,0,0\n")[0].records is none
}

test "a record count is written as the groups are" {
  cell = each("7", "007", "+7", "\"7\"", " 7", "7 ", " ", "7.0", "7e1", "\"7,000\"", "7_000", "0x7")
  as_groups: Int? = parse("{header}A,{cell},512,0,0\n")[0].groups catch _ { none }
  as_count: Int? = (parse("{counted_header}A,1,512,0,0,{cell}\n")[0].records else -1) catch _ {
    none
  }

  expect as_count == as_groups
}

test "any other record count is refused, and so are two columns of them" {
  cell = each("-1", "100000001", "99999999999999999999", "1.5", "many", "none", "null")
  expect parse("{counted_header}A,1,512,0,0,{cell}\n") fails csv.RecordError {
    column: "records",
    line: 2,
    ..,
  }

  expect parse("records,{counted_header}3,A,1,512,0,0,3\n") fails csv.ParseError {
    line: 1,
    kind: :duplicate_column,
  }
}

// Returns the rules of a file that has just this cell besides those that it needs.
fn rules_from(column: Str, cell: Str) -> Rules {
  parse("{column},{header}{cell},A,1,512,0,0\n")[0].rules()
}

test "an empty cell or a missing column is no rule" {
  expect rules_from(each("note", "page_sizes", "max_size", "max_time", "rebuild"), each("", "\"\""))
    == Rules {}
}

test "page sizes may come in any order, and more than once" {
  rules = rules_from("page_sizes", each("2048 4096", "4096 2048 4096", " 4096  2048 "))
  expect eligibility.allowed_page_sizes([512, 1024, 2048, 4096, 8192, 16384], rules) == [2048, 4096]
}

test "anything else among the page sizes is refused" {
  cell = each(" ", "256", "4096 1000", "32768", "4K", "4096;2048", "4096\t2048", "0", "-512", "any")
  expect rules_from("page_sizes", cell) fails csv.RecordError { column: "page_sizes", line: 2, .. }
}

test "a size and a time may have units, and zero is a limit like any other" {
  expect ["0", "4096", "224K", "1.5G"].map(cell => rules_from("max_size", cell).max_size?.bytes)
    == [0, 4096, 224 << 10, 3 << 29]
  expect ["0s", "556134us", "1h30m"].map(cell => rules_from("max_time", cell).max_time?.time)
    == [0s, 556134us, 90m]
}

test "the rebuild column takes its own words, and no others" {
  expect rules_from("rebuild", "never").rebuild == :forbidden
  expect rules_from("rebuild", "must").rebuild == :required
  cell = each("Never", " never", "MUST", "must ", "never must", "forbidden", "required", "no", " ")
  expect rules_from("rebuild", cell) fails csv.RecordError { column: "rebuild", line: 2, .. }
}

test "a rule's column can't come twice" {
  column = each("page_sizes", "max_size", "max_time", "rebuild")
  expect rules_from("{column},{column}", ",") fails csv.ParseError { kind: :duplicate_column, .. }
}

test "a heading that's nearly an optional column's is refused" {
  column = each("records", "page_sizes", "max_size", "max_time", "rebuild")
  heading = each(column.upper_ascii(), " {column}", "{column}  ", "\t{column.replace("e", "E")}")
  expect parse("{heading},{header}") fails NearMiss { .. }
  expect parse("{column},{heading},{header},,A,1,512,0,0\n") fails NearMiss { .. }
  expect parse("old {column},Name,{header}x,y,A,1,512,0,0\n") == parse("{header}A,1,512,0,0\n")
}

test "a file can't be listed twice" {
  expect parse("{header}A,1,512,0,2.5\nB,1,512,0,2.5\nA,2,512,0,2.5\n") fails RepeatedName {
    name: "A",
  }
}
