const header = "name,groups,page_size,threshold,growth\n"

test "it reads each file's layout" {
  expect parse("{header}ORDERS,101,2048,1600,2.5\n&HOLD&,1,512,0,2.5\n").map(file => file.layout())
    == [
      Layout { groups: 101, page_size: 2048, threshold: 1600 },
      Layout { groups: 1, page_size: 512, threshold: 0 },
    ]
}

test "other columns may share a name" {
  expect parse("note,name,groups,page_size,threshold,growth,note\nx,A,7,512,0,2.5,y\n")
    == parse("{header}A,7,512,0,2.5\n")
}

test "a value that's out of range is refused, with its column" {
  expect parse("{header}{each("\"\"", "..", "a/b", "a\tb")},1,512,0,2.5\n") fails csv.RecordError {
    column: "name",
    line: 2,
    ..,
  }

  expect parse("{header}A,{each("0", "100000001")},512,0,2.5\n") fails csv.RecordError {
    column: "groups",
    ..,
  }

  expect parse("{header}A,1,{each("256", "1000", "32768")},0,2.5\n") fails csv.RecordError {
    column: "page_size",
    ..,
  }

  expect parse("{header}A,1,512,-1,2.5\n") fails csv.RecordError { column: "threshold", .. }
  expect parse("{header}A,1,512,0,{each("-1", "5%", "")}\n") fails csv.RecordError {
    column: "growth",
    ..,
  }
}

test "a file can't be listed twice" {
  expect parse("{header}A,1,512,0,2.5\nB,1,512,0,2.5\nA,2,512,0,2.5\n") fails RepeatedName {
    name: "A",
  }
}
