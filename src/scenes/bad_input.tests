// Which mistakes in the catalog and the exports are refused, and which of several is reported.
import server/scenarios { run_command, write_file }
import ../sample { codes_row }
import ./tool {
  catalog_header, columns, commands_on, counted_header, cut_short, records_header, refusal,
  ruled_header, tiny_orders_row, with_sample, with_tool,
}

test "bad input is refused, with its place" with scenarios {
  with_tool(() => {
    expect run_command("simulate nowhere A")
      == refusal("nowhere/catalog.csv: no such file or folder")
    expect run_command("simulate site A") == refusal("catalog.csv doesn't list \"A\"")
    expect run_command("simulate site ORDERS --page-size 1000").exit_code == 2

    write_file("site/records/ORDERS.csv", "{records_header}a,1,1\na,2,2\n")
    expect run_command("simulate site ORDERS")
      == refusal("records/ORDERS.csv: the key \"a\" appears more than once")

    write_file("site/catalog.csv", "{catalog_header}A,1,512,0,0\n")
    expect run_command("simulate site A") == refusal("site/records/A.csv: no such file or folder")

    write_file("site/catalog.csv", "{catalog_header}A,0,512,0,0\n")
    expect run_command("simulate site A")
      == refusal("catalog.csv: groups: has to be from 1 to 100,000,000, on line 2")
  })
}

test "a file's name has to be given in the catalog's capitals" with scenarios {
  with_sample("{catalog_header}{codes_row}\n", () => {
    expect run_command("layouts site codes") == refusal("catalog.csv doesn't list \"codes\"")
  })
}

test "a heading in the wrong capitals is a mistake, even for simulate" with scenarios {
  listings = """
    {columns},Rebuild
    {codes_row},never

    """
  with_sample(listings, () => {
    expect run_command("simulate site CODES --groups 2")
      == refusal("catalog.csv: the heading \"Rebuild\" has to be written \"rebuild\"")
  })
}

test "a bad rule is a mistake for every command, whichever file it's for" with scenarios {
  command = each(commands_on("ORDERS"))
  (cells, message) = each(
    ("4K,,,", "page_sizes: has to be powers of two from 512 to 16384, with spaces between them"),
    (",-1,,", "max_size: has to be a size, such as 4096, 500M or 1.5G"),
    (",,-1s,", "max_time: has to be a length of time, such as 250ms, 30s or 1h30m"),
    (",,,yes", "rebuild: has to be never or must"),
  )

  with_tool(() => {
    write_file("site/catalog.csv", "{ruled_header}{tiny_orders_row},,,,\nEMPTY,1,512,0,0,{cells}")
    expect run_command(command) == refusal("catalog.csv: {message}, on line 3")
  })
}

test "of several mistakes, the first in the catalog's order is reported" with scenarios {
  with_tool(() => {
    write_file("site/records/ORDERS.csv", "{records_header},1,1\n")
    write_file("site/records/EMPTY.csv", "{records_header}a-larger-export,long,1\n")
    expect run_command("plan site --window 1h --disk 1G")
      == refusal("records/ORDERS.csv: line 2: a key has to have from 1 to 65,535 bytes")

    write_file("site/records/ORDERS.csv", concat([records_header, ",1,1\n", [u8(0xff)]]))
    expect run_command("plan site --window 1h --disk 1G")
      == refusal("site/records/ORDERS.csv: it isn't UTF-8 text")
  })
}

test "a missing line break comes after the text's other mistakes, and before the count"
    with scenarios {
  with_tool(() => {
    write_file("site/catalog.csv", "{counted_header}{tiny_orders_row},9\nORDERS,1,512,0,0,9")
    expect run_command("layouts site ORDERS")
      == refusal("catalog.csv: the name \"ORDERS\" appears more than once")

    write_file("site/catalog.csv", "{counted_header}{tiny_orders_row},9\nEMPTY,1,512,0,0,0\n")
    write_file("site/records/ORDERS.csv", "{records_header}a,1,1\na,2,2")
    expect run_command("layouts site ORDERS")
      == refusal("records/ORDERS.csv: the key \"a\" appears more than once")

    write_file("site/records/ORDERS.csv", each("{records_header}a,1,1", "key,length,accesses"))
    expect run_command("layouts site ORDERS") == cut_short("records/ORDERS.csv")
    expect run_command("layouts site EMPTY").exit_code == 0
  })
}

test "a repeated key comes before a missing line break, and a later file's mistake" with scenarios {
  with_tool(() => {
    write_file("site/catalog.csv", "{catalog_header}NOTES,1,512,400,0\n{codes_row}\n")
    write_file("site/records/NOTES.csv", "{records_header}twin,20,1\ntwin,30,2")
    write_file("site/records/CODES.csv", "{records_header}A,300,5\nB,300,7\nC,long,9\nD,300,1\n")
    expect run_command("plan site --window 1h --disk 1M")
      == refusal("records/NOTES.csv: the key \"twin\" appears more than once")
  })
}

test "a wrong count comes after the export's own mistakes, and before growth" with scenarios {
  with_tool(() => {
    command = "plan site --window 1h --disk 1G --months 40"
    write_file("site/records/EMPTY.csv", "{records_header}a-larger-export-than-the-other,long,1\n")
    write_file("site/catalog.csv", "{counted_header}ORDERS,1,512,2000,100,2\nEMPTY,1,512,0,0,9\n")
    expect run_command(command)
      == refusal("ORDERS: it would grow past 100,000,000 records or 256 GiB, so try fewer --months")

    write_file("site/catalog.csv", "{counted_header}ORDERS,1,512,2000,100,3\nEMPTY,1,512,0,0,9\n")
    expect run_command(command)
      == refusal("records/ORDERS.csv: the record count is 2, but the catalog says 3")

    write_file("site/records/ORDERS.csv", "{records_header}a,1,1\na,2,2\n")
    expect run_command(command)
      == refusal("records/ORDERS.csv: the key \"a\" appears more than once")
  })
}

test "a mistake in a later file comes before there being no plan" with scenarios {
  with_tool(() => {
    write_file("site/catalog.csv", "rebuild,{catalog_header}must,EMPTY,1,512,0,0\n,A,1,512,0,0\n")
    expect run_command("plan site --window 1h --disk 1G")
      == refusal("site/records/A.csv: no such file or folder")
  })
}
