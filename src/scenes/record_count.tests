// An export has to hold as many records as the catalog says, if it gives a count.
import server/scenarios { CommandResult, run_command, write_file }
import ../sample { codes_row }
import ./tool {
  catalog_header, commands_on, counted_header, cut_short, records_header, refusal, tiny_orders_row,
  with_tool,
}

// NOTES has two records and CODES has three, whatever the catalog says.
fn write_counts(notes: Int, codes: Int) {
  listings = "NOTES,1,512,400,0,{notes}\n{codes_row},{codes}\n"
  write_file("site/catalog.csv", counted_header + listings)
  write_file("site/records/NOTES.csv", "{records_header}X,20,1\nY,30,2\n")
  write_file("site/records/CODES.csv", "{records_header}A,300,5\nB,300,7\nC,300,9\n")
}

test "an export with more or fewer records than the catalog says is refused" with scenarios {
  with_tool(() => {
    write_counts(2, 4000)
    expect run_command("plan site --window 1h --disk 1M")
      == refusal("records/CODES.csv: the record count is 3, but the catalog says 4,000")

    write_counts(0, 3)
    expect run_command("simulate site NOTES --groups 2")
      == refusal("records/NOTES.csv: the record count is 2, but the catalog says 0")
  })
}

test "it's records that are counted, and not lines" with scenarios {
  expected = """
    Rebuild 1 of 3 files tonight.

    file   layout   groups   page  threshold     size  reads/day  in 3 months  time
    CODES  present       1    512        400  1.0 KiB         37           37
           rebuilt       1  1,024        400  1.0 KiB         21           21   9ms

    left alone  because
    NOTES       no tested layout saves reads without being slower
    EMPTY       no tested layout saves reads without being slower

    time         9ms of 1h00m00s
    disk         1.0 KiB of 1.0 MiB
    reads/day    from 40 to 24 (40.0% fewer)
    in 3 months  from 40 to 24 (40.0% fewer)
    search       the best choice among 44 layouts

    rebuilt copy  counts     primary  overflow  separate  reads/day
    CODES         predicted        1         0         0         21
                  measured         1         0         0         21

    The copies match the predictions, and every record survived.

    """
  with_tool(() => {
    listings = "{codes_row},3\nNOTES,1,512,400,0,\nEMPTY,1,512,400,0,0\n"
    write_file("site/catalog.csv", counted_header + listings)
    codes = "{records_header}A,300,5\n\n\"B\nb\",300,7\nC,300,9"
    write_file("site/records/CODES.csv", "{codes}\r\n")
    write_file("site/records/NOTES.csv", "{records_header}X,20,1\nY,30,2\n")
    expect run_command("plan site --window 1h --disk 1M") == CommandResult { stdout: expected }

    write_file("site/records/CODES.csv", codes)
    expect run_command("plan site --window 1h --disk 1M") == cut_short("records/CODES.csv")
  })
}

test "a command checks only the exports that it reads, but all of the catalog" with scenarios {
  expected = """
    NOTES: 2 records (about 2 in 3 months), 3 accesses a day

    layout   groups  page  threshold   size  reads/day  in 3 months  time
    present       1   512        400  512 B          3            3

    Tested 6 layouts. None saves reads without being slower.

    """
  with_tool(() => {
    write_counts(2, 4000)
    expect run_command("layouts site NOTES") == CommandResult { stdout: expected }
    expect run_command("simulate site NOTES").exit_code == 0

    write_counts(2, -1)
    expect run_command("layouts site NOTES")
      == refusal("catalog.csv: records: has to be from 0 to 100,000,000, on line 3")
  })
}

test "with its count, an export is refused wherever it's cut before its last line break"
    with scenarios {
  command = each(commands_on("ORDERS"))
  whole = each(
    "{records_header}a,50,100\nb,7,2\nabc,1008,1\n",
    "key,length,accesses\r\na,50,100\r\n\r\n\"b\r\nb\",7,2\r\nabc,1008,1\r\n\r\n",
  )

  with_tool(() => {
    write_file("site/catalog.csv", "{catalog_header}{tiny_orders_row}\n")
    write_file("site/records/ORDERS.csv", whole)
    unchecked = run_command(command)
    write_file("site/catalog.csv", "{counted_header}{tiny_orders_row},3\n")
    expect unchecked.exit_code == 0 and run_command(command) == unchecked

    for size in 0..=whole.trim_end().size {
      write_file("site/records/ORDERS.csv", whole[..size])
      cut = run_command(command)
      expect cut.exit_code == 2 and cut.stdout == ""
    }
  })
}
