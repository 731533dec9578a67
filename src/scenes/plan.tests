// What plan chooses and reports when the catalog has no rules.
import server/scenarios { CommandResult, run_command, write_file }
import ../model
import ./tool { catalog_header, records_header, tiny_orders_row, with_tool }

test "plan says what to rebuild, and confirms it on a copy" with scenarios {
  expected = """
    Rebuild 1 of 2 files tonight.

    file    layout   groups   page  threshold     size  reads/day  in 3 months  time
    ORDERS  present       1    512      2,000  1.5 KiB        303          303
            rebuilt       1  2,048      2,000  2.0 KiB        101          101  17ms

    left alone  because
    EMPTY       no tested layout saves reads without being slower

    time         17ms of 1s
    disk         2.0 KiB of 2.0 KiB
    reads/day    from 303 to 101 (66.7% fewer)
    in 3 months  from 303 to 101 (66.7% fewer)
    search       the best choice among 49 layouts

    rebuilt copy  counts     primary  overflow  separate  reads/day
    ORDERS        predicted        1         0         0        101
                  measured         1         0         0        101

    The copies match the predictions, and every record survived.

    """
  with_tool(() => {
    expect run_command("plan site --window 1s --disk 2K") == CommandResult { stdout: expected }
  })
}

test "a tighter allowance gives a cheaper plan, or none" with scenarios {
  with_tool(() => {
    expect run_command("plan site --window 1s --disk 2047").stdout.contains("from 303 to 103")
    for tight in ["--window 16ms --disk 1G", "--window 1h --disk 1535", "--window 0s --disk 0"] {
      output = run_command("plan site {tight}").stdout
      expect output.starts_with("Rebuild 0 of 2 files tonight.")
      expect output.contains(
        "ORDERS      no better tested layout fits the time and disk, even by itself"
      )
    }
  })
}

test "the busier of two files gets the only place" with scenarios {
  with_tool(() => {
    write_file("site/catalog.csv", "{catalog_header}{tiny_orders_row}\nBUSY,1,512,2000,0\n")
    write_file("site/records/BUSY.csv", "{records_header}a,50,900\nabc,1008,1\n")
    output = run_command("plan site --window 20ms --disk 1G").stdout
    expect output.contains("ORDERS      the time and disk are better spent on other files\n")
    expect output.contains("from 3,006 to 1,204")
  })
}

test "a file is given more groups where they take no more disk" with scenarios {
  expected = """
    Rebuild 1 of 1 file tonight.

    file    layout   groups    page  threshold       size  reads/day  in 3 months   time
    ORDERS  present       1  16,384      2,000  416.0 KiB      5,259        5,259
            rebuilt       2  16,384      2,000  416.0 KiB      2,749        2,749  596ms

    time         596ms of 1h00m00s
    disk         416.0 KiB of 416.0 KiB
    reads/day    from 5,259 to 2,749 (47.7% fewer)
    in 3 months  from 5,259 to 2,749 (47.7% fewer)
    search       the best choice among 316 layouts

    rebuilt copy  counts     primary  overflow  separate  reads/day
    ORDERS        predicted        2        24         0      2,749
                  measured         2        24         0      2,749

    The copies match the predictions, and every record survived.

    """
  with_tool(() => {
    rows = List.filled_by(400, i => "{i},1020,1\n").join("")
    write_file("site/catalog.csv", "{catalog_header}ORDERS,1,16384,2000,0\n")
    write_file("site/records/ORDERS.csv", records_header + rows)
    expect run_command("plan site --window 1h --disk 416K") == CommandResult { stdout: expected }
  })
}

test "a tight disk gets a crowded layout that fits it" with scenarios {
  expected = """
    Rebuild 1 of 1 file tonight.

    file     layout   groups    page  threshold     size  reads/day  in 3 months  time
    HISTORY  present       3   4,096      3,200  1.2 MiB     67,459       69,180
             rebuilt      13  16,384      3,200  1.3 MiB      4,656        4,760    4s

    time         4s of 1h00m00s
    disk         1.3 MiB of 1.3 MiB
    reads/day    from 67,459 to 4,656 (93.1% fewer)
    in 3 months  from 69,180 to 4,760 (93.1% fewer)
    search       the best choice among 535 layouts

    rebuilt copy  counts     primary  overflow  separate  reads/day
    HISTORY       predicted       13        70         0      4,656
                  measured        13        70         0      4,656

    The copies match the predictions, and every record survived.

    """
  with_tool(() => {
    rows = List.filled_by(500, i => "H{i},{2000 + 53 * i % 1100},{1 + i % 4}\n").join("")
    write_file("site/catalog.csv", "{catalog_header}HISTORY,3,4096,3200,1\n")
    write_file("site/records/HISTORY.csv", records_header + rows)
    expect run_command("plan site --window 1h --disk 1360K") == CommandResult { stdout: expected }
  })
}

// Five groups would save this file reads and disk, but the tested counts go from 4 to 7.
test "a plan only says that no layout fits of those that it tested" with scenarios {
  with_tool(() => {
    rows = List.filled_by(400, i => "{i},1020,1\n").join("")
    write_file("site/catalog.csv", "{catalog_header}ORDERS,4,16384,2000,0\n")
    write_file("site/records/ORDERS.csv", records_header + rows)
    untested = run_command("simulate site ORDERS --groups 5").stdout
    expect untested.contains("present       4  16,384      2,000  448.0 KiB      1,490")
    expect untested.contains("rebuilt       5  16,384      2,000  432.0 KiB      1,238")

    expect run_command("plan site --window 1h --disk 432K").stdout
      .contains("ORDERS      no better tested layout fits the time and disk, even by itself")
  })
}

test "the order of an export doesn't change the plan" with scenarios {
  with_tool(() => {
    lines = model.made_up_csv(30, 1).lines().map(line => "{line}\n")
    write_file("site/catalog.csv", "{catalog_header}ORDERS,2,512,2000,10\n")
    write_file("site/records/ORDERS.csv", lines.join(""))
    first = run_command("plan site --window 1h --disk 100K")
    expect first.stdout.starts_with("Rebuild 1 of 1 file tonight.")

    write_file("site/records/ORDERS.csv", records_header + lines[1..].reversed().join(""))
    expect run_command("plan site --window 1h --disk 100K") == first
  })
}

test "a catalog may be empty" with scenarios {
  with_tool(() => {
    write_file("site/catalog.csv", catalog_header)
    expect run_command("plan site --window 1h --disk 1G")
      == CommandResult { stdout: "Rebuild 0 of 0 files tonight.\n" }
  })
}

test "columns may come in any order among others, and keys are taken as they are" with scenarios {
  listings = """
    growth,note,threshold,page_size,groups,name
    3,"old, busy",400,512,2,LEDGER
    5,,800,1024,3,EMPTY

    """
  ledger = """
    accesses,note,key,length
    30,n0,a,157
    200,n1,A,413
    1,n2,a ,117
    1,n3,Müller,267
    1,n4,fifteen-bytes-x,339
    4,n5,sixteen-bytes-xx,99
    1,n6,"Smith, ""Jo"" and partners",302
    200,n7,INVOICE*2026*NORTH*0000,115
    4,n8,INVOICE*2026*NORTH*0001,126
    200,n9,INVOICE*2026*NORTH*0002,110
    1,n10,INVOICE*2026*NORTH*0003,194
    1,n11,INVOICE*2026*NORTH*0004,375
    200,n12,INVOICE*2026*NORTH*0005,105
    4,n13,INVOICE*2026*NORTH*0006,103
    4,n14,INVOICE*2026*NORTH*0007,228
    200,n15,INVOICE*2026*NORTH*0008,153
    1,n16,INVOICE*2026*NORTH*0009,372
    30,n17,INVOICE*2026*NORTH*0010,366
    4,n18,INVOICE*2026*NORTH*0011,132
    4,n19,INVOICE*2026*NORTH*0012,270

    """
  expected = """
    Rebuild 1 of 2 files tonight.

    file    layout   groups   page  threshold     size  reads/day  in 3 months  time
    LEDGER  present       2    512        400  5.5 KiB      2,936        2,970
            rebuilt       3  2,048      2,048  6.0 KiB      1,091        1,091  75ms

    left alone  because
    EMPTY       no tested layout saves reads without being slower

    time         75ms of 1m00s
    disk         6.0 KiB of 12.0 KiB
    reads/day    from 2,936 to 1,091 (62.8% fewer)
    in 3 months  from 2,970 to 1,091 (63.3% fewer)
    search       the best choice among 273 layouts

    rebuilt copy  counts     primary  overflow  separate  reads/day
    LEDGER        predicted        3         0         0      1,091
                  measured         3         0         0      1,091

    The copies match the predictions, and every record survived.

    """
  with_tool(() => {
    write_file("site/catalog.csv", listings.replace("\n", "\r\n"))
    write_file("site/records/LEDGER.csv", ledger.replace("\n", "\r\n"))
    expect run_command("plan site --window 1m --disk 12K") == CommandResult { stdout: expected }
  })
}
