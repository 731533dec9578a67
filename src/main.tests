// These tests run the real main on a simulated machine.
import server/scenarios { CommandResult, run_command, write_file }
import ./model
import ./sample { history_row, orders_row }
import ./scenes/tool {
  catalog_header, columns, records_header, refusal, tiny_orders_row, with_sample, with_tool,
}

test "simulate shows the predicted and the measured counts" with scenarios {
  expected = """
    ORDERS: 2 records (about 2 in 3 months), 101 accesses a day

    layout   groups  page  threshold     size  reads/day  in 3 months
    present       1   512      2,000  1.5 KiB        303          303
    rebuilt       1   512        500  1.5 KiB        103          103

    layout   counts     primary  overflow  separate  reads/day
    present  predicted        1         2         0        303
             measured         1         2         0        303
    rebuilt  predicted        1         0         2        103
             measured         1         0         2        103

    The copies match the predictions, and every record survived.

    """
  with_tool(() => {
    expect run_command("simulate site ORDERS --threshold 500") == CommandResult { stdout: expected }
    expect run_command("simulate site EMPTY --groups 7 --page-size 2048").stdout
      .contains("rebuilt       7  2,048        800  14.0 KiB          0            0\n")
  })
}

test "growth slows the forecast, and leaves today's counts alone" with scenarios {
  with_tool(() => {
    write_file("site/catalog.csv", "{catalog_header}ORDERS,1,512,2000,100\n")
    output = run_command("simulate site ORDERS --months 4").stdout
    expect output.starts_with("ORDERS: 2 records (about 32 in 4 months)")
    expect output.contains("present       1   512      2,000  1.5 KiB        303        1,509\n")
    expect run_command("simulate site ORDERS --months 40")
      == refusal("ORDERS: it would grow past 100,000,000 records or 256 GiB, so try fewer --months")
  })
}

test "layouts lists the rebuilds that are worth considering" with scenarios {
  expected = """
    ORDERS: 2 records (about 2 in 3 months), 101 accesses a day

    layout   groups   page  threshold     size  reads/day  in 3 months  time
    present       1    512      2,000  1.5 KiB        303          303
    1             1  2,048      2,000  2.0 KiB        101          101  17ms
    2             1    512        512  1.5 KiB        103          103  33ms

    Tested 37 layouts. Each one listed saves the most reads for its time and size.

    """
  with_tool(() => {
    expect run_command("layouts site ORDERS") == CommandResult { stdout: expected }
    expect run_command("layouts site EMPTY").stdout
      .ends_with("None saves reads without being slower.\n")
  })
}

test "a disk that never seeks gains nothing from a larger page" with scenarios {
  with_tool(() => {
    expect not run_command("layouts site ORDERS --seek 0s --transfer 1M").stdout.contains("2,048")
  })
}

test "an impossible disk is refused" with scenarios {
  with_tool(() => {
    option = each("--seek 2s", "--transfer 999", "--transfer 2T", "--transfer fast", "--months=-1")
    expect run_command("layouts site ORDERS {option}").exit_code == 2
  })
}

test "plan says what to rebuild, and confirms it on a copy" with scenarios {
  expected = """
    Rebuild 1 of 2 files tonight.

    file    layout   groups   page  threshold     size  reads/day  in 3 months  time
    ORDERS  present       1    512      2,000  1.5 KiB        303          303
            rebuilt       1  2,048      2,000  2.0 KiB        101          101  17ms

    left alone  because
    EMPTY       no tested layout saves reads without being slower

    time         17ms of 1s
    disk         2.0 KiB of 2.0 KiB
    reads/day    from 303 to 101 (66.7% fewer)
    in 3 months  from 303 to 101 (66.7% fewer)
    search       the best choice among 49 layouts

    rebuilt copy  counts     primary  overflow  separate  reads/day
    ORDERS        predicted        1         0         0        101
                  measured         1         0         0        101

    The copies match the predictions, and every record survived.

    """
  with_tool(() => {
    expect run_command("plan site --window 1s --disk 2K") == CommandResult { stdout: expected }
  })
}

test "a tighter allowance gives a cheaper plan, or none" with scenarios {
  with_tool(() => {
    expect run_command("plan site --window 1s --disk 2047").stdout.contains("from 303 to 103")
    for tight in ["--window 16ms --disk 1G", "--window 1h --disk 1535", "--window 0s --disk 0"] {
      output = run_command("plan site {tight}").stdout
      expect output.starts_with("Rebuild 0 of 2 files tonight.")
      expect output.contains(
        "ORDERS      no better tested layout fits the time and disk, even by itself"
      )
    }
  })
}

test "a file is given more groups where they take no more disk" with scenarios {
  expected = """
    Rebuild 1 of 1 file tonight.

    file    layout   groups    page  threshold       size  reads/day  in 3 months   time
    ORDERS  present       1  16,384      2,000  416.0 KiB      5,259        5,259
            rebuilt       2  16,384      2,000  416.0 KiB      2,749        2,749  596ms

    time         596ms of 1h00m00s
    disk         416.0 KiB of 416.0 KiB
    reads/day    from 5,259 to 2,749 (47.7% fewer)
    in 3 months  from 5,259 to 2,749 (47.7% fewer)
    search       the best choice among 316 layouts

    rebuilt copy  counts     primary  overflow  separate  reads/day
    ORDERS        predicted        2        24         0      2,749
                  measured         2        24         0      2,749

    The copies match the predictions, and every record survived.

    """
  with_tool(() => {
    rows = List.filled_by(400, i => "{i},1020,1\n").join("")
    write_file("site/catalog.csv", "{catalog_header}ORDERS,1,16384,2000,0\n")
    write_file("site/records/ORDERS.csv", records_header + rows)
    expect run_command("plan site --window 1h --disk 416K") == CommandResult { stdout: expected }
  })
}

test "a tight disk gets a crowded layout that fits it" with scenarios {
  expected = """
    Rebuild 1 of 1 file tonight.

    file     layout   groups    page  threshold     size  reads/day  in 3 months  time
    HISTORY  present       3   4,096      3,200  1.2 MiB     67,459       69,180
             rebuilt      13  16,384      3,200  1.3 MiB      4,656        4,760    4s

    time         4s of 1h00m00s
    disk         1.3 MiB of 1.3 MiB
    reads/day    from 67,459 to 4,656 (93.1% fewer)
    in 3 months  from 69,180 to 4,760 (93.1% fewer)
    search       the best choice among 535 layouts

    rebuilt copy  counts     primary  overflow  separate  reads/day
    HISTORY       predicted       13        70         0      4,656
                  measured        13        70         0      4,656

    The copies match the predictions, and every record survived.

    """
  with_tool(() => {
    rows = List.filled_by(500, i => "H{i},{2000 + 53 * i % 1100},{1 + i % 4}\n").join("")
    write_file("site/catalog.csv", "{catalog_header}HISTORY,3,4096,3200,1\n")
    write_file("site/records/HISTORY.csv", records_header + rows)
    expect run_command("plan site --window 1h --disk 1360K") == CommandResult { stdout: expected }
  })
}

test "layouts lists the crowded layouts among the others" with scenarios {
  expected = """
    PARTS: 300 records (about 318 in 3 months), 600 accesses a day

    layout   groups    page  threshold       size  reads/day  in 3 months   time
    present       2   8,192      2,000  496.0 KiB      9,582       10,169
    1            57  16,384      2,000  912.0 KiB        600          600  824ms
    2            51  16,384      2,000  848.0 KiB        603          611  825ms
    3            41  16,384      2,000  768.0 KiB        612          615  845ms
    4            33  16,384      2,000  752.0 KiB        676          688  897ms
    5            30  16,384      2,000  720.0 KiB        690          712  897ms
    6            24  16,384      2,000  688.0 KiB        766          786  922ms
    7            52   8,192      2,000  680.0 KiB        785          801     2s
    8            47   8,192      2,000  672.0 KiB        808          836     2s
    9            21  16,384      2,000  672.0 KiB        830          851  934ms
    10           42   8,192      2,000  648.0 KiB        846          869     2s
    11           19  16,384      2,000  656.0 KiB        872          890  938ms
    12           38   8,192      2,000  640.0 KiB        894          923     2s
    13           17  16,384      2,000  624.0 KiB        913          952  930ms
    14           30   8,192      2,000  600.0 KiB      1,022        1,070     2s
    15           27   8,192      2,000  592.0 KiB      1,113        1,153     2s
    16           12  16,384      2,000  592.0 KiB      1,145        1,176  946ms
    17           24   8,192      2,000  584.0 KiB      1,196        1,232     2s
    18           10  16,384      2,000  576.0 KiB      1,263        1,319  950ms
    19           48   4,096      2,000  572.0 KiB      1,269        1,315     2s
    20           20   8,192      2,000  568.0 KiB      1,322        1,377     2s
    21            9  16,384      2,000  544.0 KiB      1,367        1,423  934ms
    22           10   8,192      2,000  528.0 KiB      2,186        2,311     2s
    23           13   4,096      2,000  524.0 KiB      3,256        3,421     2s
    24            3  16,384      2,000  512.0 KiB      3,393        3,557  959ms
    25           18   2,048      2,000  510.0 KiB      4,796        5,045     3s
    26            8   4,096      2,000  508.0 KiB      5,108        5,460     2s
    27           12   2,048      2,000  500.0 KiB      6,948        7,224     3s
    28            5   4,096      2,000  500.0 KiB      7,642        8,152     2s

    Tested 318 layouts. Each one listed saves the most reads for its time and size.

    """
  with_tool(() => {
    rows = List.filled_by(300, i => "P{i},{1400 + 37 * i % 500},{1 + i % 3}\n").join("")
    write_file("site/catalog.csv", "{catalog_header}PARTS,2,8192,2000,2\n")
    write_file("site/records/PARTS.csv", records_header + rows)
    expect run_command("layouts site PARTS") == CommandResult { stdout: expected }
  })
}

// Five groups would save this file reads and disk, but the tested counts go from 4 to 7.
test "a plan only says that no layout fits of those that it tested" with scenarios {
  with_tool(() => {
    rows = List.filled_by(400, i => "{i},1020,1\n").join("")
    write_file("site/catalog.csv", "{catalog_header}ORDERS,4,16384,2000,0\n")
    write_file("site/records/ORDERS.csv", records_header + rows)
    untested = run_command("simulate site ORDERS --groups 5").stdout
    expect untested.contains("present       4  16,384      2,000  448.0 KiB      1,490")
    expect untested.contains("rebuilt       5  16,384      2,000  432.0 KiB      1,238")

    expect run_command("plan site --window 1h --disk 432K").stdout
      .contains("ORDERS      no better tested layout fits the time and disk, even by itself")
  })
}

test "the busier of two files gets the only place" with scenarios {
  with_tool(() => {
    write_file("site/catalog.csv", "{catalog_header}{tiny_orders_row}\nBUSY,1,512,2000,0\n")
    write_file("site/records/BUSY.csv", "{records_header}a,50,900\nabc,1008,1\n")
    output = run_command("plan site --window 20ms --disk 1G").stdout
    expect output.contains("ORDERS      the time and disk are better spent on other files\n")
    expect output.contains("from 3,006 to 1,204")
  })
}

test "the order of an export doesn't change the plan" with scenarios {
  with_tool(() => {
    lines = model.made_up_csv(30, 1).lines().map(line => "{line}\n")
    write_file("site/catalog.csv", "{catalog_header}ORDERS,2,512,2000,10\n")
    write_file("site/records/ORDERS.csv", lines.join(""))
    first = run_command("plan site --window 1h --disk 100K")
    expect first.stdout.starts_with("Rebuild 1 of 1 file tonight.")

    write_file("site/records/ORDERS.csv", records_header + lines[1..].reversed().join(""))
    expect run_command("plan site --window 1h --disk 100K") == first
  })
}

test "a catalog may be empty" with scenarios {
  with_tool(() => {
    write_file("site/catalog.csv", catalog_header)
    expect run_command("plan site --window 1h --disk 1G")
      == CommandResult { stdout: "Rebuild 0 of 0 files tonight.\n" }
  })
}

test "plan needs both allowances, and every file's records" with scenarios {
  with_tool(() => {
    for options in ["--window 1h", "--disk 1G", "--window=-1s --disk 1G", "--window 1h --disk=-1"] {
      expect run_command("plan site {options}").exit_code == 2
    }

    write_file("site/records/EMPTY.csv", "{records_header}a,long,1\n")
    expect run_command("plan site --window 1h --disk 1G") == refusal(
      "records/EMPTY.csv: line 2: length has to be a whole number from 0 to 1,073,741,824"
    )
  })
}

test "KB and MB are powers of 1,000 in --disk, --transfer and max_size" with scenarios {
  listings = """
    {columns},max_size
    {orders_row},90KB
    {history_row},96KiB

    """
  expected = """
    Rebuild 2 of 2 files tonight.

    file     layout   groups    page  threshold      size  reads/day  in 3 months  time
    ORDERS   present       3   1,024        800  68.0 KiB     20,680       21,978
             rebuilt      13   4,096      8,192  84.0 KiB      5,040        5,118    3s
    HISTORY  present       2   2,048      1,600  64.0 KiB      1,806        2,169
             rebuilt       6  16,384     16,384  96.0 KiB        269          269    2s

    time         5s of 1h00m00s
    disk         180.0 KiB of 976.6 KiB
    reads/day    from 22,486 to 5,309 (76.4% fewer)
    in 3 months  from 24,147 to 5,387 (77.7% fewer)
    search       the best choice among 1,436 layouts

    rebuilt copy  counts     primary  overflow  separate  reads/day
    ORDERS        predicted       13         8         0      5,040
                  measured        13         8         0      5,040
    HISTORY       predicted        6         0         0        269
                  measured         6         0         0        269

    The copies match the predictions, and every record survived.

    """
  with_sample(listings, () => {
    expect run_command("plan site --window 1h --disk 1MB --transfer 100kb")
      == CommandResult { stdout: expected }
  })
}
