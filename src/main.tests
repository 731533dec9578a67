// These tests run the real main on a simulated machine.
import server/scenarios { CommandResult, run_command, write_file }
import ./model
import ./sample { codes_row, customers_row, history_row, orders_row }
import ./scenes/tool {
  catalog_header, columns, commands_on, counted_header, no_plan, records_header, refusal,
  ruled_header, tiny_orders_row, with_sample, with_tool,
}

test "simulate shows the predicted and the measured counts" with scenarios {
  expected = """
    ORDERS: 2 records (about 2 in 3 months), 101 accesses a day

    layout   groups  page  threshold     size  reads/day  in 3 months
    present       1   512      2,000  1.5 KiB        303          303
    rebuilt       1   512        500  1.5 KiB        103          103

    layout   counts     primary  overflow  separate  reads/day
    present  predicted        1         2         0        303
             measured         1         2         0        303
    rebuilt  predicted        1         0         2        103
             measured         1         0         2        103

    The copies match the predictions, and every record survived.

    """
  with_tool(() => {
    expect run_command("simulate site ORDERS --threshold 500") == CommandResult { stdout: expected }
    expect run_command("simulate site EMPTY --groups 7 --page-size 2048").stdout
      .contains("rebuilt       7  2,048        800  14.0 KiB          0            0\n")
  })
}

test "growth slows the forecast, and leaves today's counts alone" with scenarios {
  with_tool(() => {
    write_file("site/catalog.csv", "{catalog_header}ORDERS,1,512,2000,100\n")
    output = run_command("simulate site ORDERS --months 4").stdout
    expect output.starts_with("ORDERS: 2 records (about 32 in 4 months)")
    expect output.contains("present       1   512      2,000  1.5 KiB        303        1,509\n")
    expect run_command("simulate site ORDERS --months 40")
      == refusal("ORDERS: it would grow past 100,000,000 records or 256 GiB, so try fewer --months")
  })
}

test "layouts lists the rebuilds that are worth considering" with scenarios {
  expected = """
    ORDERS: 2 records (about 2 in 3 months), 101 accesses a day

    layout   groups   page  threshold     size  reads/day  in 3 months  time
    present       1    512      2,000  1.5 KiB        303          303
    1             1  2,048      2,000  2.0 KiB        101          101  17ms
    2             1    512        512  1.5 KiB        103          103  33ms

    Tested 37 layouts. Each one listed saves the most reads for its time and size.

    """
  with_tool(() => {
    expect run_command("layouts site ORDERS") == CommandResult { stdout: expected }
    expect run_command("layouts site EMPTY").stdout
      .ends_with("None saves reads without being slower.\n")
  })
}

test "a disk that never seeks gains nothing from a larger page" with scenarios {
  with_tool(() => {
    expect not run_command("layouts site ORDERS --seek 0s --transfer 1M").stdout.contains("2,048")
  })
}

test "an impossible disk is refused" with scenarios {
  with_tool(() => {
    option = each("--seek 2s", "--transfer 999", "--transfer 2T", "--transfer fast", "--months=-1")
    expect run_command("layouts site ORDERS {option}").exit_code == 2
  })
}

test "plan says what to rebuild, and confirms it on a copy" with scenarios {
  expected = """
    Rebuild 1 of 2 files tonight.

    file    layout   groups   page  threshold     size  reads/day  in 3 months  time
    ORDERS  present       1    512      2,000  1.5 KiB        303          303
            rebuilt       1  2,048      2,000  2.0 KiB        101          101  17ms

    left alone  because
    EMPTY       no tested layout saves reads without being slower

    time         17ms of 1s
    disk         2.0 KiB of 2.0 KiB
    reads/day    from 303 to 101 (66.7% fewer)
    in 3 months  from 303 to 101 (66.7% fewer)
    search       the best choice among 49 layouts

    rebuilt copy  counts     primary  overflow  separate  reads/day
    ORDERS        predicted        1         0         0        101
                  measured         1         0         0        101

    The copies match the predictions, and every record survived.

    """
  with_tool(() => {
    expect run_command("plan site --window 1s --disk 2K") == CommandResult { stdout: expected }
  })
}

test "a tighter allowance gives a cheaper plan, or none" with scenarios {
  with_tool(() => {
    expect run_command("plan site --window 1s --disk 2047").stdout.contains("from 303 to 103")
    for tight in ["--window 16ms --disk 1G", "--window 1h --disk 1535", "--window 0s --disk 0"] {
      output = run_command("plan site {tight}").stdout
      expect output.starts_with("Rebuild 0 of 2 files tonight.")
      expect output.contains(
        "ORDERS      no better tested layout fits the time and disk, even by itself"
      )
    }
  })
}

test "a file is given more groups where they take no more disk" with scenarios {
  expected = """
    Rebuild 1 of 1 file tonight.

    file    layout   groups    page  threshold       size  reads/day  in 3 months   time
    ORDERS  present       1  16,384      2,000  416.0 KiB      5,259        5,259
            rebuilt       2  16,384      2,000  416.0 KiB      2,749        2,749  596ms

    time         596ms of 1h00m00s
    disk         416.0 KiB of 416.0 KiB
    reads/day    from 5,259 to 2,749 (47.7% fewer)
    in 3 months  from 5,259 to 2,749 (47.7% fewer)
    search       the best choice among 316 layouts

    rebuilt copy  counts     primary  overflow  separate  reads/day
    ORDERS        predicted        2        24         0      2,749
                  measured         2        24         0      2,749

    The copies match the predictions, and every record survived.

    """
  with_tool(() => {
    rows = List.filled_by(400, i => "{i},1020,1\n").join("")
    write_file("site/catalog.csv", "{catalog_header}ORDERS,1,16384,2000,0\n")
    write_file("site/records/ORDERS.csv", records_header + rows)
    expect run_command("plan site --window 1h --disk 416K") == CommandResult { stdout: expected }
  })
}

test "a tight disk gets a crowded layout that fits it" with scenarios {
  expected = """
    Rebuild 1 of 1 file tonight.

    file     layout   groups    page  threshold     size  reads/day  in 3 months  time
    HISTORY  present       3   4,096      3,200  1.2 MiB     67,459       69,180
             rebuilt      13  16,384      3,200  1.3 MiB      4,656        4,760    4s

    time         4s of 1h00m00s
    disk         1.3 MiB of 1.3 MiB
    reads/day    from 67,459 to 4,656 (93.1% fewer)
    in 3 months  from 69,180 to 4,760 (93.1% fewer)
    search       the best choice among 535 layouts

    rebuilt copy  counts     primary  overflow  separate  reads/day
    HISTORY       predicted       13        70         0      4,656
                  measured        13        70         0      4,656

    The copies match the predictions, and every record survived.

    """
  with_tool(() => {
    rows = List.filled_by(500, i => "H{i},{2000 + 53 * i % 1100},{1 + i % 4}\n").join("")
    write_file("site/catalog.csv", "{catalog_header}HISTORY,3,4096,3200,1\n")
    write_file("site/records/HISTORY.csv", records_header + rows)
    expect run_command("plan site --window 1h --disk 1360K") == CommandResult { stdout: expected }
  })
}

test "layouts lists the crowded layouts among the others" with scenarios {
  expected = """
    PARTS: 300 records (about 318 in 3 months), 600 accesses a day

    layout   groups    page  threshold       size  reads/day  in 3 months   time
    present       2   8,192      2,000  496.0 KiB      9,582       10,169
    1            57  16,384      2,000  912.0 KiB        600          600  824ms
    2            51  16,384      2,000  848.0 KiB        603          611  825ms
    3            41  16,384      2,000  768.0 KiB        612          615  845ms
    4            33  16,384      2,000  752.0 KiB        676          688  897ms
    5            30  16,384      2,000  720.0 KiB        690          712  897ms
    6            24  16,384      2,000  688.0 KiB        766          786  922ms
    7            52   8,192      2,000  680.0 KiB        785          801     2s
    8            47   8,192      2,000  672.0 KiB        808          836     2s
    9            21  16,384      2,000  672.0 KiB        830          851  934ms
    10           42   8,192      2,000  648.0 KiB        846          869     2s
    11           19  16,384      2,000  656.0 KiB        872          890  938ms
    12           38   8,192      2,000  640.0 KiB        894          923     2s
    13           17  16,384      2,000  624.0 KiB        913          952  930ms
    14           30   8,192      2,000  600.0 KiB      1,022        1,070     2s
    15           27   8,192      2,000  592.0 KiB      1,113        1,153     2s
    16           12  16,384      2,000  592.0 KiB      1,145        1,176  946ms
    17           24   8,192      2,000  584.0 KiB      1,196        1,232     2s
    18           10  16,384      2,000  576.0 KiB      1,263        1,319  950ms
    19           48   4,096      2,000  572.0 KiB      1,269        1,315     2s
    20           20   8,192      2,000  568.0 KiB      1,322        1,377     2s
    21            9  16,384      2,000  544.0 KiB      1,367        1,423  934ms
    22           10   8,192      2,000  528.0 KiB      2,186        2,311     2s
    23           13   4,096      2,000  524.0 KiB      3,256        3,421     2s
    24            3  16,384      2,000  512.0 KiB      3,393        3,557  959ms
    25           18   2,048      2,000  510.0 KiB      4,796        5,045     3s
    26            8   4,096      2,000  508.0 KiB      5,108        5,460     2s
    27           12   2,048      2,000  500.0 KiB      6,948        7,224     3s
    28            5   4,096      2,000  500.0 KiB      7,642        8,152     2s

    Tested 318 layouts. Each one listed saves the most reads for its time and size.

    """
  with_tool(() => {
    rows = List.filled_by(300, i => "P{i},{1400 + 37 * i % 500},{1 + i % 3}\n").join("")
    write_file("site/catalog.csv", "{catalog_header}PARTS,2,8192,2000,2\n")
    write_file("site/records/PARTS.csv", records_header + rows)
    expect run_command("layouts site PARTS") == CommandResult { stdout: expected }
  })
}

// Five groups would save this file reads and disk, but the tested counts go from 4 to 7.
test "a plan only says that no layout fits of those that it tested" with scenarios {
  with_tool(() => {
    rows = List.filled_by(400, i => "{i},1020,1\n").join("")
    write_file("site/catalog.csv", "{catalog_header}ORDERS,4,16384,2000,0\n")
    write_file("site/records/ORDERS.csv", records_header + rows)
    untested = run_command("simulate site ORDERS --groups 5").stdout
    expect untested.contains("present       4  16,384      2,000  448.0 KiB      1,490")
    expect untested.contains("rebuilt       5  16,384      2,000  432.0 KiB      1,238")

    expect run_command("plan site --window 1h --disk 432K").stdout
      .contains("ORDERS      no better tested layout fits the time and disk, even by itself")
  })
}

test "the busier of two files gets the only place" with scenarios {
  with_tool(() => {
    write_file("site/catalog.csv", "{catalog_header}{tiny_orders_row}\nBUSY,1,512,2000,0\n")
    write_file("site/records/BUSY.csv", "{records_header}a,50,900\nabc,1008,1\n")
    output = run_command("plan site --window 20ms --disk 1G").stdout
    expect output.contains("ORDERS      the time and disk are better spent on other files\n")
    expect output.contains("from 3,006 to 1,204")
  })
}

test "the order of an export doesn't change the plan" with scenarios {
  with_tool(() => {
    lines = model.made_up_csv(30, 1).lines().map(line => "{line}\n")
    write_file("site/catalog.csv", "{catalog_header}ORDERS,2,512,2000,10\n")
    write_file("site/records/ORDERS.csv", lines.join(""))
    first = run_command("plan site --window 1h --disk 100K")
    expect first.stdout.starts_with("Rebuild 1 of 1 file tonight.")

    write_file("site/records/ORDERS.csv", records_header + lines[1..].reversed().join(""))
    expect run_command("plan site --window 1h --disk 100K") == first
  })
}

test "a catalog may be empty" with scenarios {
  with_tool(() => {
    write_file("site/catalog.csv", catalog_header)
    expect run_command("plan site --window 1h --disk 1G")
      == CommandResult { stdout: "Rebuild 0 of 0 files tonight.\n" }
  })
}

test "plan needs both allowances, and every file's records" with scenarios {
  with_tool(() => {
    for options in ["--window 1h", "--disk 1G", "--window=-1s --disk 1G", "--window 1h --disk=-1"] {
      expect run_command("plan site {options}").exit_code == 2
    }

    write_file("site/records/EMPTY.csv", "{records_header}a,long,1\n")
    expect run_command("plan site --window 1h --disk 1G") == refusal(
      "records/EMPTY.csv: line 2: length has to be a whole number from 0 to 1,073,741,824"
    )
  })
}

test "only the allowed page sizes are tested, and the present layout" with scenarios {
  expected = """
    ORDERS: 2 records (about 2 in 3 months), 101 accesses a day

    layout   groups   page  threshold     size  reads/day  in 3 months  time
    present       1    512      2,000  1.5 KiB        303          303
    1             1  4,096      2,000  4.0 KiB        101          101  18ms

    Tested 4 layouts. Each one listed saves the most reads for its time and size.

    """
  with_tool(() => {
    listings = "{tiny_orders_row},4096\nEMPTY,3,1024,800,5,512\n"
    write_file("site/catalog.csv", "{columns},page_sizes\n{listings}")
    expect run_command("layouts site ORDERS") == CommandResult { stdout: expected }
    expect run_command("layouts site EMPTY").stdout
      .ends_with("Tested 3 layouts. None within its limits saves reads without being slower.\n")

    output = run_command("plan site --window 1h --disk 4095").stdout
    expect output.contains("ORDERS      no better tested layout within its limits fits the time")
    expect output.contains("EMPTY       no tested layout within its limits saves reads without")
  })
}

test "a plan keeps each file within its limits, to the microsecond" with scenarios {
  listings = """
    {columns},max_time,max_size,page_sizes
    {orders_row},556134us,,
    {customers_row},1s,1G,
    {history_row},,,512
    {codes_row},,,

    """
  expected = """
    Rebuild 1 of 4 files tonight.

    file    layout   groups    page  threshold      size  reads/day  in 3 months   time
    ORDERS  present       3   1,024        800  68.0 KiB     20,680       21,978
            rebuilt       5  16,384     16,384  80.0 KiB      3,919        3,974  557ms

    left alone  because
    CUSTOMERS   no tested layout within its limits saves reads without being slower
    HISTORY     no better tested layout within its limits fits the time and disk, even by itself
    CODES       no tested layout saves reads without being slower

    time         557ms of 1s
    disk         80.0 KiB of 1.0 MiB
    reads/day    from 25,394 to 8,633 (66.0% fewer)
    in 3 months  from 27,055 to 9,051 (66.5% fewer)
    search       the best choice among 1,673 layouts

    rebuilt copy  counts     primary  overflow  separate  reads/day
    ORDERS        predicted        5         0         0      3,919
                  measured         5         0         0      3,919

    The copies match the predictions, and every record survived.

    """
  with_sample(listings, () => {
    expect run_command("plan site --window 1s --disk 1M") == CommandResult { stdout: expected }
  })
}

test "a file's limits are written as the allowances are, and bind just as they do" with scenarios {
  (column, option, other) =
    each(("max_time", "window", "--disk 1G"), ("max_size", "disk", "--window 1h"))
  cells = [
    "0", "0s", "17ms", "16855us", "16854us", "16854.5us", "0.02s", "1h30m", "2d", "90", "1m", "1M",
    "2K", "2047", "1.5KiB", "2kb", "+2K", "-1", "-1s", "1e9", "soon", "PT1S",
    "99999999999999999999h",
  ]

  with_tool(() => {
    for cell in cells {
      write_file("site/catalog.csv", "{catalog_header}{tiny_orders_row}\n")
      allowed = run_command("plan site --{option}={cell} {other}")
      write_file("site/catalog.csv", "{column},{catalog_header}{cell},{tiny_orders_row}\n")
      limited = run_command("plan site --window 1h --disk 1G")
      expect (cell, limited.exit_code) == (cell, allowed.exit_code)
      expect limited.stdout.lines().filter(line => line.contains("rebuilt"))
        == allowed.stdout.lines().filter(line => line.contains("rebuilt"))
    }
  })
}

test "a file that's never to be rebuilt is left alone, and counted in the totals" with scenarios {
  listings = """
    {columns},rebuild,page_sizes
    {orders_row},,4096 2048
    {customers_row},never,
    {history_row},,
    {codes_row},,

    """
  expected = """
    Rebuild 2 of 4 files tonight.

    file     layout   groups    page  threshold       size  reads/day  in 3 months   time
    ORDERS   present       3   1,024        800   68.0 KiB     20,680       21,978
             rebuilt      77   4,096      8,192  328.0 KiB      4,194        4,194  657ms
    HISTORY  present       2   2,048      1,600   64.0 KiB      1,806        2,169
             rebuilt       6  16,384     16,384   96.0 KiB        269          269  280ms

    left alone  because
    CUSTOMERS   the catalog says never
    CODES       no tested layout saves reads without being slower

    time         936ms of 1h00m00s
    disk         424.0 KiB of 1.0 MiB
    reads/day    from 25,394 to 7,371 (71.0% fewer)
    in 3 months  from 27,055 to 7,371 (72.8% fewer)
    search       the best choice among 961 layouts

    rebuilt copy  counts     primary  overflow  separate  reads/day
    ORDERS        predicted       77         5         0      4,194
                  measured        77         5         0      4,194
    HISTORY       predicted        6         0         0        269
                  measured         6         0         0        269

    The copies match the predictions, and every record survived.

    """
  with_sample(listings, () => {
    expect run_command("plan site --window 1h --disk 1M") == CommandResult { stdout: expected }
  })
}

test "layouts obeys a file's limits, and doesn't heed never" with scenarios {
  listings = """
    {columns},max_size,page_sizes,rebuild
    {orders_row},224K,4096 2048 4096,never

    """
  expected = """
    ORDERS: 90 records (about 101 in 3 months), 3,919 accesses a day

    layout   groups   page  threshold       size  reads/day  in 3 months   time
    present       3  1,024        800   68.0 KiB     20,680       21,978
    1            50  4,096      8,192  224.0 KiB      4,206        4,206  640ms
    2            44  4,096      8,192  196.0 KiB      4,231        4,231  625ms
    3            36  4,096      8,192  168.0 KiB      4,286        4,286  626ms
    4            22  4,096      4,096  132.0 KiB      4,428        4,428  657ms
    5            29  4,096      8,192  140.0 KiB      4,437        4,437  619ms
    6            12  4,096      4,096  100.0 KiB      4,578        4,578  666ms
    7            20  4,096      4,096  128.0 KiB      4,612        4,612  664ms
    8            17  4,096      8,192   92.0 KiB      4,613        4,613  608ms
    9            15  4,096      8,192   88.0 KiB      4,665        4,665  615ms
    10           13  4,096      8,192   84.0 KiB      5,040        5,118  622ms
    11           12  4,096      8,192   80.0 KiB      5,069        5,239  621ms
    12           11  4,096      8,192   76.0 KiB      5,050        5,280  620ms
    13            8  4,096      8,192   72.0 KiB      6,176        6,395  635ms
    14            9  4,096      8,192   72.0 KiB      6,265        6,407  627ms
    15           11  2,048      8,192   70.0 KiB      7,302        7,804  746ms
    16           12  2,048      8,192   70.0 KiB      7,599        7,867  738ms
    17           10  2,048      8,192   68.0 KiB      8,315        8,557  746ms
    18            4  4,096      8,192   68.0 KiB      9,571        9,838  658ms
    19            5  2,048      8,192   66.0 KiB     14,025       14,524  777ms
    20            2  4,096      8,192   64.0 KiB     17,343       17,921  665ms

    Tested 279 layouts. Each one listed saves the most reads for its time and size.

    """
  with_sample(listings, () => {
    expect run_command("layouts site ORDERS") == CommandResult { stdout: expected }
  })
}

test "simulate ignores a file's rules" with scenarios {
  with_tool(() => {
    free = run_command("simulate site ORDERS --page-size 2048")
    write_file("site/catalog.csv", "{ruled_header}{tiny_orders_row},512,1,1us,never\n")
    expect free.exit_code == 0 and run_command("simulate site ORDERS --page-size 2048") == free
  })
}

test "the export of a file that's never to be rebuilt is still checked" with scenarios {
  with_tool(() => {
    write_file("site/catalog.csv", "rebuild,{counted_header}never,{tiny_orders_row},3\n")
    expect run_command("plan site --window 1h --disk 1M")
      == refusal("records/ORDERS.csv: the record count is 2, but the catalog says 3")
  })
}

test "a file that must be rebuilt gets a modest layout, so that another fits" with scenarios {
  listings = """
    {columns},rebuild
    {orders_row},
    {customers_row},
    {history_row},must

    """
  expected = """
    Rebuild 2 of 3 files tonight.

    file     layout   groups    page  threshold      size  reads/day  in 3 months   time
    ORDERS   present       3   1,024        800  68.0 KiB     20,680       21,978
             rebuilt       5  16,384     16,384  80.0 KiB      3,919        3,974  557ms
    HISTORY  present       2   2,048      1,600  64.0 KiB      1,806        2,169
             rebuilt       3   8,192      8,192  64.0 KiB        495          551  312ms

    left alone  because
    CUSTOMERS   the time and disk are better spent on other files

    time         868ms of 1h00m00s
    disk         144.0 KiB of 150.0 KiB
    reads/day    from 25,295 to 7,223 (71.4% fewer)
    in 3 months  from 26,956 to 7,334 (72.8% fewer)
    search       the best choice among 2,180 layouts

    rebuilt copy  counts     primary  overflow  separate  reads/day
    ORDERS        predicted        5         0         0      3,919
                  measured         5         0         0      3,919
    HISTORY       predicted        3         5         0        495
                  measured         3         5         0        495

    The copies match the predictions, and every record survived.

    """
  with_sample(listings, () => {
    expect run_command("plan site --window 1h --disk 150K") == CommandResult { stdout: expected }
  })
}

test "files that must be rebuilt may take all of the time and the disk" with scenarios {
  listings = """
    {columns},rebuild
    {orders_row},must
    {customers_row},must
    {history_row},must

    """
  expected = """
    Rebuild 3 of 3 files tonight.

    file       layout   groups    page  threshold      size  reads/day  in 3 months   time
    ORDERS     present       3   1,024        800  68.0 KiB     20,680       21,978
               rebuilt       2  16,384     16,384  64.0 KiB      5,927        5,949  569ms
    CUSTOMERS  present       5     512        400  66.5 KiB      2,809        2,809
               rebuilt       5   8,192      8,192  64.0 KiB      1,086        1,086     2s
    HISTORY    present       2   2,048      1,600  64.0 KiB      1,806        2,169
               rebuilt       1  16,384     16,384  64.0 KiB        652          712  296ms

    time         2s of 2s
    disk         192.0 KiB of 192.0 KiB
    reads/day    from 25,295 to 7,665 (69.7% fewer)
    in 3 months  from 26,956 to 7,747 (71.3% fewer)
    search       the best choice among 2,180 layouts

    rebuilt copy  counts     primary  overflow  separate  reads/day
    ORDERS        predicted        2         2         0      5,927
                  measured         2         2         0      5,927
    CUSTOMERS     predicted        5         3         0      1,086
                  measured         5         3         0      1,086
    HISTORY       predicted        1         3         0        652
                  measured         1         3         0        652

    The copies match the predictions, and every record survived.

    """
  with_sample(listings, () => {
    expect run_command("plan site --window 1943338us --disk 192K")
      == CommandResult { stdout: expected }
  })
}

test "with a microsecond less they don't fit, and there's no plan" with scenarios {
  listings = """
    {columns},rebuild
    {orders_row},must
    {customers_row},must
    {history_row},must

    """
  with_sample(listings, () => {
    expect run_command("plan site --window 1943337us --disk 192K")
      == no_plan("the files that must be rebuilt don't fit the time and disk together")
  })
}

test "the first file that must be rebuilt and can't be is named" with scenarios {
  listings = """
    {columns},rebuild,max_time
    {orders_row},must,
    {codes_row},must,
    {customers_row},must,1s

    """
  with_sample(listings, () => {
    expect run_command("plan site --window 1h --disk 1M")
      == no_plan("CODES must be rebuilt, but no tested layout saves reads without being slower")
  })
}

test "a file that must be rebuilt is held to its limits, and to the allowances" with scenarios {
  (limits, reason) = each(
    (",,", "no better tested layout fits the time and disk, even by itself"),
    ("2048,,", "no better tested layout within its limits fits the time and disk, even by itself"),
    (",1535,", "no tested layout within its limits saves reads without being slower"),
    (",,16ms", "no tested layout within its limits saves reads without being slower"),
  )

  with_tool(() => {
    write_file("site/catalog.csv", "{ruled_header}{tiny_orders_row},{limits},must\n")
    expect run_command("plan site --window 1h --disk 1K")
      == no_plan("ORDERS must be rebuilt, but {reason}")
    expect run_command("layouts site ORDERS").exit_code == 0
  })
}

test "layouts adds the changeover to each time, and then rounds" with scenarios {
  listings = """
    {columns},page_sizes
    {orders_row},4096

    """
  expected = """
    ORDERS: 90 records (about 101 in 3 months), 3,919 accesses a day

    layout   groups   page  threshold       size  reads/day  in 3 months   time
    present       3  1,024        800   68.0 KiB     20,680       21,978
    1            77  4,096      8,192  328.0 KiB      4,194        4,194     2s
    2            62  4,096      8,192  272.0 KiB      4,195        4,195     2s
    3            50  4,096      8,192  224.0 KiB      4,206        4,206  995ms
    4            44  4,096      8,192  196.0 KiB      4,231        4,231  980ms
    5            36  4,096      8,192  168.0 KiB      4,286        4,286  981ms
    6            22  4,096      4,096  132.0 KiB      4,428        4,428     2s
    7            29  4,096      8,192  140.0 KiB      4,437        4,437  974ms
    8            12  4,096      4,096  100.0 KiB      4,578        4,578     2s
    9            20  4,096      4,096  128.0 KiB      4,612        4,612     2s
    10           17  4,096      8,192   92.0 KiB      4,613        4,613  963ms
    11           15  4,096      8,192   88.0 KiB      4,665        4,665  970ms
    12           13  4,096      8,192   84.0 KiB      5,040        5,118  977ms
    13           12  4,096      8,192   80.0 KiB      5,069        5,239  976ms
    14           11  4,096      8,192   76.0 KiB      5,050        5,280  975ms
    15            8  4,096      8,192   72.0 KiB      6,176        6,395  990ms
    16            9  4,096      8,192   72.0 KiB      6,265        6,407  982ms
    17            4  4,096      8,192   68.0 KiB      9,571        9,838     2s
    18            2  4,096      8,192   64.0 KiB     17,343       17,921     2s

    Tested 124 layouts. Each one listed saves the most reads for its time and size.

    """
  with_sample(listings, () => {
    expect run_command("layouts site ORDERS --changeover 355ms")
      == CommandResult { stdout: expected }
  })
}

test "a changeover of 0s leaves a plan as it is" with scenarios {
  listings = """
    {columns}
    {history_row}
    {codes_row}

    """
  expected = """
    Rebuild 1 of 2 files tonight.

    file     layout   groups    page  threshold      size  reads/day  in 3 months   time
    HISTORY  present       2   2,048      1,600  64.0 KiB      1,806        2,169
             rebuilt       6  16,384     16,384  96.0 KiB        269          269  280ms

    left alone  because
    CODES       no tested layout saves reads without being slower

    time         280ms of 1h00m00s
    disk         96.0 KiB of 1.0 MiB
    reads/day    from 1,905 to 368 (80.7% fewer)
    in 3 months  from 2,268 to 368 (83.8% fewer)
    search       the best choice among 681 layouts

    rebuilt copy  counts     primary  overflow  separate  reads/day
    HISTORY       predicted        6         0         0        269
                  measured         6         0         0        269

    The copies match the predictions, and every record survived.

    """
  with_sample(listings, () => {
    expect run_command("plan site --window 1h --disk 1M --changeover 0s")
      == CommandResult { stdout: expected }
  })
}

test "a plan that rebuilds nothing has no changeovers" with scenarios {
  listings = """
    {columns}
    {codes_row}

    """
  expected = """
    Rebuild 0 of 1 file tonight.

    left alone  because
    CODES       no tested layout saves reads without being slower

    """
  with_sample(listings, () => {
    expect run_command("plan site --window 1h --disk 1M --changeover 45s")
      == CommandResult { stdout: expected }
  })
}

test "simulate ignores the changeover" with scenarios {
  listings = """
    {columns}
    {codes_row}

    """
  expected = """
    CODES: 3 records (about 3 in 3 months), 99 accesses a day

    layout   groups  page  threshold     size  reads/day  in 3 months
    present       1   512        400    512 B         99           99
    rebuilt       2   512        400  1.0 KiB         99           99

    layout   counts     primary  overflow  separate  reads/day
    present  predicted        1         0         0         99
             measured         1         0         0         99
    rebuilt  predicted        2         0         0         99
             measured         2         0         0         99

    The copies match the predictions, and every record survived.

    """
  with_sample(listings, () => {
    expect run_command("simulate site CODES --groups 2 --changeover 45s")
      == CommandResult { stdout: expected }
  })
}

test "every command refuses a changeover that isn't from 0s to 1h" with scenarios {
  command = each(commands_on("CODES"))
  with_sample("{catalog_header}{codes_row}\n", () => {
    for time in ["1h1s", "3600000001us", "-1us", "45", "soon", "", "99999999999999999999h"] {
      refused = run_command("{command} --changeover={time}")
      expect refused.exit_code == 2 and refused.stdout == ""
      expect refused.stderr.lines()[0].contains("--changeover")
    }

    expect run_command("{command} --changeover 1h1s").exit_code == 2
    expect run_command("{command} --changeover 1h").exit_code == 0
  })
}

test "a plan's total has a changeover for each rebuild, and gives their sum" with scenarios {
  listings = """
    {columns}
    {orders_row}
    {customers_row}
    {history_row}
    {codes_row}

    """
  expected = """
    Rebuild 3 of 4 files tonight.

    file       layout   groups    page  threshold      size  reads/day  in 3 months  time
    ORDERS     present       3   1,024        800  68.0 KiB     20,680       21,978
               rebuilt       6  16,384     16,384  96.0 KiB      3,919        3,919   46s
    CUSTOMERS  present       5     512        400  66.5 KiB      2,809        2,809
               rebuilt       5  16,384     16,384  80.0 KiB        875          875   47s
    HISTORY    present       2   2,048      1,600  64.0 KiB      1,806        2,169
               rebuilt       6  16,384     16,384  96.0 KiB        269          269   46s

    left alone  because
    CODES       no tested layout saves reads without being slower

    time         2m17s of 1h00m00s (2m15s in changeovers)
    disk         272.0 KiB of 1.0 MiB
    reads/day    from 25,394 to 5,162 (79.7% fewer)
    in 3 months  from 27,055 to 5,162 (80.9% fewer)
    search       the best choice among 2,187 layouts

    rebuilt copy  counts     primary  overflow  separate  reads/day
    ORDERS        predicted        6         0         0      3,919
                  measured         6         0         0      3,919
    CUSTOMERS     predicted        5         0         0        875
                  measured         5         0         0        875
    HISTORY       predicted        6         0         0        269
                  measured         6         0         0        269

    The copies match the predictions, and every record survived.

    """
  with_sample(listings, () => {
    expect run_command("plan site --window 1h --disk 1M --changeover 45s")
      == CommandResult { stdout: expected }
  })
}

test "a file that's left alone has no changeover" with scenarios {
  listings = """
    {columns},rebuild
    {orders_row},
    {customers_row},never
    {history_row},

    """
  expected = """
    Rebuild 1 of 3 files tonight.

    file    layout   groups    page  threshold      size  reads/day  in 3 months   time
    ORDERS  present       3   1,024        800  68.0 KiB     20,680       21,978
            rebuilt       6  16,384     16,384  96.0 KiB      3,919        3,919  1m31s

    left alone  because
    CUSTOMERS   the catalog says never
    HISTORY     the time and disk are better spent on other files

    time         1m31s of 1h00m00s (1m30s in changeovers)
    disk         96.0 KiB of 100.0 KiB
    reads/day    from 25,295 to 8,534 (66.3% fewer)
    in 3 months  from 26,956 to 8,897 (67.0% fewer)
    search       the best choice among 1,437 layouts

    rebuilt copy  counts     primary  overflow  separate  reads/day
    ORDERS        predicted        6         0         0      3,919
                  measured         6         0         0      3,919

    The copies match the predictions, and every record survived.

    """
  with_sample(listings, () => {
    expect run_command("plan site --window 1h --disk 100K --changeover 1m30s")
      == CommandResult { stdout: expected }
  })
}

test "the longest changeover may be given, and before the command" with scenarios {
  listings = """
    {columns}
    {history_row}
    {codes_row}

    """
  expected = """
    Rebuild 1 of 2 files tonight.

    file     layout   groups    page  threshold      size  reads/day  in 3 months      time
    HISTORY  present       2   2,048      1,600  64.0 KiB      1,806        2,169
             rebuilt       6  16,384     16,384  96.0 KiB        269          269  1h00m01s

    left alone  because
    CODES       no tested layout saves reads without being slower

    time         1h00m01s of 8h00m00s (1h00m00s in changeovers)
    disk         96.0 KiB of 1.0 MiB
    reads/day    from 1,905 to 368 (80.7% fewer)
    in 3 months  from 2,268 to 368 (83.8% fewer)
    search       the best choice among 681 layouts

    rebuilt copy  counts     primary  overflow  separate  reads/day
    HISTORY       predicted        6         0         0        269
                  measured         6         0         0        269

    The copies match the predictions, and every record survived.

    """
  with_sample(listings, () => {
    expect run_command("--changeover 1h plan site --window 8h --disk 1M")
      == CommandResult { stdout: expected }
  })
}

// Returns a catalog of three files that are all worth a rebuild, and that have the same rule.
fn three_files(rebuild: Str) -> Text {
  rows = [orders_row, customers_row, history_row]
  "rebuild,{catalog_header}" + rows.list().map(row => "{rebuild},{row}\n").join("")
}

test "the changeovers are added up before they're rounded" with scenarios {
  (changeover, line) = each(
    ("1us", "time         2s of 1h00m00s (1ms in changeovers)"),
    ("1100ms", "time         6s of 1h00m00s (4s in changeovers)"),
  )

  with_sample(three_files(""), () => {
    output = run_command("plan site --window 1h --disk 1M --changeover {changeover}").stdout
    expect output.starts_with("Rebuild 3 of 3") and output.lines().has(line)
  })
}

// Without a changeover, ORDERS takes 16,856us in its quickest rebuild.
test "the changeover counts against the window and max_time, to the microsecond" with scenarios {
  with_tool(() => {
    fits = "--changeover 45s --disk 1G --window 45016856us"
    expect run_command("plan site {fits}").stdout
      .contains("time         46s of 46s (45s in changeovers)\n")
    expect run_command("plan site --changeover 45s --disk 1G --window 45016855us").stdout
      .contains("ORDERS      no better tested layout fits the time and disk, even by itself\n")

    write_file("site/catalog.csv", "max_time,{catalog_header}45016856us,{tiny_orders_row}\n")
    expect run_command("plan site {fits}").stdout.starts_with("Rebuild 1 of 1")
    listed = run_command("layouts site ORDERS --changeover 45s").stdout
    expect listed.contains("2.0 KiB        101          101   46s\n\nTested")

    write_file("site/catalog.csv", "max_time,{catalog_header}45016855us,{tiny_orders_row}\n")
    expect run_command("plan site {fits}").stdout
      .contains("ORDERS      no tested layout within its limits saves reads without being slower\n")
    expect run_command("layouts site ORDERS --changeover 45s").stdout
      .ends_with("None within its limits saves reads without being slower.\n")
  })
}

test "a window with room for two changeovers goes to the two files that save most" with scenarios {
  with_sample(three_files(""), () => {
    output = run_command("plan site --window 2m --disk 1M --changeover 45s").stdout
    expect output.contains("HISTORY     the time and disk are better spent on other files\n")
    expect output.contains("time         1m32s of 2m00s (1m30s in changeovers)\n")
  })
}

test "files that must be rebuilt need room for their changeovers" with scenarios {
  with_sample(three_files("must"), () => {
    command = "plan site --disk 192K --changeover 45s --window"
    expect run_command("{command} 136943338us").stdout
      .contains("time         2m17s of 2m17s (2m15s in changeovers)\n")
    expect run_command("{command} 136943337us")
      == no_plan("the files that must be rebuilt don't fit the time and disk together")
    expect run_command("{command} 45s") == no_plan(
      "ORDERS must be rebuilt, but no better tested layout fits the time and disk, even by itself"
    )
  })
}

test "a rebuild has to save 5% of its file's reads, unless it's a must" with scenarios {
  listings = """
    {columns},rebuild,page_sizes
    EXACT,1,512,400,0,,
    UNDER,1,512,400,0,,
    LIMITED,1,512,400,0,,1024
    FORCED,1,512,400,0,must,

    """
  expected = """
    Rebuild 2 of 4 files tonight.

    file    layout   groups   page  threshold     size  reads/day  in 3 months  time
    EXACT   present       1    512        400  1.0 KiB         20           20
            rebuilt       1  1,024        400  1.0 KiB         19           19   9ms
    FORCED  present       1    512        400  1.0 KiB         21           21
            rebuilt       1  1,024        400  1.0 KiB         20           20   9ms

    left alone  because
    UNDER       no better tested layout that fits saves 5% of its reads
    LIMITED     no better tested layout within its limits that fits saves 5% of its reads

    time         17ms of 1h00m00s
    disk         2.0 KiB of 1.0 MiB
    reads/day    from 83 to 81 (2.4% fewer)
    in 3 months  from 83 to 81 (2.4% fewer)
    search       the best choice among 82 layouts

    rebuilt copy  counts     primary  overflow  separate  reads/day
    EXACT         predicted        1         0         0         19
                  measured         1         0         0         19
    FORCED        predicted        1         0         0         20
                  measured         1         0         0         20

    The copies match the predictions, and every record survived.

    """
  with_tool(() => {
    write_file("site/catalog.csv", listings)
    write_file("site/records/EXACT.csv", "{records_header}A,300,18\nC,300,1\n")
    for name in ["UNDER", "LIMITED", "FORCED"] {
      write_file("site/records/{name}.csv", "{records_header}A,300,19\nC,300,1\n")
    }

    expect run_command("plan site --window 1h --disk 1M") == CommandResult { stdout: expected }
    expect run_command("plan site --window 1h --disk 1023") == no_plan(
      "FORCED must be rebuilt, but no better tested layout fits the time and disk, even by itself"
    )
  })
}

test "layouts still lists a rebuild that saves under 5%" with scenarios {
  expected = """
    UNDER: 2 records (about 2 in 3 months), 20 accesses a day

    layout   groups   page  threshold     size  reads/day  in 3 months  time
    present       1    512        400  1.0 KiB         21           21
    1             1  1,024        400  1.0 KiB         20           20   9ms

    Tested 25 layouts. Each one listed saves the most reads for its time and size.

    """
  with_tool(() => {
    write_file("site/catalog.csv", "{catalog_header}UNDER,1,512,400,0\n")
    write_file("site/records/UNDER.csv", "{records_header}A,300,19\nC,300,1\n")
    expect run_command("layouts site UNDER") == CommandResult { stdout: expected }
    expect run_command("plan site --window 1h --disk 1023").stdout
      .ends_with("no better tested layout fits the time and disk, even by itself\n")
  })
}

test "a file is left alone if the only layouts that fit save too little" with scenarios {
  expected = """
    Rebuild 0 of 1 file tonight.

    left alone  because
    STOCK       no better tested layout that fits saves 5% of its reads

    """
  rows = """
    S0,378,5 S1,243,90 S2,74,20 S3,187,1 S4,140,1 S5,250,20 S6,186,20 S7,338,1 S8,353,2 S9,66,2
    S10,268,5 S11,153,20 S12,141,1 S13,131,90 S14,376,20 S15,124,2 S16,60,1 S17,167,2 S18,144,2
    S19,208,5 S20,161,90 S21,380,2 S22,153,2 S23,256,5
    """
  with_tool(() => {
    write_file("site/catalog.csv", "{catalog_header}STOCK,5,1024,800,2\n")
    write_file("site/records/STOCK.csv", "{records_header}{rows.replace(" ", "\n")}\n")
    expect run_command("plan site --window 1h --disk 12287") == CommandResult { stdout: expected }
    expect run_command("plan site --window 1h --disk 12288").stdout.starts_with("Rebuild 1 of 1")
  })
}

test "KB and MB are powers of 1,000 in --disk, --transfer and max_size" with scenarios {
  listings = """
    {columns},max_size
    {orders_row},90KB
    {history_row},96KiB

    """
  expected = """
    Rebuild 2 of 2 files tonight.

    file     layout   groups    page  threshold      size  reads/day  in 3 months  time
    ORDERS   present       3   1,024        800  68.0 KiB     20,680       21,978
             rebuilt      13   4,096      8,192  84.0 KiB      5,040        5,118    3s
    HISTORY  present       2   2,048      1,600  64.0 KiB      1,806        2,169
             rebuilt       6  16,384     16,384  96.0 KiB        269          269    2s

    time         5s of 1h00m00s
    disk         180.0 KiB of 976.6 KiB
    reads/day    from 22,486 to 5,309 (76.4% fewer)
    in 3 months  from 24,147 to 5,387 (77.7% fewer)
    search       the best choice among 1,436 layouts

    rebuilt copy  counts     primary  overflow  separate  reads/day
    ORDERS        predicted       13         8         0      5,040
                  measured        13         8         0      5,040
    HISTORY       predicted        6         0         0        269
                  measured         6         0         0        269

    The copies match the predictions, and every record survived.

    """
  with_sample(listings, () => {
    expect run_command("plan site --window 1h --disk 1MB --transfer 100kb")
      == CommandResult { stdout: expected }
  })
}

test "a file is told if the files that must be rebuilt leave no room for it" with scenarios {
  listings = """
    {columns},rebuild,max_size
    {orders_row},,
    {history_row},must,64K
    {customers_row},,
    {codes_row},,

    """
  expected = """
    Rebuild 2 of 4 files tonight.

    file     layout   groups   page  threshold      size  reads/day  in 3 months   time
    HISTORY  present       2  2,048      1,600  64.0 KiB      1,806        2,169
             rebuilt       3  8,192      8,192  64.0 KiB        495          551  312ms
    CODES    present       1    512        400   1.0 KiB     37,000       37,000
             rebuilt       1  1,024        400   1.0 KiB     21,000       21,000    9ms

    left alone  because
    ORDERS      the files that must be rebuilt leave no room for it
    CUSTOMERS   the time and disk are better spent on other files

    time         320ms of 1h00m00s
    disk         65.0 KiB of 124.0 KiB
    reads/day    from 62,295 to 44,984 (27.8% fewer)
    in 3 months  from 63,956 to 46,338 (27.5% fewer)
    search       the best choice among 2,212 layouts

    rebuilt copy  counts     primary  overflow  separate  reads/day
    HISTORY       predicted        3         5         0        495
                  measured         3         5         0        495
    CODES         predicted        1         0         0     21,000
                  measured         1         0         0     21,000

    The copies match the predictions, and every record survived.

    """
  with_sample(listings, () => {
    write_file("site/records/CODES.csv", "{records_header}A,300,5000\nB,300,7000\nC,300,9000\n")
    expect run_command("plan site --window 1h --disk 124K") == CommandResult { stdout: expected }
  })
}
