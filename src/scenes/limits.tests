// A file's page_sizes, max_size and max_time limit its rebuilds.
import server/scenarios { CommandResult, run_command, write_file }
import ../sample { codes_row, customers_row, history_row, orders_row }
import ./tool { catalog_header, columns, ruled_header, tiny_orders_row, with_sample, with_tool }

test "only the allowed page sizes are tested, and the present layout" with scenarios {
  expected = """
    ORDERS: 2 records (about 2 in 3 months), 101 accesses a day

    layout   groups   page  threshold     size  reads/day  in 3 months  time
    present       1    512      2,000  1.5 KiB        303          303
    1             1  4,096      2,000  4.0 KiB        101          101  18ms

    Tested 4 layouts. Each one listed saves the most reads for its time and size.

    """
  with_tool(() => {
    listings = "{tiny_orders_row},4096\nEMPTY,3,1024,800,5,512\n"
    write_file("site/catalog.csv", "{columns},page_sizes\n{listings}")
    expect run_command("layouts site ORDERS") == CommandResult { stdout: expected }
    expect run_command("layouts site EMPTY").stdout
      .ends_with("Tested 3 layouts. None within its limits saves reads without being slower.\n")

    output = run_command("plan site --window 1h --disk 4095").stdout
    expect output.contains("ORDERS      no better tested layout within its limits fits the time")
    expect output.contains("EMPTY       no tested layout within its limits saves reads without")
  })
}

test "a plan keeps each file within its limits, to the microsecond" with scenarios {
  listings = """
    {columns},max_time,max_size,page_sizes
    {orders_row},556134us,,
    {customers_row},1s,1G,
    {history_row},,,512
    {codes_row},,,

    """
  expected = """
    Rebuild 1 of 4 files tonight.

    file    layout   groups    page  threshold      size  reads/day  in 3 months   time
    ORDERS  present       3   1,024        800  68.0 KiB     20,680       21,978
            rebuilt       5  16,384     16,384  80.0 KiB      3,919        3,974  557ms

    left alone  because
    CUSTOMERS   no tested layout within its limits saves reads without being slower
    HISTORY     no better tested layout within its limits fits the time and disk, even by itself
    CODES       no tested layout saves reads without being slower

    time         557ms of 1s
    disk         80.0 KiB of 1.0 MiB
    reads/day    from 25,394 to 8,633 (66.0% fewer)
    in 3 months  from 27,055 to 9,051 (66.5% fewer)
    search       the best choice among 1,673 layouts

    rebuilt copy  counts     primary  overflow  separate  reads/day
    ORDERS        predicted        5         0         0      3,919
                  measured         5         0         0      3,919

    The copies match the predictions, and every record survived.

    """
  with_sample(listings, () => {
    expect run_command("plan site --window 1s --disk 1M") == CommandResult { stdout: expected }
  })
}

test "a file's limits are written as the allowances are, and bind just as they do" with scenarios {
  (column, option, other) =
    each(("max_time", "window", "--disk 1G"), ("max_size", "disk", "--window 1h"))
  cells = [
    "0", "0s", "17ms", "16855us", "16854us", "16854.5us", "0.02s", "1h30m", "2d", "90", "1m", "1M",
    "2K", "2047", "1.5KiB", "2kb", "+2K", "-1", "-1s", "1e9", "soon", "PT1S",
    "99999999999999999999h",
  ]

  with_tool(() => {
    for cell in cells {
      write_file("site/catalog.csv", "{catalog_header}{tiny_orders_row}\n")
      allowed = run_command("plan site --{option}={cell} {other}")
      write_file("site/catalog.csv", "{column},{catalog_header}{cell},{tiny_orders_row}\n")
      limited = run_command("plan site --window 1h --disk 1G")
      expect (cell, limited.exit_code) == (cell, allowed.exit_code)
      expect limited.stdout.lines().filter(line => line.contains("rebuilt"))
        == allowed.stdout.lines().filter(line => line.contains("rebuilt"))
    }
  })
}

test "layouts obeys a file's limits, and doesn't heed never" with scenarios {
  listings = """
    {columns},max_size,page_sizes,rebuild
    {orders_row},224K,4096 2048 4096,never

    """
  expected = """
    ORDERS: 90 records (about 101 in 3 months), 3,919 accesses a day

    layout   groups   page  threshold       size  reads/day  in 3 months   time
    present       3  1,024        800   68.0 KiB     20,680       21,978
    1            50  4,096      8,192  224.0 KiB      4,206        4,206  640ms
    2            44  4,096      8,192  196.0 KiB      4,231        4,231  625ms
    3            36  4,096      8,192  168.0 KiB      4,286        4,286  626ms
    4            22  4,096      4,096  132.0 KiB      4,428        4,428  657ms
    5            29  4,096      8,192  140.0 KiB      4,437        4,437  619ms
    6            12  4,096      4,096  100.0 KiB      4,578        4,578  666ms
    7            20  4,096      4,096  128.0 KiB      4,612        4,612  664ms
    8            17  4,096      8,192   92.0 KiB      4,613        4,613  608ms
    9            15  4,096      8,192   88.0 KiB      4,665        4,665  615ms
    10           13  4,096      8,192   84.0 KiB      5,040        5,118  622ms
    11           12  4,096      8,192   80.0 KiB      5,069        5,239  621ms
    12           11  4,096      8,192   76.0 KiB      5,050        5,280  620ms
    13            8  4,096      8,192   72.0 KiB      6,176        6,395  635ms
    14            9  4,096      8,192   72.0 KiB      6,265        6,407  627ms
    15           11  2,048      8,192   70.0 KiB      7,302        7,804  746ms
    16           12  2,048      8,192   70.0 KiB      7,599        7,867  738ms
    17           10  2,048      8,192   68.0 KiB      8,315        8,557  746ms
    18            4  4,096      8,192   68.0 KiB      9,571        9,838  658ms
    19            5  2,048      8,192   66.0 KiB     14,025       14,524  777ms
    20            2  4,096      8,192   64.0 KiB     17,343       17,921  665ms

    Tested 279 layouts. Each one listed saves the most reads for its time and size.

    """
  with_sample(listings, () => {
    expect run_command("layouts site ORDERS") == CommandResult { stdout: expected }
  })
}

test "simulate ignores a file's rules" with scenarios {
  with_tool(() => {
    free = run_command("simulate site ORDERS --page-size 2048")
    write_file("site/catalog.csv", "{ruled_header}{tiny_orders_row},512,1,1us,never\n")
    expect free.exit_code == 0 and run_command("simulate site ORDERS --page-size 2048") == free
  })
}
