// Every file that the catalog marks must is rebuilt, or else there's no plan.
import server/scenarios { CommandResult, run_command, write_file }
import ../sample { codes_row, customers_row, history_row, orders_row }
import ./tool {
  columns, no_plan, records_header, ruled_header, tiny_orders_row, with_sample, with_tool,
}

test "a file that must be rebuilt gets a modest layout, so that another fits" with scenarios {
  listings = """
    {columns},rebuild
    {orders_row},
    {customers_row},
    {history_row},must

    """
  expected = """
    Rebuild 2 of 3 files tonight.

    file     layout   groups    page  threshold      size  reads/day  in 3 months   time
    ORDERS   present       3   1,024        800  68.0 KiB     20,680       21,978
             rebuilt       5  16,384     16,384  80.0 KiB      3,919        3,974  557ms
    HISTORY  present       2   2,048      1,600  64.0 KiB      1,806        2,169
             rebuilt       3   8,192      8,192  64.0 KiB        495          551  312ms

    left alone  because
    CUSTOMERS   the time and disk are better spent on other files

    time         868ms of 1h00m00s
    disk         144.0 KiB of 150.0 KiB
    reads/day    from 25,295 to 7,223 (71.4% fewer)
    in 3 months  from 26,956 to 7,334 (72.8% fewer)
    search       the best choice among 2,180 layouts

    rebuilt copy  counts     primary  overflow  separate  reads/day
    ORDERS        predicted        5         0         0      3,919
                  measured         5         0         0      3,919
    HISTORY       predicted        3         5         0        495
                  measured         3         5         0        495

    The copies match the predictions, and every record survived.

    """
  with_sample(listings, () => {
    expect run_command("plan site --window 1h --disk 150K") == CommandResult { stdout: expected }
  })
}

test "files that must be rebuilt may take all of the time and the disk" with scenarios {
  listings = """
    {columns},rebuild
    {orders_row},must
    {customers_row},must
    {history_row},must

    """
  expected = """
    Rebuild 3 of 3 files tonight.

    file       layout   groups    page  threshold      size  reads/day  in 3 months   time
    ORDERS     present       3   1,024        800  68.0 KiB     20,680       21,978
               rebuilt       2  16,384     16,384  64.0 KiB      5,927        5,949  569ms
    CUSTOMERS  present       5     512        400  66.5 KiB      2,809        2,809
               rebuilt       5   8,192      8,192  64.0 KiB      1,086        1,086     2s
    HISTORY    present       2   2,048      1,600  64.0 KiB      1,806        2,169
               rebuilt       1  16,384     16,384  64.0 KiB        652          712  296ms

    time         2s of 2s
    disk         192.0 KiB of 192.0 KiB
    reads/day    from 25,295 to 7,665 (69.7% fewer)
    in 3 months  from 26,956 to 7,747 (71.3% fewer)
    search       the best choice among 2,180 layouts

    rebuilt copy  counts     primary  overflow  separate  reads/day
    ORDERS        predicted        2         2         0      5,927
                  measured         2         2         0      5,927
    CUSTOMERS     predicted        5         3         0      1,086
                  measured         5         3         0      1,086
    HISTORY       predicted        1         3         0        652
                  measured         1         3         0        652

    The copies match the predictions, and every record survived.

    """
  with_sample(listings, () => {
    expect run_command("plan site --window 1943338us --disk 192K")
      == CommandResult { stdout: expected }
  })
}

test "with a microsecond less they don't fit, and there's no plan" with scenarios {
  listings = """
    {columns},rebuild
    {orders_row},must
    {customers_row},must
    {history_row},must

    """
  with_sample(listings, () => {
    expect run_command("plan site --window 1943337us --disk 192K")
      == no_plan("the files that must be rebuilt don't fit the time and disk together")
  })
}

test "the first file that must be rebuilt and can't be is named" with scenarios {
  listings = """
    {columns},rebuild,max_time
    {orders_row},must,
    {codes_row},must,
    {customers_row},must,1s

    """
  with_sample(listings, () => {
    expect run_command("plan site --window 1h --disk 1M")
      == no_plan("CODES must be rebuilt, but no tested layout saves reads without being slower")
  })
}

test "a file that must be rebuilt is held to its limits, and to the allowances" with scenarios {
  (limits, reason) = each(
    (",,", "no better tested layout fits the time and disk, even by itself"),
    ("2048,,", "no better tested layout within its limits fits the time and disk, even by itself"),
    (",1535,", "no tested layout within its limits saves reads without being slower"),
    (",,16ms", "no tested layout within its limits saves reads without being slower"),
  )

  with_tool(() => {
    write_file("site/catalog.csv", "{ruled_header}{tiny_orders_row},{limits},must\n")
    expect run_command("plan site --window 1h --disk 1K")
      == no_plan("ORDERS must be rebuilt, but {reason}")
    expect run_command("layouts site ORDERS").exit_code == 0
  })
}

test "a file is told if the files that must be rebuilt leave no room for it" with scenarios {
  listings = """
    {columns},rebuild,max_size
    {orders_row},,
    {history_row},must,64K
    {customers_row},,
    {codes_row},,

    """
  expected = """
    Rebuild 2 of 4 files tonight.

    file     layout   groups   page  threshold      size  reads/day  in 3 months   time
    HISTORY  present       2  2,048      1,600  64.0 KiB      1,806        2,169
             rebuilt       3  8,192      8,192  64.0 KiB        495          551  312ms
    CODES    present       1    512        400   1.0 KiB     37,000       37,000
             rebuilt       1  1,024        400   1.0 KiB     21,000       21,000    9ms

    left alone  because
    ORDERS      the files that must be rebuilt leave no room for it
    CUSTOMERS   the time and disk are better spent on other files

    time         320ms of 1h00m00s
    disk         65.0 KiB of 124.0 KiB
    reads/day    from 62,295 to 44,984 (27.8% fewer)
    in 3 months  from 63,956 to 46,338 (27.5% fewer)
    search       the best choice among 2,212 layouts

    rebuilt copy  counts     primary  overflow  separate  reads/day
    HISTORY       predicted        3         5         0        495
                  measured         3         5         0        495
    CODES         predicted        1         0         0     21,000
                  measured         1         0         0     21,000

    The copies match the predictions, and every record survived.

    """
  with_sample(listings, () => {
    write_file("site/records/CODES.csv", "{records_header}A,300,5000\nB,300,7000\nC,300,9000\n")
    expect run_command("plan site --window 1h --disk 124K") == CommandResult { stdout: expected }
  })
}
