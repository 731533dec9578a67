// A file that the catalog marks never isn't rebuilt, but is still read and counted.
import server/scenarios { CommandResult, run_command, write_file }
import ../sample { codes_row, customers_row, history_row, orders_row }
import ./tool { columns, counted_header, refusal, tiny_orders_row, with_sample, with_tool }

test "a file that's never to be rebuilt is left alone, and counted in the totals" with scenarios {
  listings = """
    {columns},rebuild,page_sizes
    {orders_row},,4096 2048
    {customers_row},never,
    {history_row},,
    {codes_row},,

    """
  expected = """
    Rebuild 2 of 4 files tonight.

    file     layout   groups    page  threshold       size  reads/day  in 3 months   time
    ORDERS   present       3   1,024        800   68.0 KiB     20,680       21,978
             rebuilt      77   4,096      8,192  328.0 KiB      4,194        4,194  657ms
    HISTORY  present       2   2,048      1,600   64.0 KiB      1,806        2,169
             rebuilt       6  16,384     16,384   96.0 KiB        269          269  280ms

    left alone  because
    CUSTOMERS   the catalog says never
    CODES       no tested layout saves reads without being slower

    time         936ms of 1h00m00s
    disk         424.0 KiB of 1.0 MiB
    reads/day    from 25,394 to 7,371 (71.0% fewer)
    in 3 months  from 27,055 to 7,371 (72.8% fewer)
    search       the best choice among 961 layouts

    rebuilt copy  counts     primary  overflow  separate  reads/day
    ORDERS        predicted       77         5         0      4,194
                  measured        77         5         0      4,194
    HISTORY       predicted        6         0         0        269
                  measured         6         0         0        269

    The copies match the predictions, and every record survived.

    """
  with_sample(listings, () => {
    expect run_command("plan site --window 1h --disk 1M") == CommandResult { stdout: expected }
  })
}

test "the export of a file that's never to be rebuilt is still checked" with scenarios {
  with_tool(() => {
    write_file("site/catalog.csv", "rebuild,{counted_header}never,{tiny_orders_row},3\n")
    expect run_command("plan site --window 1h --disk 1M")
      == refusal("records/ORDERS.csv: the record count is 2, but the catalog says 3")
  })
}

test "a file that's never to be rebuilt is still refused for growing too large" with scenarios {
  with_sample("{columns},rebuild\nCODES,1,512,400,100,never\n", () => {
    expect run_command("plan site --window 1h --disk 1M --months 40")
      == refusal("CODES: it would grow past 100,000,000 records or 256 GiB, so try fewer --months")
  })
}
