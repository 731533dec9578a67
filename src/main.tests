// How the options are read. The scenes for each command and each rule are in scenes/.
import server/scenarios { CommandResult, run_command, write_file }
import ./sample { history_row, orders_row }
import ./scenes/tool { columns, records_header, refusal, with_sample, with_tool }

test "an impossible disk is refused" with scenarios {
  with_tool(() => {
    option = each("--seek 2s", "--transfer 999", "--transfer 2T", "--transfer fast", "--months=-1")
    expect run_command("layouts site ORDERS {option}").exit_code == 2
  })
}

test "plan needs both allowances, and every file's records" with scenarios {
  with_tool(() => {
    for options in ["--window 1h", "--disk 1G", "--window=-1s --disk 1G", "--window 1h --disk=-1"] {
      expect run_command("plan site {options}").exit_code == 2
    }

    write_file("site/records/EMPTY.csv", "{records_header}a,long,1\n")
    expect run_command("plan site --window 1h --disk 1G") == refusal(
      "records/EMPTY.csv: line 2: length has to be a whole number from 0 to 1,073,741,824"
    )
  })
}

test "KB and MB are powers of 1,000 in --disk, --transfer and max_size" with scenarios {
  listings = """
    {columns},max_size
    {orders_row},90KB
    {history_row},96KiB

    """
  expected = """
    Rebuild 2 of 2 files tonight.

    file     layout   groups    page  threshold      size  reads/day  in 3 months  time
    ORDERS   present       3   1,024        800  68.0 KiB     20,680       21,978
             rebuilt      13   4,096      8,192  84.0 KiB      5,040        5,118    3s
    HISTORY  present       2   2,048      1,600  64.0 KiB      1,806        2,169
             rebuilt       6  16,384     16,384  96.0 KiB        269          269    2s

    time         5s of 1h00m00s
    disk         180.0 KiB of 976.6 KiB
    reads/day    from 22,486 to 5,309 (76.4% fewer)
    in 3 months  from 24,147 to 5,387 (77.7% fewer)
    search       the best choice among 1,436 layouts

    rebuilt copy  counts     primary  overflow  separate  reads/day
    ORDERS        predicted       13         8         0      5,040
                  measured        13         8         0      5,040
    HISTORY       predicted        6         0         0        269
                  measured         6         0         0        269

    The copies match the predictions, and every record survived.

    """
  with_sample(listings, () => {
    expect run_command("plan site --window 1h --disk 1MB --transfer 100kb")
      == CommandResult { stdout: expected }
  })
}
