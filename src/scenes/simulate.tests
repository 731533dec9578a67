// What simulate reports.
import server/scenarios { CommandResult, run_command, write_file }
import ./tool { catalog_header, refusal, with_sample, with_tool }

test "simulate shows the predicted and the measured counts" with scenarios {
  expected = """
    ORDERS: 2 records (about 2 in 3 months), 101 accesses a day

    layout   groups  page  threshold     size  reads/day  in 3 months
    present       1   512      2,000  1.5 KiB        303          303
    rebuilt       1   512        500  1.5 KiB        103          103

    layout   counts     primary  overflow  separate  reads/day
    present  predicted        1         2         0        303
             measured         1         2         0        303
    rebuilt  predicted        1         0         2        103
             measured         1         0         2        103

    The copies match the predictions, and every record survived.

    """
  with_tool(() => {
    expect run_command("simulate site ORDERS --threshold 500") == CommandResult { stdout: expected }
    expect run_command("simulate site EMPTY --groups 7 --page-size 2048").stdout
      .contains("rebuilt       7  2,048        800  14.0 KiB          0            0\n")
  })
}

test "growth slows the forecast, and leaves today's counts alone" with scenarios {
  with_tool(() => {
    write_file("site/catalog.csv", "{catalog_header}ORDERS,1,512,2000,100\n")
    output = run_command("simulate site ORDERS --months 4").stdout
    expect output.starts_with("ORDERS: 2 records (about 32 in 4 months)")
    expect output.contains("present       1   512      2,000  1.5 KiB        303        1,509\n")
    expect run_command("simulate site ORDERS --months 40")
      == refusal("ORDERS: it would grow past 100,000,000 records or 256 GiB, so try fewer --months")
  })
}

test "all three settings may change at once, in a file that grows by a fraction" with scenarios {
  expected = """
    ORDERS: 90 records (about 101 in 1 month), 3,919 accesses a day

    layout   groups   page  threshold      size  reads/day  in 1 month
    present       3  1,024        800  68.0 KiB     20,680      21,978
    rebuilt      11  2,048      2,088  82.0 KiB      6,299       6,659

    layout   counts     primary  overflow  separate  reads/day
    present  predicted        3        24        41     20,680
             measured         3        24        41     20,680
    rebuilt  predicted       11        11        19      6,299
             measured        11        11        19      6,299

    The copies match the predictions, and every record survived.

    """
  with_sample("{catalog_header}ORDERS,3,1024,800,12.25\n", () => {
    expect run_command(
      "simulate site ORDERS --groups 11 --page-size 2048 --threshold 2088 --months 1"
    ) == CommandResult { stdout: expected }
  })
}
