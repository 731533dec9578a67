// What simulate reports.
import server/scenarios { CommandResult, run_command, write_file }
import ./tool { catalog_header, refusal, with_tool }

test "simulate shows the predicted and the measured counts" with scenarios {
  expected = """
    ORDERS: 2 records (about 2 in 3 months), 101 accesses a day

    layout   groups  page  threshold     size  reads/day  in 3 months
    present       1   512      2,000  1.5 KiB        303          303
    rebuilt       1   512        500  1.5 KiB        103          103

    layout   counts     primary  overflow  separate  reads/day
    present  predicted        1         2         0        303
             measured         1         2         0        303
    rebuilt  predicted        1         0         2        103
             measured         1         0         2        103

    The copies match the predictions, and every record survived.

    """
  with_tool(() => {
    expect run_command("simulate site ORDERS --threshold 500") == CommandResult { stdout: expected }
    expect run_command("simulate site EMPTY --groups 7 --page-size 2048").stdout
      .contains("rebuilt       7  2,048        800  14.0 KiB          0            0\n")
  })
}

test "growth slows the forecast, and leaves today's counts alone" with scenarios {
  with_tool(() => {
    write_file("site/catalog.csv", "{catalog_header}ORDERS,1,512,2000,100\n")
    output = run_command("simulate site ORDERS --months 4").stdout
    expect output.starts_with("ORDERS: 2 records (about 32 in 4 months)")
    expect output.contains("present       1   512      2,000  1.5 KiB        303        1,509\n")
    expect run_command("simulate site ORDERS --months 40")
      == refusal("ORDERS: it would grow past 100,000,000 records or 256 GiB, so try fewer --months")
  })
}
