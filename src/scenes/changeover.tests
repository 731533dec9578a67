// Each rebuild's time includes one --changeover.
import server/scenarios { CommandResult, run_command, write_file }
import ../sample { codes_row, customers_row, history_row, orders_row }
import ./tool {
  catalog_header, columns, commands_on, no_plan, tiny_orders_row, with_sample, with_tool,
}

// Returns a catalog of three files that are all worth a rebuild, and that have the same rule.
fn three_files(rebuild: Str) -> Text {
  rows = [orders_row, customers_row, history_row]
  "rebuild,{catalog_header}" + rows.list().map(row => "{rebuild},{row}\n").join("")
}

test "every command refuses a changeover that isn't from 0s to 1h" with scenarios {
  command = each(commands_on("CODES"))
  with_sample("{catalog_header}{codes_row}\n", () => {
    for time in ["1h1s", "3600000001us", "-1us", "45", "soon", "", "99999999999999999999h"] {
      refused = run_command("{command} --changeover={time}")
      expect refused.exit_code == 2 and refused.stdout == ""
      expect refused.stderr.lines()[0].contains("--changeover")
    }

    expect run_command("{command} --changeover 1h1s").exit_code == 2
    expect run_command("{command} --changeover 1h").exit_code == 0
  })
}

test "the longest changeover may be given, and before the command" with scenarios {
  listings = """
    {columns}
    {history_row}
    {codes_row}

    """
  expected = """
    Rebuild 1 of 2 files tonight.

    file     layout   groups    page  threshold      size  reads/day  in 3 months      time
    HISTORY  present       2   2,048      1,600  64.0 KiB      1,806        2,169
             rebuilt       6  16,384     16,384  96.0 KiB        269          269  1h00m01s

    left alone  because
    CODES       no tested layout saves reads without being slower

    time         1h00m01s of 8h00m00s (1h00m00s in changeovers)
    disk         96.0 KiB of 1.0 MiB
    reads/day    from 1,905 to 368 (80.7% fewer)
    in 3 months  from 2,268 to 368 (83.8% fewer)
    search       the best choice among 681 layouts

    rebuilt copy  counts     primary  overflow  separate  reads/day
    HISTORY       predicted        6         0         0        269
                  measured         6         0         0        269

    The copies match the predictions, and every record survived.

    """
  with_sample(listings, () => {
    expect run_command("--changeover 1h plan site --window 8h --disk 1M")
      == CommandResult { stdout: expected }
  })
}

test "simulate ignores the changeover" with scenarios {
  listings = """
    {columns}
    {codes_row}

    """
  expected = """
    CODES: 3 records (about 3 in 3 months), 99 accesses a day

    layout   groups  page  threshold     size  reads/day  in 3 months
    present       1   512        400    512 B         99           99
    rebuilt       2   512        400  1.0 KiB         99           99

    layout   counts     primary  overflow  separate  reads/day
    present  predicted        1         0         0         99
             measured         1         0         0         99
    rebuilt  predicted        2         0         0         99
             measured         2         0         0         99

    The copies match the predictions, and every record survived.

    """
  with_sample(listings, () => {
    expect run_command("simulate site CODES --groups 2 --changeover 45s")
      == CommandResult { stdout: expected }
  })
}

test "layouts adds the changeover to each time, and then rounds" with scenarios {
  listings = """
    {columns},page_sizes
    {orders_row},4096

    """
  expected = """
    ORDERS: 90 records (about 101 in 3 months), 3,919 accesses a day

    layout   groups   page  threshold       size  reads/day  in 3 months   time
    present       3  1,024        800   68.0 KiB     20,680       21,978
    1            77  4,096      8,192  328.0 KiB      4,194        4,194     2s
    2            62  4,096      8,192  272.0 KiB      4,195        4,195     2s
    3            50  4,096      8,192  224.0 KiB      4,206        4,206  995ms
    4            44  4,096      8,192  196.0 KiB      4,231        4,231  980ms
    5            36  4,096      8,192  168.0 KiB      4,286        4,286  981ms
    6            22  4,096      4,096  132.0 KiB      4,428        4,428     2s
    7            29  4,096      8,192  140.0 KiB      4,437        4,437  974ms
    8            12  4,096      4,096  100.0 KiB      4,578        4,578     2s
    9            20  4,096      4,096  128.0 KiB      4,612        4,612     2s
    10           17  4,096      8,192   92.0 KiB      4,613        4,613  963ms
    11           15  4,096      8,192   88.0 KiB      4,665        4,665  970ms
    12           13  4,096      8,192   84.0 KiB      5,040        5,118  977ms
    13           12  4,096      8,192   80.0 KiB      5,069        5,239  976ms
    14           11  4,096      8,192   76.0 KiB      5,050        5,280  975ms
    15            8  4,096      8,192   72.0 KiB      6,176        6,395  990ms
    16            9  4,096      8,192   72.0 KiB      6,265        6,407  982ms
    17            4  4,096      8,192   68.0 KiB      9,571        9,838     2s
    18            2  4,096      8,192   64.0 KiB     17,343       17,921     2s

    Tested 124 layouts. Each one listed saves the most reads for its time and size.

    """
  with_sample(listings, () => {
    expect run_command("layouts site ORDERS --changeover 355ms")
      == CommandResult { stdout: expected }
  })
}

test "a plan's total has a changeover for each rebuild, and gives their sum" with scenarios {
  listings = """
    {columns}
    {orders_row}
    {customers_row}
    {history_row}
    {codes_row}

    """
  expected = """
    Rebuild 3 of 4 files tonight.

    file       layout   groups    page  threshold      size  reads/day  in 3 months  time
    ORDERS     present       3   1,024        800  68.0 KiB     20,680       21,978
               rebuilt       6  16,384     16,384  96.0 KiB      3,919        3,919   46s
    CUSTOMERS  present       5     512        400  66.5 KiB      2,809        2,809
               rebuilt       5  16,384     16,384  80.0 KiB        875          875   47s
    HISTORY    present       2   2,048      1,600  64.0 KiB      1,806        2,169
               rebuilt       6  16,384     16,384  96.0 KiB        269          269   46s

    left alone  because
    CODES       no tested layout saves reads without being slower

    time         2m17s of 1h00m00s (2m15s in changeovers)
    disk         272.0 KiB of 1.0 MiB
    reads/day    from 25,394 to 5,162 (79.7% fewer)
    in 3 months  from 27,055 to 5,162 (80.9% fewer)
    search       the best choice among 2,187 layouts

    rebuilt copy  counts     primary  overflow  separate  reads/day
    ORDERS        predicted        6         0         0      3,919
                  measured         6         0         0      3,919
    CUSTOMERS     predicted        5         0         0        875
                  measured         5         0         0        875
    HISTORY       predicted        6         0         0        269
                  measured         6         0         0        269

    The copies match the predictions, and every record survived.

    """
  with_sample(listings, () => {
    expect run_command("plan site --window 1h --disk 1M --changeover 45s")
      == CommandResult { stdout: expected }
  })
}

test "the changeovers are added up before they're rounded" with scenarios {
  (changeover, line) = each(
    ("1us", "time         2s of 1h00m00s (1ms in changeovers)"),
    ("1100ms", "time         6s of 1h00m00s (4s in changeovers)"),
  )

  with_sample(three_files(""), () => {
    output = run_command("plan site --window 1h --disk 1M --changeover {changeover}").stdout
    expect output.starts_with("Rebuild 3 of 3") and output.lines().has(line)
  })
}

test "a changeover of 0s leaves a plan as it is" with scenarios {
  listings = """
    {columns}
    {history_row}
    {codes_row}

    """
  expected = """
    Rebuild 1 of 2 files tonight.

    file     layout   groups    page  threshold      size  reads/day  in 3 months   time
    HISTORY  present       2   2,048      1,600  64.0 KiB      1,806        2,169
             rebuilt       6  16,384     16,384  96.0 KiB        269          269  280ms

    left alone  because
    CODES       no tested layout saves reads without being slower

    time         280ms of 1h00m00s
    disk         96.0 KiB of 1.0 MiB
    reads/day    from 1,905 to 368 (80.7% fewer)
    in 3 months  from 2,268 to 368 (83.8% fewer)
    search       the best choice among 681 layouts

    rebuilt copy  counts     primary  overflow  separate  reads/day
    HISTORY       predicted        6         0         0        269
                  measured         6         0         0        269

    The copies match the predictions, and every record survived.

    """
  with_sample(listings, () => {
    expect run_command("plan site --window 1h --disk 1M --changeover 0s")
      == CommandResult { stdout: expected }
  })
}

test "a plan that rebuilds nothing has no changeovers" with scenarios {
  listings = """
    {columns}
    {codes_row}

    """
  expected = """
    Rebuild 0 of 1 file tonight.

    left alone  because
    CODES       no tested layout saves reads without being slower

    """
  with_sample(listings, () => {
    expect run_command("plan site --window 1h --disk 1M --changeover 45s")
      == CommandResult { stdout: expected }
  })
}

test "a file that's left alone has no changeover" with scenarios {
  listings = """
    {columns},rebuild
    {orders_row},
    {customers_row},never
    {history_row},

    """
  expected = """
    Rebuild 1 of 3 files tonight.

    file    layout   groups    page  threshold      size  reads/day  in 3 months   time
    ORDERS  present       3   1,024        800  68.0 KiB     20,680       21,978
            rebuilt       6  16,384     16,384  96.0 KiB      3,919        3,919  1m31s

    left alone  because
    CUSTOMERS   the catalog says never
    HISTORY     the time and disk are better spent on other files

    time         1m31s of 1h00m00s (1m30s in changeovers)
    disk         96.0 KiB of 100.0 KiB
    reads/day    from 25,295 to 8,534 (66.3% fewer)
    in 3 months  from 26,956 to 8,897 (67.0% fewer)
    search       the best choice among 1,437 layouts

    rebuilt copy  counts     primary  overflow  separate  reads/day
    ORDERS        predicted        6         0         0      3,919
                  measured         6         0         0      3,919

    The copies match the predictions, and every record survived.

    """
  with_sample(listings, () => {
    expect run_command("plan site --window 1h --disk 100K --changeover 1m30s")
      == CommandResult { stdout: expected }
  })
}

// Without a changeover, ORDERS takes 16,856us in its quickest rebuild.
test "the changeover counts against the window and max_time, to the microsecond" with scenarios {
  with_tool(() => {
    fits = "--changeover 45s --disk 1G --window 45016856us"
    expect run_command("plan site {fits}").stdout
      .contains("time         46s of 46s (45s in changeovers)\n")
    expect run_command("plan site --changeover 45s --disk 1G --window 45016855us").stdout
      .contains("ORDERS      no better tested layout fits the time and disk, even by itself\n")

    write_file("site/catalog.csv", "max_time,{catalog_header}45016856us,{tiny_orders_row}\n")
    expect run_command("plan site {fits}").stdout.starts_with("Rebuild 1 of 1")
    listed = run_command("layouts site ORDERS --changeover 45s").stdout
    expect listed.contains("2.0 KiB        101          101   46s\n\nTested")

    write_file("site/catalog.csv", "max_time,{catalog_header}45016855us,{tiny_orders_row}\n")
    expect run_command("plan site {fits}").stdout
      .contains("ORDERS      no tested layout within its limits saves reads without being slower\n")
    expect run_command("layouts site ORDERS --changeover 45s").stdout
      .ends_with("None within its limits saves reads without being slower.\n")
  })
}

test "a window with room for two changeovers goes to the two files that save most" with scenarios {
  with_sample(three_files(""), () => {
    output = run_command("plan site --window 2m --disk 1M --changeover 45s").stdout
    expect output.contains("HISTORY     the time and disk are better spent on other files\n")
    expect output.contains("time         1m32s of 2m00s (1m30s in changeovers)\n")
  })
}

test "files that must be rebuilt need room for their changeovers" with scenarios {
  with_sample(three_files("must"), () => {
    command = "plan site --disk 192K --changeover 45s --window"
    expect run_command("{command} 136943338us").stdout
      .contains("time         2m17s of 2m17s (2m15s in changeovers)\n")
    expect run_command("{command} 136943337us")
      == no_plan("the files that must be rebuilt don't fit the time and disk together")
    expect run_command("{command} 45s") == no_plan(
      "ORDERS must be rebuilt, but no better tested layout fits the time and disk, even by itself"
    )
  })
}

test "a max_time that's no longer than the changeover rules out every rebuild" with scenarios {
  listings = """
    {columns},max_time
    {orders_row},45s
    {customers_row},
    {history_row},

    """
  expected = """
    Rebuild 1 of 3 files tonight.

    file       layout   groups    page  threshold      size  reads/day  in 3 months  time
    CUSTOMERS  present       5     512        400  66.5 KiB      2,809        2,809
               rebuilt       5  16,384     16,384  80.0 KiB        875          875   47s

    left alone  because
    ORDERS      no tested layout within its limits saves reads without being slower
    HISTORY     the time and disk are better spent on other files

    time         47s of 1m00s (45s in changeovers)
    disk         80.0 KiB of 1.0 MiB
    reads/day    from 25,295 to 23,361 (7.6% fewer)
    in 3 months  from 26,956 to 25,022 (7.2% fewer)
    search       the best choice among 2,180 layouts

    rebuilt copy  counts     primary  overflow  separate  reads/day
    CUSTOMERS     predicted        5         0         0        875
                  measured         5         0         0        875

    The copies match the predictions, and every record survived.

    """
  with_sample(listings, () => {
    expect run_command("plan site --window 1m --disk 1M --changeover 45s")
      == CommandResult { stdout: expected }
  })
}

test "a window that's no longer than the changeover has no room for a must file" with scenarios {
  with_sample("{columns},rebuild,page_sizes\n{history_row},must,4096\n", () => {
    reason = "no better tested layout within its limits fits the time and disk, even by itself"
    expect run_command("plan site --window 45s --disk 1M --changeover 45s")
      == no_plan("HISTORY must be rebuilt, but {reason}")
  })
}
