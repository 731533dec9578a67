// These tests run the real main on a simulated machine.
import server/scenarios { CommandResult, run_command, write_file }
import ./model

const catalog_header = "name,groups,page_size,threshold,growth\n"
const records_header = "key,length,accesses\n"

// In ORDERS, the long record comes first in the only group, and pushes the busy one to page 3.
fn with_tool(scene: fn()) {
  scenarios.run(
    main,
    autostart: false,
    files: [
      ("site/catalog.csv", "{catalog_header}ORDERS,1,512,2000,0\nEMPTY,3,1024,800,5\n"),
      ("site/records/ORDERS.csv", "{records_header}a,50,100\nabc,1008,1\n"),
      ("site/records/EMPTY.csv", records_header),
    ],
    scene,
  )
}

fn refusal(message: Str) -> CommandResult {
  CommandResult { exit_code: 2, stderr: "hashplan: {message}\n" }
}

test "simulate shows the predicted and the measured counts" with scenarios {
  expected = """
    ORDERS: 2 records (about 2 in 3 months), 101 accesses a day

    layout   groups  page  threshold     size  reads/day  in 3 months
    present       1   512      2,000  1.5 KiB        303          303
    rebuilt       1   512        500  1.5 KiB        103          103

    layout   counts     primary  overflow  separate  reads/day
    present  predicted        1         2         0        303
             measured         1         2         0        303
    rebuilt  predicted        1         0         2        103
             measured         1         0         2        103

    The copies match the predictions, and every record survived.

    """
  with_tool(() => {
    expect run_command("simulate site ORDERS --threshold 500") == CommandResult { stdout: expected }
    expect run_command("simulate site EMPTY --groups 7 --page-size 2048").stdout
      .contains("rebuilt       7  2,048        800  14.0 KiB          0            0\n")
  })
}

test "bad input is refused, with its place" with scenarios {
  with_tool(() => {
    expect run_command("simulate nowhere A")
      == refusal("nowhere/catalog.csv: no such file or folder")
    expect run_command("simulate site A") == refusal("catalog.csv doesn't list \"A\"")
    expect run_command("simulate site ORDERS --page-size 1000").exit_code == 2

    write_file("site/records/ORDERS.csv", "{records_header}a,1,1\na,2,2\n")
    expect run_command("simulate site ORDERS")
      == refusal("records/ORDERS.csv: the key \"a\" appears more than once")

    write_file("site/catalog.csv", "{catalog_header}A,1,512,0,0\n")
    expect run_command("simulate site A") == refusal("site/records/A.csv: no such file or folder")

    write_file("site/catalog.csv", "{catalog_header}A,0,512,0,0\n")
    expect run_command("simulate site A")
      == refusal("catalog.csv: groups: has to be from 1 to 100,000,000, on line 2")
  })
}

test "growth slows the forecast, and leaves today's counts alone" with scenarios {
  with_tool(() => {
    write_file("site/catalog.csv", "{catalog_header}ORDERS,1,512,2000,100\n")
    output = run_command("simulate site ORDERS --months 4").stdout
    expect output.starts_with("ORDERS: 2 records (about 32 in 4 months)")
    expect output.contains("present       1   512      2,000  1.5 KiB        303        1,509\n")
    expect run_command("simulate site ORDERS --months 40")
      == refusal("ORDERS: it would grow past 100,000,000 records or 256 GiB, so try fewer --months")
  })
}

test "layouts lists the rebuilds that are worth considering" with scenarios {
  expected = """
    ORDERS: 2 records (about 2 in 3 months), 101 accesses a day

    layout   groups   page  threshold     size  reads/day  in 3 months  time
    present       1    512      2,000  1.5 KiB        303          303
    1             1  2,048      2,000  2.0 KiB        101          101  17ms
    2             1    512        512  1.5 KiB        103          103  33ms

    Tested 37 layouts. Each one listed saves the most reads for its time and size.

    """
  with_tool(() => {
    expect run_command("layouts site ORDERS") == CommandResult { stdout: expected }
    expect run_command("layouts site EMPTY").stdout
      .ends_with("None saves reads without being slower.\n")
  })
}

test "a disk that never seeks gains nothing from a larger page" with scenarios {
  with_tool(() => {
    expect not run_command("layouts site ORDERS --seek 0s --transfer 1M").stdout.contains("2,048")
  })
}

test "an impossible disk is refused" with scenarios {
  with_tool(() => {
    option = each("--seek 2s", "--transfer 999", "--transfer 2T", "--transfer fast", "--months=-1")
    expect run_command("layouts site ORDERS {option}").exit_code == 2
  })
}

test "plan says what to rebuild, and confirms it on a copy" with scenarios {
  expected = """
    Rebuild 1 of 2 files tonight.

    file    layout   groups   page  threshold     size  reads/day  in 3 months  time
    ORDERS  present       1    512      2,000  1.5 KiB        303          303
            rebuilt       1  2,048      2,000  2.0 KiB        101          101  17ms

    left alone  because
    EMPTY       no tested layout saves reads without being slower

    time         17ms of 1s
    disk         2.0 KiB of 2.0 KiB
    reads/day    from 303 to 101 (66.7% fewer)
    in 3 months  from 303 to 101 (66.7% fewer)
    search       the best choice among 49 layouts

    rebuilt copy  counts     primary  overflow  separate  reads/day
    ORDERS        predicted        1         0         0        101
                  measured         1         0         0        101

    The copies match the predictions, and every record survived.

    """
  with_tool(() => {
    expect run_command("plan site --window 1s --disk 2K") == CommandResult { stdout: expected }
  })
}

test "a tighter allowance gives a cheaper plan, or none" with scenarios {
  with_tool(() => {
    expect run_command("plan site --window 1s --disk 2047").stdout.contains("from 303 to 103")
    for tight in ["--window 16ms --disk 1G", "--window 1h --disk 1535", "--window 0s --disk 0"] {
      output = run_command("plan site {tight}").stdout
      expect output.starts_with("Rebuild 0 of 2 files tonight.")
      expect output.contains(
        "ORDERS      no better tested layout fits the time and disk, even by itself"
      )
    }
  })
}

// Two groups would halve this file's reads for no more disk, but so few aren't among those tested.
test "a plan only says that no layout fits of those that it tested" with scenarios {
  with_tool(() => {
    rows = List.filled_by(400, i => "{i},1020,1\n").join("")
    write_file("site/catalog.csv", "{catalog_header}ORDERS,1,16384,2000,0\n")
    write_file("site/records/ORDERS.csv", records_header + rows)
    untested = run_command("simulate site ORDERS --groups 2").stdout
    expect untested.contains("present       1  16,384      2,000  416.0 KiB      5,259")
    expect untested.contains("rebuilt       2  16,384      2,000  416.0 KiB      2,749")

    expect run_command("plan site --window 1h --disk 416K").stdout
      .contains("ORDERS      no better tested layout fits the time and disk, even by itself")
  })
}

test "the busier of two files gets the only place" with scenarios {
  with_tool(() => {
    write_file("site/catalog.csv", "{catalog_header}ORDERS,1,512,2000,0\nBUSY,1,512,2000,0\n")
    write_file("site/records/BUSY.csv", "{records_header}a,50,900\nabc,1008,1\n")
    output = run_command("plan site --window 20ms --disk 1G").stdout
    expect output.contains("ORDERS      the time and disk are better spent on other files\n")
    expect output.contains("from 3,006 to 1,204")
  })
}

test "the order of an export doesn't change the plan" with scenarios {
  with_tool(() => {
    lines = model.made_up_csv(30, 1).lines().map(line => "{line}\n")
    write_file("site/catalog.csv", "{catalog_header}ORDERS,2,512,2000,10\n")
    write_file("site/records/ORDERS.csv", lines.join(""))
    first = run_command("plan site --window 1h --disk 100K")
    expect first.stdout.starts_with("Rebuild 1 of 1 file tonight.")

    write_file("site/records/ORDERS.csv", records_header + lines[1..].reversed().join(""))
    expect run_command("plan site --window 1h --disk 100K") == first
  })
}

test "a catalog may be empty" with scenarios {
  with_tool(() => {
    write_file("site/catalog.csv", catalog_header)
    expect run_command("plan site --window 1h --disk 1G")
      == CommandResult { stdout: "Rebuild 0 of 0 files tonight.\n" }
  })
}

test "plan needs both allowances, and every file's records" with scenarios {
  with_tool(() => {
    for options in ["--window 1h", "--disk 1G", "--window=-1s --disk 1G", "--window 1h --disk=-1"] {
      expect run_command("plan site {options}").exit_code == 2
    }

    write_file("site/records/EMPTY.csv", "{records_header}a,long,1\n")
    expect run_command("plan site --window 1h --disk 1G") == refusal(
      "records/EMPTY.csv: line 2: length has to be a whole number from 0 to 1,073,741,824"
    )
  })
}

test "of several mistakes, the first in the catalog's order is reported" with scenarios {
  with_tool(() => {
    write_file("site/records/ORDERS.csv", "{records_header},1,1\n")
    write_file("site/records/EMPTY.csv", "{records_header}a-larger-export,long,1\n")
    expect run_command("plan site --window 1h --disk 1G")
      == refusal("records/ORDERS.csv: line 2: a key has to have from 1 to 65,535 bytes")

    write_file("site/records/ORDERS.csv", concat([records_header, ",1,1\n", [u8(0xff)]]))
    expect run_command("plan site --window 1h --disk 1G")
      == refusal("site/records/ORDERS.csv: it isn't UTF-8 text")
  })
}
