// What layouts reports.
import server/scenarios { CommandResult, run_command, write_file }
import ./tool { catalog_header, records_header, with_tool }

test "layouts lists the rebuilds that are worth considering" with scenarios {
  expected = """
    ORDERS: 2 records (about 2 in 3 months), 101 accesses a day

    layout   groups   page  threshold     size  reads/day  in 3 months  time
    present       1    512      2,000  1.5 KiB        303          303
    1             1  2,048      2,000  2.0 KiB        101          101  17ms
    2             1    512        512  1.5 KiB        103          103  33ms

    Tested 37 layouts. Each one listed saves the most reads for its time and size.

    """
  with_tool(() => {
    expect run_command("layouts site ORDERS") == CommandResult { stdout: expected }
    expect run_command("layouts site EMPTY").stdout
      .ends_with("None saves reads without being slower.\n")
  })
}

test "layouts lists the crowded layouts among the others" with scenarios {
  expected = """
    PARTS: 300 records (about 318 in 3 months), 600 accesses a day

    layout   groups    page  threshold       size  reads/day  in 3 months   time
    present       2   8,192      2,000  496.0 KiB      9,582       10,169
    1            57  16,384      2,000  912.0 KiB        600          600  824ms
    2            51  16,384      2,000  848.0 KiB        603          611  825ms
    3            41  16,384      2,000  768.0 KiB        612          615  845ms
    4            33  16,384      2,000  752.0 KiB        676          688  897ms
    5            30  16,384      2,000  720.0 KiB        690          712  897ms
    6            24  16,384      2,000  688.0 KiB        766          786  922ms
    7            52   8,192      2,000  680.0 KiB        785          801     2s
    8            47   8,192      2,000  672.0 KiB        808          836     2s
    9            21  16,384      2,000  672.0 KiB        830          851  934ms
    10           42   8,192      2,000  648.0 KiB        846          869     2s
    11           19  16,384      2,000  656.0 KiB        872          890  938ms
    12           38   8,192      2,000  640.0 KiB        894          923     2s
    13           17  16,384      2,000  624.0 KiB        913          952  930ms
    14           30   8,192      2,000  600.0 KiB      1,022        1,070     2s
    15           27   8,192      2,000  592.0 KiB      1,113        1,153     2s
    16           12  16,384      2,000  592.0 KiB      1,145        1,176  946ms
    17           24   8,192      2,000  584.0 KiB      1,196        1,232     2s
    18           10  16,384      2,000  576.0 KiB      1,263        1,319  950ms
    19           48   4,096      2,000  572.0 KiB      1,269        1,315     2s
    20           20   8,192      2,000  568.0 KiB      1,322        1,377     2s
    21            9  16,384      2,000  544.0 KiB      1,367        1,423  934ms
    22           10   8,192      2,000  528.0 KiB      2,186        2,311     2s
    23           13   4,096      2,000  524.0 KiB      3,256        3,421     2s
    24            3  16,384      2,000  512.0 KiB      3,393        3,557  959ms
    25           18   2,048      2,000  510.0 KiB      4,796        5,045     3s
    26            8   4,096      2,000  508.0 KiB      5,108        5,460     2s
    27           12   2,048      2,000  500.0 KiB      6,948        7,224     3s
    28            5   4,096      2,000  500.0 KiB      7,642        8,152     2s

    Tested 318 layouts. Each one listed saves the most reads for its time and size.

    """
  with_tool(() => {
    rows = List.filled_by(300, i => "P{i},{1400 + 37 * i % 500},{1 + i % 3}\n").join("")
    write_file("site/catalog.csv", "{catalog_header}PARTS,2,8192,2000,2\n")
    write_file("site/records/PARTS.csv", records_header + rows)
    expect run_command("layouts site PARTS") == CommandResult { stdout: expected }
  })
}

test "a disk that never seeks gains nothing from a larger page" with scenarios {
  with_tool(() => {
    expect not run_command("layouts site ORDERS --seek 0s --transfer 1M").stdout.contains("2,048")
  })
}
