// What layouts reports.
import server/scenarios { CommandResult, run_command, write_file }
import ../sample { history_row }
import ./tool { catalog_header, columns, records_header, with_sample, with_tool }

test "layouts lists the improvements that no other beats" with scenarios {
  expected = """
    ORDERS: 2 records (about 2 in 3 months), 101 accesses a day

    layout   groups   page  threshold     size  reads/day  in 3 months  time
    present       1    512      2,000  1.5 KiB        303          303
    1             1  2,048      2,000  2.0 KiB        101          101  17ms
    2             1    512        512  1.5 KiB        103          103  33ms

    Tested 37 layouts. Each one listed saves the most reads for its time and size.

    """
  with_tool(() => {
    expect run_command("layouts site ORDERS") == CommandResult { stdout: expected }
    expect run_command("layouts site EMPTY").stdout
      .ends_with("None saves reads without being slower.\n")
  })
}

test "layouts lists the crowded layouts among the others" with scenarios {
  expected = """
    PARTS: 300 records (about 318 in 3 months), 600 accesses a day

    layout   groups    page  threshold       size  reads/day  in 3 months   time
    present       2   8,192      2,000  496.0 KiB      9,582       10,169
    1            57  16,384      2,000  912.0 KiB        600          600  824ms
    2            51  16,384      2,000  848.0 KiB        603          611  825ms
    3            41  16,384      2,000  768.0 KiB        612          615  845ms
    4            33  16,384      2,000  752.0 KiB        676          688  897ms
    5            30  16,384      2,000  720.0 KiB        690          712  897ms
    6            24  16,384      2,000  688.0 KiB        766          786  922ms
    7            52   8,192      2,000  680.0 KiB        785          801     2s
    8            47   8,192      2,000  672.0 KiB        808          836     2s
    9            21  16,384      2,000  672.0 KiB        830          851  934ms
    10           42   8,192      2,000  648.0 KiB        846          869     2s
    11           19  16,384      2,000  656.0 KiB        872          890  938ms
    12           38   8,192      2,000  640.0 KiB        894          923     2s
    13           17  16,384      2,000  624.0 KiB        913          952  930ms
    14           30   8,192      2,000  600.0 KiB      1,022        1,070     2s
    15           27   8,192      2,000  592.0 KiB      1,113        1,153     2s
    16           12  16,384      2,000  592.0 KiB      1,145        1,176  946ms
    17           24   8,192      2,000  584.0 KiB      1,196        1,232     2s
    18           10  16,384      2,000  576.0 KiB      1,263        1,319  950ms
    19           48   4,096      2,000  572.0 KiB      1,269        1,315     2s
    20           20   8,192      2,000  568.0 KiB      1,322        1,377     2s
    21            9  16,384      2,000  544.0 KiB      1,367        1,423  934ms
    22           10   8,192      2,000  528.0 KiB      2,186        2,311     2s
    23           13   4,096      2,000  524.0 KiB      3,256        3,421     2s
    24            3  16,384      2,000  512.0 KiB      3,393        3,557  959ms
    25           18   2,048      2,000  510.0 KiB      4,796        5,045     3s
    26            8   4,096      2,000  508.0 KiB      5,108        5,460     2s
    27           12   2,048      2,000  500.0 KiB      6,948        7,224     3s
    28            5   4,096      2,000  500.0 KiB      7,642        8,152     2s

    Tested 318 layouts. Each one listed saves the most reads for its time and size.

    """
  with_tool(() => {
    rows = List.filled_by(300, i => "P{i},{1400 + 37 * i % 500},{1 + i % 3}\n").join("")
    write_file("site/catalog.csv", "{catalog_header}PARTS,2,8192,2000,2\n")
    write_file("site/records/PARTS.csv", records_header + rows)
    expect run_command("layouts site PARTS") == CommandResult { stdout: expected }
  })
}

test "a disk that never seeks gains nothing from a larger page" with scenarios {
  with_tool(() => {
    expect not run_command("layouts site ORDERS --seek 0s --transfer 1M").stdout.contains("2,048")
  })
}

test "with no seek and no growth, only the smaller allowed page is listed" with scenarios {
  expected = """
    HISTORY: 70 records (about 70 in 0 months), 269 accesses a day

    layout   groups   page      threshold       size  reads/day  in 0 months   time
    present       2  2,048          1,600   64.0 KiB      1,806        1,806
    1           322  1,024          1,600  343.0 KiB        312          312  100ms
    2           323  1,024  1,073,741,824  342.0 KiB        317          317  100ms
    3           277  1,024          1,024  301.0 KiB        318          318   90ms
    4           222  1,024          1,024  247.0 KiB        319          319   76ms
    5           186  1,024          1,600  210.0 KiB        320          320   67ms
    6           167  1,024          1,600  192.0 KiB        321          321   63ms
    7           144  1,024          1,024  173.0 KiB        327          327   58ms
    8           129  1,024          1,024  162.0 KiB        339          339   56ms
    9           121  1,024          1,600  149.0 KiB        340          340   53ms
    10          121  1,024  1,073,741,824  148.0 KiB        346          346   52ms
    11          108  1,024          1,600  139.0 KiB        347          347   50ms
    12          108  1,024  1,073,741,824  137.0 KiB        351          351   50ms
    13           87  1,024          1,600  121.0 KiB        368          368   46ms
    14           87  1,024  1,073,741,824  119.0 KiB        372          372   45ms
    15           78  1,024          1,600  114.0 KiB        385          385   44ms
    16           78  1,024  1,073,741,824  112.0 KiB        389          389   43ms
    17           56  1,024          1,600   94.0 KiB        390          390   39ms
    18           57  1,024  1,073,741,824   93.0 KiB        401          401   39ms
    19           45  1,024          1,600   83.0 KiB        409          409   36ms
    20           35  1,024          1,024   78.0 KiB        469          469   35ms
    21           25  1,024          1,024   75.0 KiB        491          491   34ms
    22           26  1,024          1,600   74.0 KiB        495          495   34ms
    23           24  1,024          1,600   73.0 KiB        538          538   34ms
    24           19  1,024          1,600   69.0 KiB        568          568   33ms
    25           14  1,024          1,600   67.0 KiB        718          718   32ms
    26           13  1,024          1,600   66.0 KiB        783          783   32ms
    27           10  1,024  1,073,741,824   65.0 KiB        962          962   32ms
    28            5  1,024          1,600   64.0 KiB      1,186        1,186   32ms
    29            6  1,024  1,073,741,824   63.0 KiB      1,696        1,696   32ms

    Tested 194 layouts. Each one listed saves the most reads for its time and size.

    """
  with_sample("{columns},page_sizes\n{history_row},1024 16384\n", () => {
    expect run_command("layouts site HISTORY --seek 0s --months 0")
      == CommandResult { stdout: expected }
  })
}
