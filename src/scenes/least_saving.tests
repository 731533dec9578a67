// Unless it's a must, a plan only rebuilds a file to save 5% of its reads.
import server/scenarios { CommandResult, run_command, write_file }
import ./tool { catalog_header, columns, no_plan, records_header, with_tool }

test "a rebuild has to save 5% of its file's reads, unless it's a must" with scenarios {
  listings = """
    {columns},rebuild,page_sizes
    EXACT,1,512,400,0,,
    UNDER,1,512,400,0,,
    LIMITED,1,512,400,0,,1024
    FORCED,1,512,400,0,must,

    """
  expected = """
    Rebuild 2 of 4 files tonight.

    file    layout   groups   page  threshold     size  reads/day  in 3 months  time
    EXACT   present       1    512        400  1.0 KiB         20           20
            rebuilt       1  1,024        400  1.0 KiB         19           19   9ms
    FORCED  present       1    512        400  1.0 KiB         21           21
            rebuilt       1  1,024        400  1.0 KiB         20           20   9ms

    left alone  because
    UNDER       no better tested layout that fits saves 5% of its reads
    LIMITED     no better tested layout within its limits that fits saves 5% of its reads

    time         17ms of 1h00m00s
    disk         2.0 KiB of 1.0 MiB
    reads/day    from 83 to 81 (2.4% fewer)
    in 3 months  from 83 to 81 (2.4% fewer)
    search       the best choice among 82 layouts

    rebuilt copy  counts     primary  overflow  separate  reads/day
    EXACT         predicted        1         0         0         19
                  measured         1         0         0         19
    FORCED        predicted        1         0         0         20
                  measured         1         0         0         20

    The copies match the predictions, and every record survived.

    """
  with_tool(() => {
    write_file("site/catalog.csv", listings)
    write_file("site/records/EXACT.csv", "{records_header}A,300,18\nC,300,1\n")
    for name in ["UNDER", "LIMITED", "FORCED"] {
      write_file("site/records/{name}.csv", "{records_header}A,300,19\nC,300,1\n")
    }

    expect run_command("plan site --window 1h --disk 1M") == CommandResult { stdout: expected }
    expect run_command("plan site --window 1h --disk 1023") == no_plan(
      "FORCED must be rebuilt, but no better tested layout fits the time and disk, even by itself"
    )
  })
}

test "a file is left alone if the only layouts that fit save too little" with scenarios {
  expected = """
    Rebuild 0 of 1 file tonight.

    left alone  because
    STOCK       no better tested layout that fits saves 5% of its reads

    """
  rows = """
    S0,378,5 S1,243,90 S2,74,20 S3,187,1 S4,140,1 S5,250,20 S6,186,20 S7,338,1 S8,353,2 S9,66,2
    S10,268,5 S11,153,20 S12,141,1 S13,131,90 S14,376,20 S15,124,2 S16,60,1 S17,167,2 S18,144,2
    S19,208,5 S20,161,90 S21,380,2 S22,153,2 S23,256,5
    """
  with_tool(() => {
    write_file("site/catalog.csv", "{catalog_header}STOCK,5,1024,800,2\n")
    write_file("site/records/STOCK.csv", "{records_header}{rows.replace(" ", "\n")}\n")
    expect run_command("plan site --window 1h --disk 12287") == CommandResult { stdout: expected }
    expect run_command("plan site --window 1h --disk 12288").stdout.starts_with("Rebuild 1 of 1")
  })
}

test "layouts still lists a rebuild that saves under 5%" with scenarios {
  expected = """
    UNDER: 2 records (about 2 in 3 months), 20 accesses a day

    layout   groups   page  threshold     size  reads/day  in 3 months  time
    present       1    512        400  1.0 KiB         21           21
    1             1  1,024        400  1.0 KiB         20           20   9ms

    Tested 25 layouts. Each one listed saves the most reads for its time and size.

    """
  with_tool(() => {
    write_file("site/catalog.csv", "{catalog_header}UNDER,1,512,400,0\n")
    write_file("site/records/UNDER.csv", "{records_header}A,300,19\nC,300,1\n")
    expect run_command("layouts site UNDER") == CommandResult { stdout: expected }
    expect run_command("plan site --window 1h --disk 1023").stdout
      .ends_with("no better tested layout fits the time and disk, even by itself\n")
  })
}
