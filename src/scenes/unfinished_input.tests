// Input is refused if its last line is unfinished, and so is an export that changes while it's
// read.
import sim
import server/scenarios { CommandResult, run_command, write_file }
import ../sample { codes_row }
import ./tool {
  catalog_header, columns, commands_on, counted_header, cut_short, records_header, refusal,
  ruled_header, tiny_orders_row, with_tool,
}

// Runs a command again and again, with ORDERS changed before each of its file operations in turn,
// and at last with no change. Returns what it gave each time.
fn results_if_changed(command: Str, before: [u8], after: [u8]) -> List<CommandResult> {
  var results = List<CommandResult>()
  loop {
    write_file("site/records/ORDERS.csv", before)
    (result, change) = sim.pause_at_file_operation(
      results.size + 1,
      1m,
      () => run_command(command),
      _ => {
        scenarios.main_host().edit_disk(disk => disk.write_file("site/records/ORDERS.csv", after))
      },
    )

    results.push(result)
    if change is none { return results }
  }
}

test "an export with no last line break is refused, even if its count is right" with scenarios {
  with_tool(() => {
    write_file("site/catalog.csv", "{counted_header}{codes_row},3\n")
    write_file("site/records/CODES.csv", "{records_header}A,300,5\nB,300,7\nC,300,9")
    expect run_command("plan site --window 1h --disk 1M") == cut_short("records/CODES.csv")
  })
}

test "a catalog that's cut just before its last never is refused" with scenarios {
  with_tool(() => {
    write_file("site/catalog.csv", "{columns},rebuild\n{codes_row},")
    write_file("site/records/CODES.csv", "{records_header}A,300,5\nB,300,7\nC,300,9\n")
    expect run_command("plan site --window 1h --disk 1M") == cut_short("catalog.csv")
  })
}

test "no command reports on a catalog or an export that's cut inside a line" with scenarios {
  command = each(commands_on("ORDERS"))
  (file, whole) = each(
    ("catalog.csv", "{ruled_header}{tiny_orders_row},,,,\nEMPTY,1,512,0,0,,,,never\n"),
    ("catalog.csv", "{columns},note\r\n{tiny_orders_row},\"a\r\nb\"\r\n"),
    ("records/ORDERS.csv", "{records_header}a,50,100\nabc,1008,2500\n"),
    ("records/ORDERS.csv", "length,accesses,key\r\n50,100,a\r\n\r\n7,2,\"b\r\nb\"\r\n9,1,abc\r\n"),
  )

  with_tool(() => {
    for size in 0..whole.size {
      left = whole[..size]
      if left.ends_with("\n") and left.count("\"") % 2 == 0 { continue }
      write_file("site/{file}", left)
      cut = run_command(command)
      expect (left, cut.exit_code, cut.stdout) == (left, 2, "") and cut.stderr.contains(file)
    }

    write_file("site/{file}", whole)
    expect run_command(command).exit_code == 0
  })
}

// A change comes before the export is read, while it is, or after. `whole` takes three pieces.
test "whenever an export changes, it's either refused for that or read unchanged" with scenarios {
  command = each(commands_on("ORDERS"))
  rows = List.filled_by(70, i => "{i},300,1,{"x".repeat(4000)}\n").join("")
  whole = "key,length,accesses,note\n{rows}"
  (before, after) = each(
    (whole, "{whole}more,300,1,\n"),
    (whole, whole.replace(",300,1,", ",400,2,")),
    (whole, records_header),
    ("", whole),
    ("{records_header}a,50,100\n", "{records_header}a,50,100\nabc,1008,1\n"),
    ("{whole}more,3", "{whole}more,300,1,\n"),
    (whole.replace("\n7,300", "\n7,3x0"), whole),
    (whole.replace("\n7,300", "\n8,300"), whole.replace("\n7,300", "\n7,3x0")),
  )

  with_tool(() => {
    write_file("site/catalog.csv", "{catalog_header}{tiny_orders_row}\n")
    var results = results_if_changed(command, before, after)
    results.dedup()

    write_file("site/records/ORDERS.csv", before)
    as_it_was = run_command(command)
    write_file("site/records/ORDERS.csv", after)
    changed = refusal("records/ORDERS.csv: it changed while it was being read")
    expect results == [run_command(command), changed, as_it_was]
  })
}
