// What the scenes share. A scene runs the real main on a simulated machine, and each of the other
// files in this folder has the scenes for one command or one rule.
import server/scenarios { CommandResult, write_file }
import ../main
import ../sample

pub const columns = "name,groups,page_size,threshold,growth"
pub const catalog_header = "{columns}\n"
pub const counted_header = "{columns},records\n"
pub const ruled_header = "{columns},page_sizes,max_size,max_time,rebuild\n"
pub const records_header = "key,length,accesses\n"

pub const tiny_orders_row = "ORDERS,1,512,2000,0"

// Runs a scene on a tiny site. In its ORDERS, the long record comes first in the only group, and
// pushes the busy one to page 3.
pub fn with_tool(scene: fn()) {
  scenarios.run(
    main.main,
    autostart: false,
    files: [
      ("site/catalog.csv", "{catalog_header}{tiny_orders_row}\nEMPTY,3,1024,800,5\n"),
      ("site/records/ORDERS.csv", "{records_header}a,50,100\nabc,1008,1\n"),
      ("site/records/EMPTY.csv", records_header),
    ],
    scene,
  )
}

// Runs a scene on the sample's exports, with this catalog.
pub fn with_sample(listings: Str, scene: fn()) {
  with_tool(() => {
    write_file("site/catalog.csv", listings)
    for (name, text) in sample.exports() { write_file("site/records/{name}.csv", text) }
    scene()
  })
}

// Returns a command line for each of the three commands. They all read this file's export.
pub fn commands_on(name: Str) -> List<Text> {
  ["plan site --window 1h --disk 1M", "layouts site {name}", "simulate site {name}"]
}

pub fn refusal(message: Str) -> CommandResult {
  CommandResult { exit_code: 2, stderr: "hashplan: {message}\n" }
}

pub fn cut_short(file: Str) -> CommandResult {
  refusal("{file}: the last line has no line break, so it may be cut short")
}

pub fn no_plan(message: Str) -> CommandResult { CommandResult { ..refusal(message), exit_code: 1 } }
