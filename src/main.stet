// The command line. This is the only module that reads files or prints.
import cli
import cores
import io
import parallel
import system
import ./byte_count { ByteCount }
import ./catalog { Listing }
import ./drive { Drive, Rate, Seek }
import ./export
import ./growth { Months }
import ./layout { Groups, Layout, PageSize, Threshold }
import ./plan { Allowance, Plan, Window }
import ./rebuild { Rebuild }
import ./replica { Measured }
import ./records { Records }
import ./report
import ./schedule
import ./search { Findings }
import ./study { Study }

// Plans the rebuilds of overflowing hashed files. DIR holds catalog.csv and records/NAME.csv.
data Options {
  months: Months = 3,  // how many months of growth to plan for
  seek: Seek = 8ms,  // how long the system's disk takes to reach a page
  transfer: Transfer = ByteCount { bytes: 4 << 20 },  // how much that disk moves in a second
  command: Command,
}

type Transfer = ByteCount where Rate.of(it.bytes) is not none, "has to be from 1000 to 1T"

type Command =
  | plan(dir: cli.File, Night)  // choose tonight's rebuilds, and confirm them on copies
  | layouts(dir: cli.File, name: Text)  // list the best layouts for one file
  | simulate(dir: cli.File, name: Text, Changes)  // rebuild a copy of one file in a layout of yours

data Night {
  window: Window,   // the time for tonight's rebuilds, such as 1h30m
  disk: ByteCount,  // the free space for the new files, such as 500M
}

data Changes {
  groups: Groups?,        // the number of groups, if it's to change
  page_size: PageSize?,   // the bytes in a page, if that's to change
  threshold: Threshold?,  // the length above which a record is stored separately, if it's to change
}

Options is cli.Cli { transfer as "--transfer SIZE", command as "COMMAND" }
Night is cli.Cli { window as "--window TIME", disk as "--disk SIZE" }
Changes is cli.Cli

type BadInput { message: Text }

fn read_catalog(dir: Path) -> List<Listing> {
  text = io.read_text("{dir}/catalog.csv") catch e { fail BadInput { message: e.unquoted() } }
  catalog.parse(text) catch e { fail BadInput { message: "catalog.csv: {e}" } }
}

// Reads an export a piece at a time. Returns none if it isn't an ordinary file, if it changes
// meanwhile or if anything is wrong with it. Reading it whole then deals with that, or words it.
fn stream_records(path: Path) -> Records? {
  {
    stat = try io.stat(path)
    if stat.kind is not :file { return none }
    file = io.open(path)
    file.fail_if_changed(() => {
      export.read_from(stat.size, (at, edit into) => file.read_at(at, edit into))
    })
  } catch _ {
    none
  }
}

fn export_path(dir: Path, name: Str) -> Path { "{dir}/records/{name}.csv" }

fn read_records(dir: Path, name: Str) -> Records {
  path = export_path(dir, name)
  stream_records(path) else {
    text = io.read_text(path) catch e { fail BadInput { message: e.unquoted() } }
    export.parse(text) catch e { fail BadInput { message: "records/{name}.csv: {e}" } }
  }
}

fn read_study(dir: Path, listing: Listing, months: Months) -> Study {
  source = read_records(dir, listing.name)
  Study.new(listing, source, months) catch e { fail BadInput { message: "{listing.name}: {e}" } }
}

fn read_named_study(dir: Path, name: Str, months: Months) -> Study {
  listings = read_catalog(dir)
  listing = listings.first_where(listing => listing.name == name)
    else fail BadInput { message: "catalog.csv doesn't list \"{name}\"" }
  read_study(dir, listing, months)
}

// A file's records are kept only if it could be rebuilt tonight.
type Examined { findings: Findings, source: Records? }

fn examine(
  dir: Path,
  listing: Listing,
  months: Months,
  drive: Drive,
  allowance: Allowance,
) -> Examined {
  file = read_study(dir, listing, months)
  findings = search.search(file, drive)
  could_fit = findings.rebuilds.any(rebuild => allowance.covers(rebuild))
  Examined { findings, source: if could_fit { file.into_records() } else { none } }
}

// An export that can't be looked at is refused when it's read.
fn export_size(dir: Path, name: Str) -> Int {
  stat = io.stat(export_path(dir, name)) catch _ { return 0 }
  stat?.size else 0
}

// Huge pages speed up a large site, and only cost a small one memory.
const large_export_bytes = 4 << 20

type Outcome = examined(Examined) | refused(BadInput)

// The largest files go first, so that the cores finish together. But the mistake that's reported
// is the first in the catalog's order.
fn examine_all(
  dir: Path,
  listings: [Listing],
  months: Months,
  drive: Drive,
  allowance: Allowance,
) -> List<Examined> {
  sizes = listings.map(listing => export_size(dir, listing.name))
  if sizes.any(size => size > large_export_bytes) { cores.use_huge_pages() }
  var outcomes = cores.map(schedule.order_of(sizes), i => {
    file = examine(dir, listings[i], months, drive, allowance) catch e {
      return (i, Outcome.refused(e))
    }

    (i, Outcome.examined(file))
  })

  outcomes.sort_by_int(outcome => outcome.0)
  var examined = List<Examined>()
  for outcome in take outcomes {
    match take outcome.1 {
      :examined(file) => examined.push(file)
      :refused(mistake) => fail mistake
    }
  }

  examined
}

fn Examined.confirm(self, name: Str, slot: Rebuild?) -> Measured? {
  rebuild = try slot
  source = @source else panic("a rebuild that's chosen could fit")
  study.confirm(name, source, rebuild.before, rebuild.after)
}

fn plan_night(dir: Path, months: Months, drive: Drive, night: Night) -> Text {
  allowance = Allowance { window: night.window, disk_bytes: night.disk.bytes }
  listings = read_catalog(dir)
  files = examine_all(dir, listings, months, drive, allowance)
  findings = files.map(file => file.findings)
  draft = plan.draft(findings, allowance)

  // The final choice takes one core a while, and seldom changes much. So meanwhile the others make
  // the copies for the first choice.
  first = Plan.new(findings, allowance, draft.first_choice())
  (choice, early) = parallel.both_complete(
    () => draft.final_choice(),
    () => parallel.filled_by(
      files.size,
      i => files[i].confirm(listings[i].name, first.rebuilds[i]),
    ),
  )

  chosen = Plan.new(findings, allowance, choice)
  measured = parallel.filled_by(files.size, i => {
    if chosen.rebuilds[i] == first.rebuilds[i] { return early[i] }
    files[i].confirm(listings[i].name, chosen.rebuilds[i])
  })

  report.night(listings, months, findings, chosen, measured)
}

fn simulate_rebuild(file: Study, changes: Changes) -> Text {
  present = file.present
  (before, after) = file.compare(Layout {
    groups: changes.groups else present.groups,
    page_size: changes.page_size else present.page_size,
    threshold: changes.threshold else present.threshold,
  })

  report.simulation(file, before, after, study.confirm(file.name, file.records, before, after))
}

fn run(options: Options) -> Text {
  months = options.months
  drive = Drive { seek: options.seek, bytes_per_second: options.transfer.bytes }
  match options.command {
    :plan(dir, night) => plan_night(dir.path(), months, drive, night)
    :layouts(dir, name) => {
      file = read_named_study(dir.path(), name, months)
      report.layouts(file, search.search(file, drive))
    }
    :simulate(dir, name, changes) =>
      simulate_rebuild(read_named_study(dir.path(), name, months), changes)
  }
}

fn main() -> u8 {
  options = cli.read<Options>("hashplan") catch e { return cli.report(e) }
  output = run(options) catch e {
    return io.report(2, "hashplan: {system.unquoted_line(e.message)}")
  }

  io.write_stdout(output) catch e { return io.report(3, "hashplan: output was lost: {e}") }

  0
}
