// Makes up some sites, works out in the plainest way what the reports should say, and compares the
// built program's with that. The sites are large enough for the vector code, the buckets, the parts
// and the threads. Neither this nor worked_out/ imports anything from src/.
import exec { any_argument }
import io
import system
import ./worked_out/answers { Cost, File, Rebuild, Site, Study }
import ./worked_out/checks { Plan, check_list, check_that }
import ./worked_out/made_up { Rules }
import ./worked_out/reports

// Saves the files for the program to read, and returns what it should find in them.
fn set_up(studies: [Study], changeover_micros: Int = 0) -> Site {
  sources = studies.map(study => study.source)
  io.make_folders("site/records", durable: false)
  io.save("site/catalog.csv", made_up.catalog_of(sources), durable: false)
  for source in sources {
    io.save("site/records/{source.name}.csv", source.export, durable: false)
  }

  Site.new(studies, changeover_micros)
}

// Returns what the program prints. With no changeover, that option is left out.
fn run(site: Site, cores: Int, command: Str) -> Text {
  program = Env.get("PROGRAM") else panic("PROGRAM isn't set")
  var words = ["STET_CORES={cores}", "{program}"].list() + command.words().map(word => "{word}")
  if site.changeover_micros > 0 { words.extend(["--changeover", "{site.changeover_micros}us"]) }
  exec.output("env -- {any_argument(words)}", timeout: 120s)
}

fn check_layouts(site: Site) {
  for file in site.files {
    check_list(file, reports.read_layouts(run(site, 4, "layouts site {file.name}")))
  }
}

fn check_plan(site: Site, minutes: Int, megabytes: Int, at_once: Int) {
  command = "plan site --window {minutes}m --disk {megabytes}M"
  report = run(site, 4, command)
  check_that(run(site, 1, command) == report, "the plan depends on the number of cores")

  limit = Cost { micros: minutes * 60_000_000, bytes: megabytes << 20 }
  Plan.new(site, limit, reports.read_plan(report)).check(at_once)
}

fn least_bytes(files: [File]) -> Int {
  files.sum(file => file.best.map(best => best.cost.bytes).min() else panic("it's slow"))
}

fn check_plain_site(studies: [Study]) {
  first_four = set_up(studies[..4])
  for minutes in [5, 10, 20] { check_plan(first_four, minutes, 150, 4) }

  site = set_up(studies)
  check_layouts(site)
  check_plan(site, 15, 150, 3)
  check_plan(site, 40, 600, 3)
}

// So few groups are too full for the vector code. On a tight disk, only crowded layouts fit.
fn check_overflowed_site() {
  var studies = List<Study>()
  for rank in 1..=2 {
    var source = made_up.draw(rank)
    source.present.groups = rank
    studies.push(Study.new(source))

    site = set_up(studies)
    check_layouts(site)
    check_plan(site, 600, least_bytes(site.files).ceil_div(1 << 20), rank)
  }
}

// Each file has been given one of its better layouts already, so some have little left to save.
fn check_rebuilt_site(studies: [Study]) {
  var rebuilt = List<Study>()
  for i, file in Site.new(studies, 0).files {
    var source = copy studies[i].source
    source.present = file.best[file.best.size * (source.rank % 4) / 8].after.layout
    rebuilt.push(Study.new(source))
  }

  site = set_up(rebuilt)
  for megabytes in [6, 600] { check_plan(site, 60, megabytes, 3) }
}

// Each file has a limit, and the night has little more than the files that must be rebuilt need.
fn check_ruled_site(take studies: List<Study>, changeover_micros: Int) {
  for i, free in Site.new(studies, changeover_micros).files {
    studies[i].source.rules = rules_for(studies[i].source.rank, free.best)
  }

  site = set_up(studies, changeover_micros)
  check_layouts(site)

  musts = site.files.filter(file => file.is_must())
  micros = musts.sum(file => file.best.map(best => best.cost.micros).max() else panic("it's slow"))
  for spare in [0, 2, 10] {
    check_plan(site, micros.ceil_div(60_000_000), least_bytes(musts).ceil_div(1 << 20) + spare, 3)
  }
}

// `free` has the file's best rebuilds when it has no rules. Its limit is meant to rule some out.
fn rules_for(rank: Int, free: [Rebuild]) -> Rules {
  quickest = free.min_by(best => best.cost.micros) else panic("it's slow")
  var rules = Rules { rebuild: ["", "must", "", "never", "must"][rank % 5] }
  match rank % 3 {
    0 => rules.page_sizes = [4096, 2048]
    1 => rules.max_size = free[free.size / 2].cost.bytes
    else => rules.max_micros = (quickest.cost.micros + free[0].cost.micros) / 2
  }

  rules
}

fn main() {
  studies = List.filled_by(40, i => Study.new(made_up.draw(i + 1)))
  check_plain_site(studies)
  check_overflowed_site()

  smallest = studies.last_items(12)
  check_rebuilt_site(smallest)
  for changeover_micros in [0, 45_300_001] { check_ruled_site(smallest.list(), changeover_micros) }
}
