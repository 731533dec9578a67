// The command line. This is the only module that prints.
import cli
import io
import system
import ./byte_count { ByteCount }
import ./drive { Drive, Rate, Seek }
import ./examined { Confirmed }
import ./growth { Months }
import ./knapsack/feasibility { NoWay }
import ./layout { Groups, Layout, PageSize, Threshold }
import ./obedience { obeys_catalog }
import ./plan { Allowance, Window }
import ./planner { Unfit }
import ./report
import ./search
import ./site { BadInput }
import ./study { Study }
import ./survey
import ./timing { Changeover, Timing }

// Plans the rebuilds of overflowing hashed files. DIR holds catalog.csv and records/NAME.csv.
data Options {
  months: Months = 3,  // how many months of growth to plan for
  seek: Seek = 8ms,  // how long the system's disk takes to reach a page
  transfer: Transfer = ByteCount { bytes: 4 << 20 },  // how much that disk moves in a second
  changeover: Changeover = 0s,  // how long it takes to stop and start a file's programs, up to 1h
  command: Command,
}

type Transfer = ByteCount where Rate.of(it.bytes) is not none, "has to be from 1000 to 1T"

type Command =
  | plan(dir: cli.File, Night)  // choose tonight's rebuilds, and confirm them on copies
  | layouts(dir: cli.File, name: Text)  // list the best layouts for one file
  | simulate(dir: cli.File, name: Text, Changes)  // rebuild a copy of one file in a layout of yours

data Night {
  window: Window,   // the time for tonight's rebuilds, such as 1h30m
  disk: ByteCount,  // the free space for the new files, such as 500M
}

data Changes {
  groups: Groups?,        // the number of groups, if it's to change
  page_size: PageSize?,   // the bytes in a page, if that's to change
  threshold: Threshold?,  // the length above which a record is stored separately, if it's to change
}

Options is cli.Cli { transfer as "--transfer SIZE", command as "COMMAND" }
Night is cli.Cli { window as "--window TIME", disk as "--disk SIZE" }
Changes is cli.Cli

type NoPlan { message: Text }

fn plan_night(dir: Path, months: Months, timing: Timing, night: Night) -> Text {
  claim before report.night(_, _, tonight) {
    any site.read_catalog(_) returned listings { obeys_catalog(tonight.plan.rebuilds, listings) }
  }

  claim before report.night(_, _, tonight) {
    tonight.plan.has_timing(timing) and tonight.plan.allowance.window == night.window
  }

  allowance = Allowance { window: night.window, disk_bytes: night.disk.bytes }
  files = survey.examine_all(dir, site.read_catalog(dir), months, timing, allowance)
  tonight = Confirmed.new(files, allowance) catch e {
    message: Text = match e {
      Unfit(unfit) => report.unfit(files[unfit.at], allowance)
      NoWay(reason) => report.no_way(reason)
    }

    fail NoPlan { message }
  }

  report.night(files, months, tonight)
}

fn simulate_rebuild(file: Study, changes: Changes) -> Text {
  present = file.present
  (before, after) = file.compare(Layout {
    groups: changes.groups else present.groups,
    page_size: changes.page_size else present.page_size,
    threshold: changes.threshold else present.threshold,
  })

  report.simulation(file, before, after, study.confirm(file.name, file.records, before, after))
}

fn run(options: Options) -> Text {
  // Every rebuild that's shown was timed with the changeover that was asked for.
  claim before plan_night(_, _, given, _) { given.changeover == options.changeover }
  claim before report.layouts(_, findings) {
    every found in findings.rebuilds { found.timing.changeover == options.changeover }
  }

  months = options.months
  drive = Drive { seek: options.seek, bytes_per_second: options.transfer.bytes }
  timing = Timing { drive, changeover: options.changeover }

  match options.command {
    :plan(dir, night) => plan_night(dir.path(), months, timing, night)
    :layouts(dir, name) => {
      file = site.read_named_study(dir.path(), name, months)
      report.layouts(file, search.search(file, timing, file.rules.limits_alone()))
    }
    :simulate(dir, name, changes) =>
      simulate_rebuild(site.read_named_study(dir.path(), name, months), changes)
  }
}

fn main() -> u8 {
  options = cli.read<Options>("hashplan") catch e { return cli.report(e) }
  output = run(options) catch e {
    return match e {
      NoPlan(why) => io.report(1, "hashplan: {system.unquoted_line(why.message)}")
      BadInput(mistake) => io.report(2, "hashplan: {system.unquoted_line(mistake.message)}")
    }
  }

  io.write_stdout(output) catch e { return io.report(3, "hashplan: output was lost: {e}") }

  0
}
