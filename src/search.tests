import ./catalog { Listing }
import ./growth { Percent }
import ./model { Row, Shape }
import ./records { Records }
import ./export

const disk = Drive { seek: 8ms, bytes_per_second: 4 << 20 }

fn study_of(source: Records, present: Layout, growth: Percent = 0) -> Study {
  Layout { groups, page_size, threshold } = present
  Study.new(Listing { name: "F", groups, page_size, threshold, growth }, source, 3)
}

test "every layout that's tested has the model's counts, today and later" {
  present = Layout { groups: 7, page_size: 1024, threshold: 800 }
  file = study_of(model.made_up(40, 1), present, each(0, 20))
  trials = test_layouts(file)
  expect Set.of(trials.map(trial => trial.layout)).size == trials.size > 500
  for trial in trials {
    expect trial.counts == model.counts(file.records.items(), trial.layout)
    expect trial.grown_reads == model.counts(file.grown, trial.layout).reads
  }
}

test "a crowded file is brought close to one read for each access" {
  file = study_of(model.made_up(400, 1), Layout { groups: 3, page_size: 2048, threshold: 1600 })
  best = search(file, disk).rebuilds[0].after
  expect file.present.counts.reads > 5 * file.records.accesses
  expect best.counts.reads < file.records.accesses * 11 / 10
}

test "a file that can't be bettered gets no rebuild" {
  present = Layout { groups: 1, page_size: 512, threshold: 400 }
  rows = each("", "a,10,5\nb,10,5\n", "idle,100000,0\n")
  file = study_of(export.parse("key,length,accesses\n{rows}"), present)
  expect search(file, disk).rebuilds.is_empty()
}

test "a file that's fine today is enlarged for its growth" {
  present = Layout { groups: 1, page_size: 512, threshold: 400 }
  file = study_of(export.parse("key,length,accesses\na,200,5\nb,200,5\n"), present, 100)
  best = search(file, disk).rebuilds[0].after
  expect best.grown_reads == 10 < file.present.grown_reads
}
