// How a plan's changeovers add up.
part of plan

proof fn changeovers_are_a_part(rebuilds: [Rebuild?]) {
  decreases rebuilds.size
  claim rebuilds.sum(changeover_of) + rebuilds.sum(passes_of) == rebuilds.sum(micros_of)
  claim rebuilds.sum(changeover_of) >= 0 and rebuilds.sum(passes_of) >= 0

  if rebuilds.size > 0 { changeovers_are_a_part(rebuilds[1..]) }
}

proof fn one_changeover_each(rebuilds: [Rebuild?], timing: Timing) {
  decreases rebuilds.size

  spec each_takes = timing.changeover.micros()
  claim if (every slot in rebuilds { slot is none or changeover_of(slot) == each_takes }) {
    rebuilds.sum(changeover_of) == rebuilds.count(slot => slot is not none) * each_takes
  }

  if rebuilds.size > 0 { one_changeover_each(rebuilds[1..], timing) }
}
