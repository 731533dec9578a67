// What the search's proof says of a field and its passes.
part of search

spec fn Field.is_of(self, file: Study) -> Bool {
  @counted.is_of(file.records)
    and @split_numbers.size == @guesses.size
    and every number, guess in @guesses {
      @splits.get(@split_numbers[number]) is some(split)
        and is_split_for(@counted, split, guess.layout, file.records)
    }
}

spec fn Field.has_pass(self, pass: Pass) -> Bool {
  @guesses.get(pass.number)?.layout == pass.layout
}

spec fn Field.are_new(self, passes: [Pass]) -> Bool {
  every pass in passes {
    @has_pass(pass) and pass == Pass { layout: pass.layout, number: pass.number }
  }
}

spec fn Field.are_finished(self, passes: [Pass], file: Study) -> Bool {
  @is_of(file) and every pass in passes { @has_pass(pass) and file.is_finished(pass) }
}

proof fn lower_counts_are_no_worse(other: Rebuild, bound: Trial) {
  require bound.layout == other.after.layout, bound.grown_reads <= other.after.grown_reads
  require bound.counts.primary == other.after.counts.primary,
    bound.counts.separate == other.after.counts.separate
  require bound.counts.overflow <= other.after.counts.overflow,
    bound.counts.reads <= other.after.counts.reads
  claim Rebuild.of(other.timing, other.before, bound) is some(best)
    and offer_of(best).is_no_worse_than(offer_of(other))

  drive.more_pages_take_longer(
    other.timing.drive, bound.counts, other.after.counts, bound.layout.page_size,
  )
}
