// Why a fold's batches and moves add up. None of this is built.

part of fold

// Folding one batch and then another is the same as folding both at once.
proof fn batches_join<T: Sample>(start: Fold, middle: Fold, end: Fold, samples: [T], cut: Int) {
  require 0 <= cut <= samples.size,
    middle.has_folded(start, samples[..cut]),
    end.has_folded(middle, samples[cut..])
  claim end.has_folded(start, samples)

  prove stepped_entries(start.stepper, start.next_sample, samples)
    == stepped_entries(start.stepper, start.next_sample, samples[..cut])
      + stepped_entries(middle.stepper, middle.next_sample, samples[cut..])
}

// Says that a tally has lost the entries `from`, and gained the entries `to`.
spec fn has_moved(tally: Tally, before: Tally, bins: Int, from: [Entry], to: [Entry]) -> Bool {
  tally.has_bins(bins) and before.has_bins(bins) and every bin in 0..bins {
    every measure: Measure {
      tally.total(bin, measure) - before.total(bin, measure)
        == total_of(to, bin, measure) - total_of(from, bin, measure)
    }
  }
}

proof fn none_to_move(
  tally: Tally,
  before: Tally,
  bins: Int,
  from: [Entry],
  to: [Entry],
  done: Int,
) {
  require 0 <= done <= from.size,
    to.size == from.size,
    has_moved(tally, before, bins, from[..done], to[..done])
  require every i in done..from.size { from[i] == to[i] }
  claim has_moved(tally, before, bins, from, to)
}

proof fn Fold.gains_each_once<T: Sample>(self, before: Fold, samples: [T], measure: Measure) {
  require @has_folded(before, samples)
  claim @in_all_bins(measure)
    == before.in_all_bins(measure) + samples.sum(sample => measure.of(sample.widened()))

  spec entries = stepped_entries(before.stepper, before.next_sample, samples)
  bins_share_out(entries, @stepper.bins, measure)
  @first_bins_gain(before, entries, @stepper.bins, measure)
}

proof fn Fold.first_bins_gain(self, before: Fold, entries: [Entry], bins: Int, measure: Measure) {
  require @has_gained(before, entries), 0 <= bins <= @stepper.bins
  decreases bins
  claim @in_first_bins(bins, measure)
    == before.in_first_bins(bins, measure) + total_below(entries, bins, measure)

  if bins > 0 { @first_bins_gain(before, entries, bins - 1, measure) }
  one_more_bin(entries, bins - 1, measure)
}

proof fn Fold.first_bins_are_empty(self, bins: Int) {
  require every bin in 0..@stepper.bins { @total(bin, :count) == 0 }
  decreases bins
  claim @in_first_bins(bins, :count) == 0

  if bins > 0 { @first_bins_are_empty(bins - 1) }
}

spec fn total_below(entries: [Entry], bins: Int, measure: Measure) -> Int {
  entries.sum(entry => if 0 <= entry.bin < bins { measure.of(entry.sample) } else { 0 })
}

proof fn one_more_bin(entries: [Entry], bin: Int, measure: Measure) {
  claim total_below(entries, bin + 1, measure)
    == if bin < 0 {
      0
    } else {
      total_below(entries, bin, measure) + total_of(entries, bin, measure)
    }
}

proof fn bins_share_out(entries: [Entry], bins: Int, measure: Measure) {
  require every entry in entries { 0 <= entry.bin < bins }
  claim total_below(entries, bins, measure) == entries.sum(entry => measure.of(entry.sample))
}

// After a gap, giving a new batch's time leaves a fold just as skipping the gap and adding it
// would.
internal fn Fold.time_is_a_skip<T: Sample>(
  self,
  time: Seconds,
  gap: Int,
  samples: [T],
) -> ProofOnly<Bool> {
  require gap >= 0
  proved require @stepper.names(time, @next_sample + gap)
  proved require @next_sample + gap + max(samples.size, 1) <= @stepper.samples_in_reach
  proved require @folded.are_new(@next_sample + gap, samples.size)
  claim succeeds and result

  var timed = copy self, skipped = copy self
  timed.add_at(time, samples)
  skipped.skip(gap)
  skipped.add(samples)
  proof_only(identical(timed, skipped))
}
