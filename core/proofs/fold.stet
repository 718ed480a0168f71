// The terms of a fold's claims, and why its batches and moves add up. None of this is built.

part of fold

// The count or the sum of the samples that a bin has so far.
internal spec fn Fold.total(self, bin: Int, measure: Measure) -> Int {
  require 0 <= bin < @stepper.bins

  @tally.total(bin, measure)
    + if @rows is some(rows) { total_of(rows.entries(), bin, measure) } else { 0 }
}

spec fn Fold.in_all_bins(self, measure: Measure) -> Int { @in_first_bins(@stepper.bins, measure) }

// Says that the bins' counts add up to the number of different samples that have been folded.
spec fn Fold.counts_each_once(self) -> Bool {
  @in_all_bins(:count) == @folded.count_below(@stepper.samples_in_reach)
}

spec fn Fold.in_first_bins(self, bins: Int, measure: Measure) -> Int {
  decreases bins

  if 0 < bins <= @stepper.bins {
    @in_first_bins(bins - 1, measure) + @total(bins - 1, measure)
  } else {
    0
  }
}

// Puts each sample, from number `first` on, in the one bin that stepping gives its number.
spec fn stepped_entries<T: Sample>(stepper: Stepper, first: Int, samples: [T]) -> [Entry] {
  range_list(0, samples.size)
    .map(i => Entry { sample: samples[i].widened(), bin: stepper.bin_of(first + i) })
}

// Says that each bin has what it had before, and just these entries more.
spec fn Fold.has_gained(self, before: Fold, entries: [Entry]) -> Bool {
  identical(@stepper, before.stepper) and every bin in 0..@stepper.bins {
    every measure: Measure {
      @total(bin, measure) == before.total(bin, measure) + total_of(entries, bin, measure)
    }
  }
}

spec fn Fold.has_folded<T: Sample>(self, before: Fold, samples: [T]) -> Bool {
  @next_sample == before.next_sample + samples.size
    and @has_gained(before, stepped_entries(before.stepper, before.next_sample, samples))
}

// Says that the span has grown to take in the next `count` samples.
spec fn Fold.has_spanned(self, before: Fold, count: Int) -> Bool {
  @has_spanned_from(before, before.next_sample, count)
}

spec fn Fold.has_spanned_from(self, before: Fold, first: Int, count: Int) -> Bool {
  last = first + count - 1
  identical(@stepper, before.stepper)
    and @next_sample == first + count
    and if count == 0 {
      @folded.span == before.folded.span
    } else {
      @folded.span is some(span)
        and span.first == min(first, before.folded.span?.first else first)
        and span.last == max(last, before.folded.span?.last else last)
    }
}

// Folding one batch and then another is the same as folding both at once.
proof fn batches_join<T: Sample>(start: Fold, middle: Fold, end: Fold, samples: [T], cut: Int) {
  require 0 <= cut <= samples.size,
    middle.has_folded(start, samples[..cut]),
    end.has_folded(middle, samples[cut..])
  claim end.has_folded(start, samples)

  prove stepped_entries(start.stepper, start.next_sample, samples)
    == stepped_entries(start.stepper, start.next_sample, samples[..cut])
      + stepped_entries(middle.stepper, middle.next_sample, samples[cut..])
}

// Says that a tally has lost the entries `from`, and gained the entries `to`.
spec fn has_moved(tally: Tally, before: Tally, bins: Int, from: [Entry], to: [Entry]) -> Bool {
  tally.has_bins(bins) and before.has_bins(bins) and every bin in 0..bins {
    every measure: Measure {
      tally.total(bin, measure) - before.total(bin, measure)
        == total_of(to, bin, measure) - total_of(from, bin, measure)
    }
  }
}

proof fn none_to_move(
  tally: Tally,
  before: Tally,
  bins: Int,
  from: [Entry],
  to: [Entry],
  done: Int,
) {
  require 0 <= done <= from.size,
    to.size == from.size,
    has_moved(tally, before, bins, from[..done], to[..done])
  require every i in done..from.size { from[i] == to[i] }
  claim has_moved(tally, before, bins, from, to)
}

proof fn Fold.gains_each_once<T: Sample>(self, before: Fold, samples: [T], measure: Measure) {
  require @has_folded(before, samples)
  claim @in_all_bins(measure)
    == before.in_all_bins(measure) + samples.sum(sample => measure.of(sample.widened()))

  spec entries = stepped_entries(before.stepper, before.next_sample, samples)
  bins_share_out(entries, @stepper.bins, measure)
  @first_bins_gain(before, entries, @stepper.bins, measure)
}

proof fn Fold.first_bins_gain(self, before: Fold, entries: [Entry], bins: Int, measure: Measure) {
  require @has_gained(before, entries), 0 <= bins <= @stepper.bins
  decreases bins
  claim @in_first_bins(bins, measure)
    == before.in_first_bins(bins, measure) + total_below(entries, bins, measure)

  if bins > 0 { @first_bins_gain(before, entries, bins - 1, measure) }
  one_more_bin(entries, bins - 1, measure)
}

proof fn Fold.first_bins_are_empty(self, bins: Int) {
  require every bin in 0..@stepper.bins { @total(bin, :count) == 0 }
  decreases bins
  claim @in_first_bins(bins, :count) == 0

  if bins > 0 { @first_bins_are_empty(bins - 1) }
}

spec fn total_below(entries: [Entry], bins: Int, measure: Measure) -> Int {
  entries.sum(entry => if 0 <= entry.bin < bins { measure.of(entry.sample) } else { 0 })
}

proof fn one_more_bin(entries: [Entry], bin: Int, measure: Measure) {
  claim total_below(entries, bin + 1, measure)
    == if bin < 0 {
      0
    } else {
      total_below(entries, bin, measure) + total_of(entries, bin, measure)
    }
}

proof fn bins_share_out(entries: [Entry], bins: Int, measure: Measure) {
  require every entry in entries { 0 <= entry.bin < bins }
  claim total_below(entries, bins, measure) == entries.sum(entry => measure.of(entry.sample))
}

// After a gap, giving a new batch's time leaves a fold just as skipping the gap and adding it
// would.
internal fn Fold.time_is_a_skip<T: Sample>(
  self,
  time: Seconds,
  gap: Int,
  samples: [T],
) -> ProofOnly<Bool> {
  require gap >= 0
  proved require @stepper.names(time, @next_sample + gap)
  proved require @next_sample + gap + max(samples.size, 1) <= @stepper.samples_in_reach
  proved require @folded.are_new(@next_sample + gap, samples.size)
  claim succeeds and result

  var timed = copy self, skipped = copy self
  timed.add_at(time, samples)
  skipped.skip(gap)
  skipped.add(samples)
  proof_only(identical(timed, skipped))
}

// Two batches leave the same span, and so the same smear, as one that has all of their samples.
internal proof fn Fold.batches_keep_smear(
  self,
  whole: Fold,
  middle: Fold,
  split: Fold,
  sizes: (Size, Size),
) {
  require whole.has_spanned(self, sizes.0 + sizes.1)
  require middle.has_spanned(self, sizes.0), split.has_spanned(middle, sizes.1)
  claim split.has_spanned(self, sizes.0 + sizes.1) and split.folded.span == whole.folded.span
  claim (split.smear() catch _ { none }) == (whole.smear() catch _ { none })
}

// Two batches with times leave the same span, and so the same smear, in either order. Each is given
// as the number of its first sample, and its size.
internal proof fn Fold.order_keeps_smear(
  self,
  a: (Int, Size),
  b: (Int, Size),
  after_a: Fold,
  after_ab: Fold,
  after_b: Fold,
  after_ba: Fold,
) {
  require after_a.has_spanned_from(self, a.0, a.1), after_ab.has_spanned_from(after_a, b.0, b.1)
  require after_b.has_spanned_from(self, b.0, b.1), after_ba.has_spanned_from(after_b, a.0, a.1)
  claim after_ab.folded.span == after_ba.folded.span
  claim (after_ab.smear() catch _ { none }) == (after_ba.smear() catch _ { none })
}
