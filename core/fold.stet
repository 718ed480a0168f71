// Folds a stream of evenly spaced samples into a pulse profile.
//
// The public calls come first. A long observation is mostly folded by fold_in_rows.stet, and the
// terms that the claims use are defined in proofs/fold.stet.

part fold_in_rows, proofs/fold

import ./block { Block }
import ./coverage { Coverage }
import ./entries { Entry, Measure, one_more, total_of }
import ./fixed { Fixed }
import ./model { Model }
import ./problem { DoubtProblem, Problem, TimeProblem }
import ./rows { Layout, Rows }
import ./seconds { Seconds }
import ./stepper { Stepper, block_size }
import ./tally { Profile, Sample, Tally, paired }

pub type Fold {
  stepper: Stepper,
  tally: Tally,
  // The number of the next sample, counting from 0.
  pub readonly next_sample: Int,
  folded: Coverage = Coverage.new(),
  block: Block,
  // While samples are being folded in rows, the tally doesn't have them yet.
  rows: Rows? = none,
  // This many more samples are folded one by one before rows are tried.
  samples_to_wait: Int = 0,
  last_wait: Int = 0,
} where next_sample >= 0
  claim @tally.has_bins(@stepper.bins)
  claim @block.is_of(@stepper)
  claim if @folded.span is some(span) { span.first >= 0 and span.last < @stepper.samples_in_reach }
  claim if @rows is some(rows) {
    rows.next_sample() == @next_sample
      and rows.is_sure_from(@stepper, @next_sample)
      and rows.has_room()
  }

  // The harm: a sample is counted twice, by any calls in any order.
  claim every pub method {
    if (old self).counts_each_once() { @counts_each_once() }
  }

// Sample n is at the time `start + n * interval`. `bins` is from 1 to `max_bins`.
pub fn Fold.new(take model: Model, start: Seconds, interval: Seconds, bins: Int) -> Fold
    fails Problem {
  claim succeeds
    == (1 <= bins <= 1 << 24
      and interval.value.units() > 0
      and model.covers(model.since_epoch(start)))
  claim if succeeds {
    result.next_sample == 0
      and result.folded.span is none
      and result.counts_each_once()
      and result.stepper.is_for(model, start, interval, bins)
      and every bin in 0..bins {
        every measure: Measure { result.total(bin, measure) == 0 }
      }
  }

  stepper = Stepper.new(model, start, interval, bins)
  tally = Tally.new(stepper.bins)
  fold = Fold { stepper, tally, next_sample: 0, block: Block.new() }
  proof fold.first_bins_are_empty(bins)
  fold
}

// Folds the next samples, which are u8, i8, u16, i16 or i32. If any is out of the model's reach,
// or has already been folded, this fails and folds none of them.
pub fn Fold.add<T: Sample>(edit self, samples: [T]) fails Problem {
  spec is_in_reach = old @next_sample + samples.size <= (old @stepper).samples_in_reach
  spec is_new = (old @folded).are_new(old @next_sample, samples.size)

  claim terminates
  claim succeeds == (is_in_reach and is_new)
  claim (fails :already_folded) == (is_in_reach and not is_new)
  claim if succeeds { @has_folded(old self, samples) } else { identical(self, old self) }
  claim if succeeds { @has_spanned(old self, samples.size) }
  claim if succeeds {
    @folded.has_gained(old @folded, old @next_sample, samples.size)
  }

  // The harm: a sample is lost, or is counted twice.
  claim if succeeds {
    @in_all_bins(:count) == (old self).in_all_bins(:count) + samples.size
      and @in_all_bins(:sum)
        == (old self).in_all_bins(:sum) + samples.sum(sample => Int(sample.widened()))
  }

  @check_batch(@next_sample, samples.size)
  if not T.is_narrow and @rows is not none { @end_rows() }

  var done: Size = 0
  while done < samples.size {
    decreases samples.size - done
    invariant T.is_narrow or @rows is none
    invariant done <= samples.size and @has_folded(old self, samples[..done])

    if T.is_narrow and @rows is none and @samples_to_wait <= 0 { @start_rows(samples.size - done) }
    spec middle = self
    count = if @rows is none {
      @add_one_by_one(samples[done..])
    } else {
      @add_to_row(samples[done..])
    }

    proof batches_join(old self, middle, self, samples[..done + count], done)
    done += count
  }

  @folded.add(@next_sample - samples.size, samples.size)
  proof @folded.count_grows(old @folded, old @next_sample, samples.size, @stepper.samples_in_reach)
  proof @gains_each_once(old self, samples, :count)
  proof @gains_each_once(old self, samples, :sum)
}

// Folds a batch from the sample that `time` names, which is the one within a quarter of an interval
// of it. That may be before the next sample, so long as none of the batch has been folded.
// The fold carries on from the end of the batch, or if this fails, stays as it was.
//
// The errors of `time`, of the fold's start, and of its interval times the sample's number add up.
// A total of three quarters of an interval or more can name the wrong sample.
pub fn Fold.add_at<T: Sample>(edit self, time: Seconds, samples: [T]) fails Problem | TimeProblem {
  claim terminates
  claim if succeeds {
    named = @next_sample - samples.size
    @stepper.names(time, named)
      and 0 <= named < @stepper.samples_in_reach
      and @next_sample <= @stepper.samples_in_reach
      and @has_gained(old self, stepped_entries(@stepper, named, samples))
      and @has_spanned_from(old self, named, samples.size)
      and (old @folded).are_new(named, samples.size)
      and @folded.has_gained(old @folded, named, samples.size)
  } else {
    identical(self, old self)
  }

  claim every sample in 0..@stepper.samples_in_reach {
    if @stepper.names(time, sample) and sample + samples.size <= @stepper.samples_in_reach {
      if (old @folded).are_new(sample, samples.size) {
        succeeds and @next_sample == sample + samples.size
      } else {
        fails :already_folded
      }
    }
  }

  claim if fails :already_folded {
    any sample in 0..@stepper.samples_in_reach {
      @stepper.names(time, sample) and not (old @folded).are_new(sample, samples.size)
    }
  }

  // The harm: a sample is lost, or is counted twice.
  claim if succeeds {
    @in_all_bins(:count) == (old self).in_all_bins(:count) + samples.size
      and @in_all_bins(:sum)
        == (old self).in_all_bins(:sum) + samples.sum(sample => Int(sample.widened()))
  }

  first = @stepper.sample_at(time)

  // `add` checks the batch too, but only after the move, and a refused batch mustn't move the fold.
  @check_batch(first, samples.size)
  @move_to(first)
  proof @first_bins_gain(old self, [], @stepper.bins, :count)
  proof @first_bins_gain(old self, [], @stepper.bins, :sum)
  @add(samples)
}

// Passes over samples that were lost, are spoiled, or belong to another Fold. It takes no longer
// for many than for one.
pub fn Fold.skip(edit self, count: Int) fails Problem {
  require count >= 0
  claim succeeds == (old @next_sample + count <= @stepper.samples_in_reach)
  claim if succeeds {
    identical(@folded, old @folded)
      and @next_sample == old @next_sample + count
      and @has_gained(old self, [])
  } else {
    identical(self, old self)
  }

  @stepper.check_range(@next_sample, count)
  @move_to(@next_sample + count)
  proof @first_bins_gain(old self, [], @stepper.bins, :count)
}

// Returns the profile of the samples so far. More can be added afterward. It may have to add up a
// whole row, which takes as long as folding some 100,000 samples.
pub fn Fold.profile(self) -> Profile {
  claim result.counts.size == @stepper.bins
  claim every bin in 0..@stepper.bins {
    result.counts[bin] == @total(bin, :count) and result.sums[bin] == @total(bin, :sum)
  }

  var profile = @tally.profile()
  if @rows is some(rows) { rows.add_to(edit profile) }
  profile
}

// Returns how many turns the rates' uncertainties could have moved the pulse, from the earliest
// sample that was folded to the latest. It's as accurate as the doubt.
pub fn Fold.smear(self) -> Fixed fails DoubtProblem {
  claim never panics

  if @folded.span is some(span) and span.first < span.last {
    @stepper.smear(span.first, span.last) else fail :too_much_doubt
  } else {
    Fixed { whole: 0 }
  }
}

// Returns the stepped phases, from 0 up to 1, that decide the bins of the `count` samples from
// number `first` on.
pub fn Fold.phases(self, first: Int, count: Size) -> List<F64> fails Problem {
  require first >= 0
  claim succeeds == (first + count <= @stepper.samples_in_reach)
  claim if succeeds {
    result.size == count and @stepper.are_phases_from(first, result)
  }

  @stepper.phases(first, count)
}

// Fails unless the `count` samples from number `first` on can all be stepped, and are all new.
inline fn Fold.check_batch(self, first: Int, count: Size) fails Problem {
  @stepper.check_range(first, count)
  if @folded.has_any(first, count) { fail :already_folded }
}

// Makes this sample the next one. Rows can only carry on from where they are.
fn Fold.move_to(edit self, sample: Int) {
  claim @next_sample == sample and identical(@folded, old @folded) and @has_gained(old self, [])

  if sample != @next_sample { @end_rows() }
  @next_sample = sample
}

// Folds samples up to the end of a block, and returns how many.
fn Fold.add_one_by_one<T: Sample>(edit self, samples: [T]) -> Size {
  proved require @rows is none, @next_sample + samples.size <= @stepper.samples_in_reach
  claim min(samples.size, 1) <= result <= samples.size
  claim @rows is none and @has_folded(old self, samples[..result])

  @block.move_to(@stepper, @next_sample)
  at = @next_sample % block_size
  count = min(block_size - at, samples.size)
  prove paired(samples[..count], @block.bins[at..at + count])
    == stepped_entries(@stepper, @next_sample, samples[..count])
  @tally.add(samples[..count], @block.bins[at..at + count])
  @next_sample += count
  @samples_to_wait -= count
  count
}
