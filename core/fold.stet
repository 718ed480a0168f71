// Folds a stream of evenly spaced samples into a pulse profile.

import ./model { Model }
import ./problem { Problem }
import ./rows { Layout, Rows }
import ./seconds { Seconds }
import ./stepper { Stepper, block_size }
import ./tally { Profile, Sample, Tally }

// Each time that rows turn out not to pay, the wait for the next try doubles, up to the longest.
const first_wait = 8192
const longest_wait = 1 << 24

pub type Fold {
  stepper: Stepper,
  tally: Tally,
  // The number of the next sample, counting from 0.
  pub readonly next_sample: Int,
  // The bins of the last block that was stepped, kept for a batch that ends partway through it.
  block: Int?,
  block_bins: List<u32>,
  // While samples are being folded in rows, the tally doesn't have them yet.
  rows: Rows? = none,
  // This many more samples are folded one by one before rows are tried.
  samples_to_wait: Int = 0,
  last_wait: Int = 0,
} where next_sample >= 0 and block_bins.size == block_size
  claim @tally.has_bins(@stepper.bins)

// Sample n is at the time `start + n * interval`. `bins` is from 1 to `max_bins`.
pub fn Fold.new(take model: Model, start: Seconds, interval: Seconds, bins: Int) -> Fold
    fails Problem {
  stepper = Stepper.new(model, start, interval, bins)
  tally = Tally.new(stepper.bins)
  Fold { stepper, tally, next_sample: 0, block: none, block_bins: List.filled(block_size, u32(0)) }
}

// Folds the next samples, which are u8, i8, u16, i16 or i32. If any is out of the model's reach,
// this fails and folds none of them.
pub fn Fold.add<T: Sample>(edit self, samples: [T]) fails Problem {
  @stepper.check_range(@next_sample, samples.size)
  if not T.is_narrow and @rows is not none { @end_rows() }

  var done: Size = 0
  while done < samples.size {
    decreases samples.size - done
    invariant T.is_narrow or @rows is none

    if T.is_narrow and @rows is none and @samples_to_wait <= 0 { @start_rows(samples.size - done) }
    done += if @rows is none {
      @add_one_by_one(samples[done..])
    } else {
      @add_to_row(samples[done..])
    }
  }
}

// Folds samples up to the end of a block, and returns how many.
fn Fold.add_one_by_one<T: Sample>(edit self, samples: [T]) -> Size {
  @step_block_of(@next_sample)
  at = @next_sample % block_size
  count = min(block_size - at, samples.size)
  @tally.add(samples[..count], @block_bins[at..at + count])
  @next_sample += count
  @samples_to_wait -= count
  count
}

fn Fold.step_block_of(edit self, sample: Int) {
  block = sample / block_size
  if @block == block { return }
  @stepper.write_bins(block, edit @block_bins)
  @block = block
}

// Folds samples up to the end of a row, and returns how many.
fn Fold.add_to_row<T: Sample>(edit self, samples: [T]) -> Size {
  proved require T.is_narrow

  first = @next_sample
  count = @open_rows().add(samples)
  @next_sample += count

  while @open_rows().pop_doubtful() is some(doubtful) {
    bin = @stepped_bin(doubtful.sample)
    @tally.move(samples[doubtful.sample - first].widened(), from: doubtful.bin, to: bin)
  }

  if not @open_rows().go_on() { @end_rows() }
  count
}

fn Fold.open_rows(self) -> edit Rows { @rows else panic("rows have been started") }

fn Fold.stepped_bin(edit self, sample: Int) -> Size {
  if @stepper.certain_bin(sample) is some(bin) { return bin }
  @step_block_of(sample)
  @block_bins[sample % block_size]
}

// Rows take time to set up, so they're put off until the observation is known to be long enough.
fn Fold.start_rows(edit self, in_hand: Size) {
  known = @next_sample + in_hand
  if known < block_size { return }
  layout = Layout.best(@stepper, @next_sample) else return @wait_longer()
  if known < layout.restart_cost {
    @samples_to_wait = max(in_hand, layout.restart_cost - known)
    return
  }

  @rows = Rows.new(@stepper, @next_sample, layout)
  if @rows is none { @wait_longer() }
}

fn Fold.end_rows(edit self) {
  rows = @rows.take() else return
  rows.add_to(edit @tally.totals())
  if rows.have_paid() { @last_wait = 0 } else { @wait_longer() }
}

fn Fold.wait_longer(edit self) {
  @last_wait = (2 * @last_wait).clamp(first_wait, longest_wait)
  @samples_to_wait = @last_wait
}

// Passes over samples that were lost, are spoiled, or belong to another Fold. It takes no longer
// for many than for one.
pub fn Fold.skip(edit self, count: Int) fails Problem {
  require count >= 0

  @stepper.check_range(@next_sample, count)
  if count > 0 { @end_rows() }
  @next_sample += count
}

// Returns the profile of the samples so far. More can be added afterward. It may have to add up a
// whole row, which takes as long as folding some 100,000 samples.
pub fn Fold.profile(self) -> Profile {
  var profile = @tally.profile()
  if @rows is some(rows) { rows.add_to(edit profile) }
  profile
}

// Returns the stepped phases, from 0 up to 1, that decide the bins of the `count` samples from
// number `first` on.
pub fn Fold.phases(self, first: Int, count: Size) -> List<F64> fails Problem {
  require first >= 0

  @stepper.phases(first, count)
}
