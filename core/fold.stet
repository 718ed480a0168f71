// Folds a stream of evenly spaced samples into a pulse profile.

import ./model { Model }
import ./problem { Problem }
import ./seconds { Seconds }
import ./stepper { Stepper, block_size }
import ./tally { Profile, Sample, Tally }

pub type Fold {
  stepper: Stepper,
  tally: Tally,
  // The number of the next sample, counting from 0.
  pub readonly next_sample: Int,
  // The bins of the last block that was stepped, kept for a batch that ends partway through it.
  block: Int?,
  block_bins: List<u32>,
} where next_sample >= 0 and block_bins.size == block_size

// Sample n is at the time `start + n * interval`. `bins` is from 1 to `max_bins`.
pub fn Fold.new(take model: Model, start: Seconds, interval: Seconds, bins: Int) -> Fold
    fails Problem {
  stepper = Stepper.new(model, start, interval, bins)
  tally = Tally.new(stepper.bins)
  Fold { stepper, tally, next_sample: 0, block: none, block_bins: List.filled(block_size, u32(0)) }
}

// Folds the next samples, which are u8, i8, u16, i16 or i32. If any is out of the model's reach,
// this fails and folds none of them.
pub fn Fold.add<T: Sample>(edit self, samples: [T]) fails Problem {
  @stepper.check_range(@next_sample, samples.size)

  var done: Size = 0
  while done < samples.size {
    decreases samples.size - done

    block = @next_sample / block_size
    if @block != block {
      @stepper.write_bins(block, edit @block_bins)
      @block = block
    }

    at = @next_sample % block_size
    count = min(block_size - at, samples.size - done)
    @tally.add(samples[done..done + count], @block_bins[at..at + count])
    @next_sample += count
    done += count
  }
}

// Passes over samples that were lost, are spoiled, or belong to another Fold. It takes no time.
pub fn Fold.skip(edit self, count: Int) fails Problem {
  require count >= 0

  @stepper.check_range(@next_sample, count)
  @next_sample += count
}

// Returns the profile of the samples so far. More can be added afterward.
pub fn Fold.profile(self) -> Profile { @tally.profile() }

// Returns the stepped phases, from 0 up to 1, that decide the bins of the `count` samples from
// number `first` on.
pub fn Fold.phases(self, first: Int, count: Size) -> List<F64> fails Problem {
  require first >= 0

  @stepper.phases(first, count)
}
