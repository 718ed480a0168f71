// Keeps the bins of the last block that was stepped, for a batch that ends partway through it.

import ./stepper { Stepper, block_size }

pub type Block { pub readonly number: Int? = none, pub readonly bins: List<u32> }
  where bins.size == block_size

pub spec fn Block.is_of(self, stepper: Stepper) -> Bool {
  if @number is some(number) { stepper.are_bins_of(number, @bins) } else { true }
}

pub fn Block.new() -> Block { Block { bins: List.filled(block_size, u32(0)) } }

// Steps the block that has this sample, unless that was the last one.
internal fn Block.move_to(edit self, stepper: Stepper, sample: Int) {
  proved require @is_of(stepper)
  claim @number == sample / block_size and @is_of(stepper)

  number = sample / block_size
  if @number == number { return }
  stepper.write_bins(number, edit @bins)
  @number = number
}

// Returns a sample's bin, and only steps its block if direct evaluation doesn't settle that.
internal fn Block.bin_of(edit self, stepper: Stepper, sample: Int) -> Size {
  proved require @is_of(stepper), 0 <= sample < stepper.samples_in_reach
  claim @is_of(stepper) and result == stepper.bin_of(sample)

  if stepper.certain_bin(sample) is some(bin) { return bin }
  @move_to(stepper, sample)
  @bins[sample % block_size]
}
