// Decides when a fold tries rows, gives them its samples, and adds them up when they end.

part of fold

// Each time that rows turn out not to pay, the wait for the next try doubles, up to the longest.
const first_wait = 8192
const longest_wait = 1 << 24

// Rows take time to set up, so they're put off until the observation is known to be long enough.
fn Fold.start_rows(edit self, in_hand: Size) {
  proved require @rows is none
  claim @next_sample == old @next_sample and @has_gained(old self, [])

  known = @next_sample + in_hand
  if known < block_size { return }
  layout = Layout.best(@stepper, @next_sample) else return @wait_longer()
  if known < layout.restart_cost {
    @samples_to_wait = max(in_hand, layout.restart_cost - known)
    return
  }

  @rows = Rows.new(@stepper, @next_sample, layout)
  if @rows is none { @wait_longer() }
}

// Folds samples up to the end of a row, and returns how many.
fn Fold.add_to_row<T: Sample>(edit self, samples: [T]) -> Size {
  proved require T.is_narrow, @next_sample + samples.size <= @stepper.samples_in_reach
  claim min(samples.size, 1) <= result <= samples.size
  claim @has_folded(old self, samples[..result])

  edit rows = @rows else panic("rows have been started")
  count = rows.add(samples, @stepper)
  move_borderline(samples[..count], @next_sample, @stepper, edit rows, edit @block, edit @tally)
  @next_sample += count
  if not rows.go_on(@stepper) {
    ended = @rows.take() else panic("rows have been started")
    @add_up(ended)
  }

  count
}

// Moves each borderline sample of those that a row just took, from number `first` on, to its
// stepped bin.
inline fn move_borderline<T: Sample>(
  samples: [T],
  first: Int,
  stepper: Stepper,
  edit rows: Rows,
  edit block: Block,
  edit tally: Tally,
) {
  spec in_row = (old rows).entries_for(samples, first)
  spec stepped = stepped_entries(stepper, first, samples)

  proved require first >= 0, first + samples.size <= stepper.samples_in_reach
  proved require block.is_of(stepper), tally.has_bins(stepper.bins)
  proved require rows.is_sure_from(stepper, first), rows.next_sample() == first + samples.size
  claim rows.has_same_samples(old rows) and rows.is_sure_from(stepper, rows.next_sample())
  claim block.is_of(stepper) and has_moved(tally, old tally, stepper.bins, in_row, stepped)

  var done: Size = 0
  while rows.pop_borderline(stepper, proof_only(first + done)) is some(borderline) {
    decreases samples.size - done

    // Each later sample is either in its stepped bin, or still listed as borderline.
    invariant rows.has_same_samples(old rows) and rows.is_sure_from(stepper, first + done)
    invariant has_moved(tally, old tally, stepper.bins, in_row[..done], stepped[..done])

    at = borderline.sample - first
    proof none_to_move(tally, old tally, stepper.bins, in_row[..at], stepped[..at], done)
    proof one_more(in_row, at)
    proof one_more(stepped, at)
    bin = block.bin_of(stepper, borderline.sample)
    tally.move(samples[at].widened(), from: borderline.bin, to: bin)
    done = at + 1
  }

  proof none_to_move(tally, old tally, stepper.bins, in_row, stepped, done)
}

fn Fold.end_rows(edit self) {
  claim @next_sample == old @next_sample and @has_gained(old self, [])
  claim @rows is none

  if @rows.take() is some(rows) { @add_up(rows) }
}

fn Fold.add_up(edit self, rows: Rows) {
  proved require @rows is none
  claim @rows is none and @next_sample == old @next_sample and @has_gained(old self, rows.entries())

  rows.add_to(edit @tally.totals())
  if rows.have_paid() { @last_wait = 0 } else { @wait_longer() }
}

fn Fold.wait_longer(edit self) {
  @last_wait = (2 * @last_wait).clamp(first_wait, longest_wait)
  @samples_to_wait = @last_wait
}
