// Which samples a fold has folded.
//
// That's kept as the span from the earliest to the latest, less the gaps in it. So a fold with no
// gaps allocates nothing here, and never searches.

import sorted { SortedMap }

// The samples whose numbers are from `first` to `last`, with both included.
pub data Span { first: Int, last: Int }

pub type Coverage {
  pub readonly span: Span? = none,
  // From each gap's last sample to its first. There's a folded sample on each side of a gap.
  gaps: SortedMap<Int, Int>,
}
  claim @gaps.is_valid()
  claim if @span is some(span) { 0 <= span.first <= span.last }
  claim every gap in @gaps.entries() {
    @span is some(span) and span.first < gap.value <= gap.key < span.last
  }
  claim every gap in @gaps.entries() {
    every later in @gaps.entries() {
      if gap.key < later.key { gap.key + 1 < later.value }
    }
  }

// Says that the sample with this number has been folded.
pub spec fn Coverage.has(self, sample: Int) -> Bool {
  @span is some(span)
    and span.first <= sample <= span.last
    and every gap in @gaps.entries() { sample < gap.value or sample > gap.key }
}

pub spec fn Coverage.are_new(self, first: Int, count: Int) -> Bool {
  every sample in first..first + count { not @has(sample) }
}

// Says that it has what it had before, and just the `count` samples from number `first` on more.
pub spec fn Coverage.has_gained(self, before: Coverage, first: Int, count: Int) -> Bool {
  every sample: Int {
    @has(sample) == (before.has(sample) or first <= sample < first + count)
  }
}

// How many different samples it has, of those whose numbers are below `end`.
pub spec fn Coverage.count_below(self, end: Int) -> Int {
  decreases end
  claim if @span is none { result == 0 }

  if end <= 0 {
    0
  } else {
    @count_below(end - 1) + if @has(end - 1) { 1 } else { 0 }
  }
}

pub proof fn Coverage.count_grows(self, before: Coverage, first: Int, count: Int, end: Int) {
  require first >= 0, count >= 0, before.are_new(first, count), @has_gained(before, first, count)
  decreases end
  claim @count_below(end) == before.count_below(end) + max(0, min(end - first, count))

  if end > 0 { @count_grows(before, first, count, end - 1) }
}

pub fn Coverage.new() -> Coverage { Coverage { gaps: SortedMap.new() } }

// Says whether any of the `count` samples from number `first` on has been folded.
pub inline fn Coverage.has_any(self, first: Int, count: Size) -> Bool {
  claim result == not @are_new(first, count)

  span = @span else return false
  last = first + count - 1
  if count == 0 or last < span.first or first > span.last { return false }

  // A batch that's in no one gap has its own first sample, the span's, or the one after a gap.
  prove @has(span.first) and every gap in @gaps.entries() { @has(gap.key + 1) }
  @gap_around(Span { first, last }) is none
}

// Returns the gap that has all of this batch, if one does.
fn Coverage.gap_around(self, batch: Span) -> Span? {
  proved require batch.first <= batch.last
  claim if result is some(gap) {
    gap.first <= batch.first
      and batch.last <= gap.last
      and any entry in @gaps.entries() { entry.key == gap.last and entry.value == gap.first }
  } else {
    every gap in @gaps.entries() { batch.first < gap.value or gap.key < batch.last }
  }

  var later = @gaps.iter().at_least(batch.last)
  gap = try later.next()
  if gap.value <= batch.first { Span { first: gap.value, last: gap.key } } else { none }
}

// Adds the `count` samples from number `first` on, none of which has been folded.
pub inline fn Coverage.add(edit self, first: Int, count: Size) {
  proved require first >= 0, @are_new(first, count)
  claim @has_gained(old self, first, count)

  if count == 0 { return }
  batch = Span { first, last: first + count - 1 }
  span = @span else {
    @span = batch
    return
  }

  if batch.first > span.last {
    @span = Span { ..span, last: batch.last }
    if batch.first - 1 > span.last { _ = @gaps.put(batch.first - 1, span.last + 1) }
  } else if batch.last < span.first {
    @span = Span { ..span, first: batch.first }
    if batch.last + 1 < span.first { _ = @gaps.put(span.first - 1, batch.last + 1) }
  } else {
    @fill(batch)
  }
}

// Leaves whatever's left of a batch's gap, on either side of it.
fn Coverage.fill(edit self, batch: Span) {
  proved require batch.first <= batch.last
  claim @has_gained(old self, batch.first, batch.last + 1 - batch.first)

  gap = @gap_around(batch) else panic("new samples within the span are in a gap")
  _ = if batch.last < gap.last {
    @gaps.put(gap.last, batch.last + 1)
  } else {
    @gaps.remove(gap.last)
  }

  if gap.first < batch.first { _ = @gaps.put(batch.first - 1, gap.first) }
}
