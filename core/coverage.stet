// Which samples a fold has folded.
//
// That's kept as the span from the earliest to the latest, less the gaps in it. So a fold with no
// gaps allocates nothing here, and never searches.

import sorted { SortedMap }

// The samples whose numbers are from `first` to `last`, with both included.
pub data Span { first: Int, last: Int }

pub type Coverage {
  pub readonly span: Span? = none,
  // From each gap's last sample to its first. There's a folded sample on each side of a gap.
  gaps: SortedMap<Int, Int>,
}

pub fn Coverage.new() -> Coverage { Coverage { gaps: SortedMap.new() } }

// Says whether any of the `count` samples from number `first` on has been folded.
pub inline fn Coverage.has_any(self, first: Int, count: Size) -> Bool {
  span = @span else return false
  last = first + count - 1
  if count == 0 or last < span.first or first > span.last { return false }
  @gap_around(Span { first, last }) is none
}

// Returns the gap that has all of this batch, if one does.
fn Coverage.gap_around(self, batch: Span) -> Span? {
  var later = @gaps.iter().at_least(batch.last)
  gap = try later.next()
  if gap.value <= batch.first { Span { first: gap.value, last: gap.key } } else { none }
}

// Adds the `count` samples from number `first` on, none of which has been folded.
pub inline fn Coverage.add(edit self, first: Int, count: Size) {
  if count == 0 { return }
  batch = Span { first, last: first + count - 1 }
  span = @span else {
    @span = batch
    return
  }

  if batch.first > span.last {
    @span = Span { ..span, last: batch.last }
    if batch.first - 1 > span.last { _ = @gaps.put(batch.first - 1, span.last + 1) }
  } else if batch.last < span.first {
    @span = Span { ..span, first: batch.first }
    if batch.last + 1 < span.first { _ = @gaps.put(span.first - 1, batch.last + 1) }
  } else {
    @fill(batch)
  }
}

// Leaves whatever's left of a batch's gap, on either side of it.
fn Coverage.fill(edit self, batch: Span) {
  gap = @gap_around(batch) else panic("new samples within the span are in a gap")
  _ = if batch.last < gap.last {
    @gaps.put(gap.last, batch.last + 1)
  } else {
    @gaps.remove(gap.last)
  }

  if gap.first < batch.first { _ = @gaps.put(batch.first - 1, gap.first) }
}
