// What a profile means, for claims. None of this is built.

// One sample, and the one bin that it's counted in.
pub spec data Entry { sample: Int, bin: Int }

// The two things that a profile has for each bin.
pub type Measure = count | sum

// What a sample adds to its own bin.
pub spec fn Measure.of(self, sample: Int) -> Int {
  if self is :count { 1 } else { sample }
}

// What an entry adds to any bin.
pub spec fn Entry.share(self, bin: Int, measure: Measure) -> Int {
  if @bin == bin { measure.of(@sample) } else { 0 }
}

// The count or the sum of the samples that are in a bin.
pub spec fn total_of(entries: [Entry], bin: Int, measure: Measure) -> Int {
  entries.sum(entry => entry.share(bin, measure))
}

pub proof fn one_more(entries: [Entry], at: Int) {
  require 0 <= at < entries.size
  claim every bin: Int {
    every measure: Measure {
      total_of(entries[..at + 1], bin, measure)
        == total_of(entries[..at], bin, measure) + entries[at].share(bin, measure)
    }
  }
}
