// The types that the package's calls fail with.
//
// There are three so that a user only has to handle what their calls can give. Problem is the usual
// one, and the other two each belong to a few calls. A new case breaks a user's `match` that lists
// them all, so a refusal only joins Problem if it comes from a call that fails with nothing else,
// as `already_folded` does from `Fold.add`.

// This keeps the narrowest bin 256 times as wide as the error of a stepped phase.
pub const max_bins = 1 << 24

pub type Problem =
  | not_a_number(Text)
  | too_large(Text)
  | no_spin
  | out_of_reach
  | stopped
  | negative_uncertainty
  | bad_interval
  | bad_bin_count(Int)
  | too_many_samples
  | already_folded

pub Problem is Shown {
  fn text(self) -> Text {
    match self {
      :not_a_number(text) => "\"{text}\" isn't a decimal number"
      :too_large(text) => "{text} is too large for 192-bit fixed point"
      :no_spin => "a model needs a spin frequency above 0"
      :out_of_reach => "the time is so far from the epoch that the count of turns might not fit"
      :stopped => "the model's spin frequency isn't above 0 at that time"
      :negative_uncertainty => "an uncertainty can't be negative"
      :bad_interval => "the interval between samples has to be above 0"
      :bad_bin_count(bins) => "a profile has from 1 to {max_bins} bins, and not {bins}"
      :too_many_samples => "the count of samples doesn't fit in 63 bits"
      :already_folded => "the batch has a sample that's already been folded"
    }
  }
}

// The refusals that only calls about uncertainties give.
pub type DoubtProblem = too_many_uncertainties | too_much_doubt | bad_limit(Text)

pub DoubtProblem is Shown {
  fn text(self) -> Text {
    match self {
      :too_many_uncertainties => "there are more uncertainties than rates"
      :too_much_doubt => "the doubt at that time is 2^41 turns or more"
      :bad_limit(text) => "a limit has to be above 0 and at most 0.5 turns, and not {text}"
    }
  }
}

// Why a batch's time names no sample. Only `Fold.add_at` gives these.
pub type TimeProblem = before_start | between_samples

pub TimeProblem is Shown {
  fn text(self) -> Text {
    match self {
      :before_start => "the time is more than a quarter of an interval before the fold's start"
      :between_samples => "the time isn't within a quarter of an interval of any sample's"
    }
  }
}
