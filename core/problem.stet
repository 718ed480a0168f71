// The one type that the package's calls fail with.

pub type Problem =
  | not_a_number(Text)
  | too_large(Text)
  | no_spin
  | out_of_reach
  | stopped
  | negative_uncertainty

pub Problem is Shown {
  fn text(self) -> Text {
    match self {
      :not_a_number(text) => "\"{text}\" isn't a decimal number"
      :too_large(text) => "{text} is too large for 192-bit fixed point"
      :no_spin => "a model needs a spin frequency above 0"
      :out_of_reach => "the time is so far from the epoch that the count of turns might not fit"
      :stopped => "the model's spin frequency isn't above 0 at that time"
      :negative_uncertainty => "an uncertainty can't be negative"
    }
  }
}
