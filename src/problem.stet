// Every way in which the package refuses its input.
pub type Problem = zero_denominator | ratio_too_large

pub Problem is Shown {
  fn text(self) -> Text {
    match self {
      :zero_denominator => "a ratio's denominator can't be 0"
      :ratio_too_large => "the exact speeds or period don't fit in 64-bit integers"
    }
  }
}
