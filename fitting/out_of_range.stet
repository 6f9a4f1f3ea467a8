// Floats can't hold the problem. The samples span too many orders of magnitude, or something
// overflows, such as a delay's phase or a system's constant.
pub data OutOfRange {}

pub OutOfRange is Shown {
  fn text(self) -> Text {
    "the samples, or a delay times a frequency, span too many orders of magnitude for 64-bit floats"
  }
}
