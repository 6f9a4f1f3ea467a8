// Complex numbers, with the operators of a float.

pub data Complex { re: F64, im: F64 = 0.0 }

pub Complex is vector (re as real)

pub Complex is Shown {
  fn text(self) -> Text {
    if @im == 0.0 { return "{@re}" }
    if @im < 0.0 { "{@re} - {-@im}i" } else { "{@re} + {@im}i" }
  }
}

pub const zero = Complex { re: 0.0 }
pub const one = Complex { re: 1.0 }

// The angle is in radians.
pub fn Complex.polar(radius: F64, angle: F64) -> Complex {
  Complex { re: radius * angle.cos(), im: radius * angle.sin() }
}

pub fn Complex.times(self, other: Complex) -> Complex {
  Complex { re: @re * other.re - @im * other.im, im: @re * other.im + @im * other.re }
}

// Divides by Smith's method, which doesn't square the divisor, and so works for huge and tiny ones.
pub fn Complex.over(self, other: Complex) -> Complex {
  if other.im == 0.0 { return self / other.re }
  if other.re.abs() >= other.im.abs() {
    ratio = other.im / other.re
    Complex { re: @re + @im * ratio, im: @im - @re * ratio } / (other.re + other.im * ratio)
  } else {
    ratio = other.re / other.im
    Complex { re: @re * ratio + @im, im: @im * ratio - @re } / (other.re * ratio + other.im)
  }
}

// This is faster than dividing, but is only right for magnitudes from 1e-150 to 1e150.
pub fn Complex.reciprocal(self) -> Complex { @conj() * (1.0 / @abs_squared()) }

pub fn Complex.conj(self) -> Complex { Complex { re: @re, im: -@im } }

// Returns this number or its conjugate, whichever isn't below the real line.
pub fn Complex.upper(self) -> Complex { Complex { re: @re, im: @im.abs() } }

// Returns the numbers, and the conjugates of those that aren't real.
pub fn with_conjugates(numbers: [Complex]) -> List<Complex> {
  numbers + numbers.filter(z => z.im != 0.0).map(z => z.conj())
}

// Returns the square root whose real part isn't negative.
pub fn Complex.sqrt(self) -> Complex {
  if self == zero { return zero }
  larger = (0.5 * @abs() + 0.5 * @re.abs()).sqrt()
  smaller = 0.5 * @im.abs() / larger
  if @re >= 0.0 {
    Complex { re: larger, im: smaller.copysign(@im) }
  } else {
    Complex { re: smaller, im: larger.copysign(@im) }
  }
}

pub fn Complex.abs(self) -> F64 { @re.hypot(@im) }

pub fn Complex.abs_squared(self) -> F64 { @re * @re + @im * @im }

// A cheap stand-in for `abs`, which is between 0.7 and 1 times it and can't overflow.
pub fn Complex.largest_part(self) -> F64 { max(@re.abs(), @im.abs()) }

pub fn Complex.distance_to(self, other: Complex) -> F64 { (self - other).abs() }

pub fn Complex.is_finite(self) -> Bool {
  claim result == (@re.abs() <= F64.max_value() and @im.abs() <= F64.max_value())

  @re.is_finite() and @im.is_finite()
}

// Returns this number times 2^exponent.
pub fn Complex.ldexp(self, exponent: Int) -> Complex {
  Complex { re: @re.ldexp(exponent), im: @im.ldexp(exponent) }
}
