// Approximates real or complex samples with a ratio of polynomials, by the AAA algorithm of
// Nakatsukasa, Sète and Trefethen (2018).
//
//     fit = aaa.fit_real(xs, ys, 1e-10)
//     y = fit.at_real(0.25)

pub module

import ./fitting/delays { Delayed }
import ./fitting/goal { Kind }
import ./fitting/modes { modes_of }
import ./fitting/out_of_range
import ./fitting/pairs { paired_zeros }
import ./fitting/poles
import ./fitting/safety
import ./fitting/samples { are_real, distinct_samples }
import ./fitting/solution { Solution }
import ./fitting/system { system_poles, undelayed_samples }
import ./numeric/complex
import ./numeric/roots

pub type Complex = complex.Complex
pub type Sample = samples.Sample
pub type Pole = poles.Pole
pub type Mode = modes.Mode
pub type Interval = safety.Interval
pub type BadSamples = samples.BadSamples
pub type OutOfRange = out_of_range.OutOfRange
pub type NoConvergence = roots.NoConvergence

pub data Options {
  // Where the function should have no poles. For a system it's a band of frequencies.
  // `Pole.is_flagged` says which of the fit's poles count as being there.
  safe: Interval? = none,

  // The fit has at most this many support points, and so fewer poles than this. A system's may have
  // twice as many poles.
  max_support: Int = 100,

  // Remove spurious poles, and keep huge samples from spoiling the fit of the others.
  cleanup: Bool = true,

  // If the tolerance can't be met, return the best fit that was found instead of failing.
  best_effort: Bool = false,
}

pub type BadSetting = tolerance | max_support | safe | delay

pub BadSetting is Shown {
  fn text(self) -> Text {
    match self {
      :tolerance => "the tolerance has to be a finite number that isn't negative"
      :max_support => "max_support has to be at least 1"
      :safe => "the safe interval's ends have to be numbers, with the low one first"
      :delay => "the delay has to be a finite number that isn't negative"
    }
  }
}

// Both errors are in the values' own units.
pub data ToleranceMissed { error: F64, allowed_error: F64 }

pub ToleranceMissed is Shown {
  fn text(self) -> Text {
    advice = "raise the tolerance or max_support, or set best_effort"
    "the fit's error is {@error}, and the tolerance allows {@allowed_error}: {advice}"
  }
}

pub type Fit {
  form: Delayed,

  // The finite poles and zeros, each sorted by real and then imaginary part.
  pub readonly poles: List<Pole>,
  pub readonly zeros: List<Complex>,

  // The largest distance between the fit and a sample's value, over all of the samples.
  pub readonly error: F64,

  // The tolerance times the magnitude of the largest value.
  pub readonly allowed_error: F64,

  // Whether the fit is real on the real line: it's a system's, or all of its samples were real.
  pub readonly is_real: Bool,

  // Only a system's fit has this.
  value_at_infinity: F64? = none,
}

// Fits `values[i]` at `points[i]`. The tolerance is relative to the largest value, and should be
// above the noise in the values. The points can be in any order.
pub fn fit(
  points: [Complex],
  values: [Complex],
  tolerance: F64,
  options: Options = Options {},
) -> Fit fails BadSamples | BadSetting | ToleranceMissed | OutOfRange | NoConvergence {
  // Input is called bad exactly when it is.
  spec are_settings_valid = makes_sense(tolerance, options)
  claim (fails BadSetting) == not are_settings_valid
  claim (fails BadSamples) == (are_settings_valid and not samples.are_valid(points, values))

  claim if succeeds {
    keeps_common_rules(result, points, values, tolerance, options)
  }

  claim if fails ToleranceMissed(missed) { is_true_miss(missed, options) }

  claim if succeeds {
    result.is_real == (points.all(z => z.im == 0.0) and values.all(z => z.im == 0.0))
  }

  // Every pole on the safe interval is flagged.
  claim if succeeds and options.safe is some(safe) {
    every pole in result.poles {
      if pole.location.im == 0.0 and safe.low <= pole.location.re <= safe.high { pole.is_flagged }
    }
  }

  // So is one that's right next to it, and no other.
  claim if succeeds {
    every pole in result.poles {
      pole.is_flagged == (options.safe is some(safe) and safe.is_next_to(pole.location, points))
    }
  }

  check_settings(tolerance, options)
  distinct = distinct_samples(points, values)
  allowed_error = allowed_by(tolerance, values)

  solution = Solution(distinct, tolerance, options.max_support, :plain, options.cleanup)
  form = Delayed.plain(solution.through(distinct))
  error = checked_error(form, points, values, allowed_error, options)

  zeros = solution.zeros()
  var found = solution.poles()
  if options.safe is some(safe) { found = safety.flagged(found, safe, points) }
  check_residues(found)
  is_real = are_real(distinct)
  Fit { form, poles: found, zeros, error, allowed_error, is_real }
}

// The same as `fit`, for real points and values.
pub fn fit_real(points: [F64], values: [F64], tolerance: F64, options: Options = Options {}) -> Fit
    fails BadSamples | BadSetting | ToleranceMissed | OutOfRange | NoConvergence {
  // It answers just when `fit` does, and with the same fit, so all that's claimed of that holds.
  spec zs = points.map(re => Complex { re, im: 0.0 })
  spec ws = values.map(re => Complex { re, im: 0.0 })
  claim succeeds == (fit(zs, ws, tolerance, options) succeeds)
  claim if succeeds { identical(result, fit(zs, ws, tolerance, options)) }

  // `at_real` may be called on the result, and gives back each support value bit for bit.
  claim if succeeds { result.is_real }
  claim if succeeds {
    every sample in result.support() {
      identical(result.at_real(points[sample.index]), values[sample.index])
    }
  }

  fit(points.map(re => Complex { re }), values.map(re => Complex { re }), tolerance, options)
}

// Fits a frequency response as a real system that can be simulated, with `values[i]` at the point
// s = i × `frequencies[i]`. It's stable unless `may_be_unstable` is set. `options.safe` is a band
// of frequencies.
//
// If the values were measured behind a known delay, the fit is e^(-s × `delay`) times a rational
// part, which its poles, zeros, constant and modes describe.
pub fn fit_system(
  frequencies: [F64],
  values: [Complex],
  tolerance: F64,
  options: Options = Options {},
  may_be_unstable: Bool = false,
  delay: F64 = 0.0,
) -> Fit fails BadSamples | BadSetting | ToleranceMissed | OutOfRange | NoConvergence {
  spec zs = frequencies.map(im => Complex { re: 0.0, im })
  spec are_settings_valid = makes_sense(tolerance, options) and 0.0 <= delay < F64.infinity()
  spec are_samples_valid =
    samples.are_valid(zs, values) and not frequencies.any(frequency => frequency < 0.0)
  claim (fails BadSetting) == not are_settings_valid
  claim (fails BadSamples) == (are_settings_valid and not are_samples_valid)
  claim if fails BadSamples(:negative_frequency(i)) {
    i < frequencies.size and frequencies[i] < 0.0
  }

  // A delay is only blamed if the other settings are good, and a good one is never adjusted.
  claim (fails BadSetting(:delay)) == (makes_sense(tolerance, options) and not are_settings_valid)
  claim if succeeds { result.delay() == delay }

  // No fit is made from a phase that has overflowed.
  claim if are_settings_valid and are_samples_valid {
    if frequencies.any(frequency => not (delay * frequency).is_finite()) { fails OutOfRange }
  }

  // These are about the values as they were measured, and the function with its delay.
  claim if succeeds { keeps_common_rules(result, zs, values, tolerance, options) }
  claim if fails ToleranceMissed(missed) { is_true_miss(missed, options) }

  // It's real.
  claim if succeeds {
    result.is_system() and result.is_real and result.constant().is_finite()
  }

  claim if succeeds { pairs.are_paired(result.poles) }
  claim if succeeds {
    every z in result.zeros {
      any other in result.zeros { other.re == z.re and other.im == -z.im }
    }
  }

  // It's stable, which `system_poles` checks on every call.
  claim if succeeds and not may_be_unstable {
    every pole in result.poles { pole.location.re <= 0.0 }
  }

  // Every undamped pole in the safe band is flagged. So is one that's right next to it, and no
  // other.
  claim if succeeds and options.safe is some(band) {
    every pole in result.poles {
      if pole.location.re == 0.0 and band.low <= pole.location.im.abs() <= band.high {
        pole.is_flagged
      }
    }
  }

  claim if succeeds {
    every pole in result.poles {
      pole.is_flagged
        == (options.safe is some(band) and band.is_band_next_to(pole.location, frequencies))
    }
  }

  check_settings(tolerance, options)
  if not (delay.is_finite() and delay >= 0.0) { fail BadSetting.delay }
  points = frequencies.map(im => Complex { re: 0.0, im })
  prove identical(points, zs)
  undelayed = undelayed_samples(points, values, delay)
  allowed_error = allowed_by(tolerance, values)

  kind: Kind = if may_be_unstable { :real } else { :stable }
  solution = Solution(undelayed, tolerance, options.max_support, kind, options.cleanup)
  form = Delayed(solution.through(undelayed), delay, values)
  error = checked_error(form, points, values, allowed_error, options)

  zeros = paired_zeros(solution.zeros())
  found = system_poles(solution, kind, options.safe, frequencies)
  check_residues(found)
  value_at_infinity = solution.constant()
  Fit { form, poles: found, zeros, error, allowed_error, is_real: true, value_at_infinity }
}

// What's claimed of every fit, whether it's a system's or not.
spec fn keeps_common_rules(
  fit: Fit,
  points: [Complex],
  values: [Complex],
  tolerance: F64,
  options: Options,
) -> Bool {
  passes_through_support(fit, points, values)
    and uses_no_point_twice(fit)
    and reports_worst_miss(fit, points, values)
    and is_share_of_largest(fit.allowed_error, tolerance, values)
    and respects_tolerance(fit, options)
    and lists_only_numbers(fit)
}

// Each support point is one of the samples, and the fit returns its value bit for bit.
spec fn passes_through_support(fit: Fit, points: [Complex], values: [Complex]) -> Bool {
  every sample in fit.support() {
    sample.is_from(points, values) and identical(fit.at(sample.point), sample.value)
  }
}

spec fn uses_no_point_twice(fit: Fit) -> Bool {
  every i, a in fit.support() {
    every j, b in fit.support() { i == j or a.point != b.point }
  }
}

// No sample is further from the returned function than the error says, and one is that far. So the
// error is infinite just when a miss is.
spec fn reports_worst_miss(fit: Fit, points: [Complex], values: [Complex]) -> Bool {
  every i in 0..points.size { miss(fit.at(points[i]), values[i]) <= fit.error }
    and any i in 0..points.size { miss(fit.at(points[i]), values[i]) == fit.error }
}

// Only a best effort misses the tolerance, and an infinite error never passes for meeting it.
spec fn respects_tolerance(fit: Fit, options: Options) -> Bool {
  (options.best_effort or fit.error <= fit.allowed_error)
    and fit.meets_tolerance() == (fit.error <= fit.allowed_error and fit.error.is_finite())
}

// No pole or zero is listed at infinity, and no residue is NaN.
spec fn lists_only_numbers(fit: Fit) -> Bool {
  fit.poles.all(pole => pole.location.is_finite())
    and fit.zeros.all(z => z.is_finite())
    and every pole in fit.poles { not (pole.residue.re.is_nan() or pole.residue.im.is_nan()) }
}

spec fn is_true_miss(missed: ToleranceMissed, options: Options) -> Bool {
  missed.error > missed.allowed_error and not options.best_effort
}

// These two are spelled out, so that the claims share no slip with the code's own arithmetic.
spec fn magnitude(z: Complex) -> F64 { z.re.hypot(z.im) }

// The distance between two values, which is infinite if it isn't a number.
spec fn miss(fitted: Complex, value: Complex) -> F64 {
  distance = (fitted.re - value.re).hypot(fitted.im - value.im)
  if distance >= 0.0 { distance } else { F64.infinity() }
}

spec fn is_share_of_largest(amount: F64, share: F64, values: [Complex]) -> Bool {
  any largest in values {
    amount == share * magnitude(largest)
      and every value in values { magnitude(value) <= magnitude(largest) }
  }
}

spec fn makes_sense(tolerance: F64, options: Options) -> Bool {
  0.0 <= tolerance < F64.infinity()
    and options.max_support >= 1
    and if options.safe is some(safe) { safe.low <= safe.high } else { true }
}

fn check_settings(tolerance: F64, options: Options) fails BadSetting {
  if not (tolerance.is_finite() and tolerance >= 0.0) { fail :tolerance }
  if options.max_support < 1 { fail :max_support }
  if options.safe is some(safe) and not safe.low <= safe.high { fail :safe }
}

fn allowed_by(tolerance: F64, values: [Complex]) -> F64 fails OutOfRange {
  claim if succeeds and tolerance.is_finite() {
    is_share_of_largest(result, tolerance, values) and not result.is_nan()
  }

  largest = values.map(value => value.abs()).max() else panic("there is a value")
  if not largest.is_finite() { fail OutOfRange {} }
  tolerance * largest
}

// Returns the worst miss, if it's one that the caller will accept.
fn checked_error(
  form: Delayed,
  points: [Complex],
  values: [Complex],
  allowed_error: F64,
  options: Options,
) -> F64 fails ToleranceMissed | OutOfRange {
  claim if succeeds {
    every i in 0..points.size { miss(form.at(points[i]), values[i]) <= result }
      and (points.is_empty()
        or any i in 0..points.size { miss(form.at(points[i]), values[i]) == result })
  }

  claim if succeeds { result.is_finite() or allowed_error.is_finite() }
  claim if succeeds {
    result >= 0.0 and (result <= allowed_error or options.best_effort)
  }

  error = form.error(points, values)

  // If both have overflowed, there's no telling which is larger.
  if not (error.is_finite() or allowed_error.is_finite()) { fail OutOfRange {} }
  if not (error <= allowed_error or options.best_effort) {
    fail ToleranceMissed { error, allowed_error }
  }

  error
}

fn check_residues(found: [Pole]) fails OutOfRange {
  if found.any(pole => pole.residue.re.is_nan() or pole.residue.im.is_nan()) { fail OutOfRange {} }
}

// Evaluates the fit, with any delay. The result isn't finite at a pole, or if z or the delay's
// phase there isn't finite.
pub fn Fit.at(self, z: Complex) -> Complex { @form.at(z) }

// Evaluates a real fit on the real line.
pub fn Fit.at_real(self, x: F64) -> F64 {
  require @is_real

  claim identical(result, @at(Complex { re: x, im: 0.0 }).re)

  @at(Complex { re: x }).re
}

// Whether the fit came from `fit_system`.
pub fn Fit.is_system(self) -> Bool { @value_at_infinity is not none }

// Evaluates a system at s = i × frequency.
pub fn Fit.at_frequency(self, frequency: F64) -> Complex {
  require @is_system()

  claim identical(result, @at(Complex { re: 0.0, im: frequency }))

  @at(Complex { re: 0.0, im: frequency })
}

// The delay that was given to `fit_system`, or 0.
pub fn Fit.delay(self) -> F64 { @form.delay }

// What a system's rational part tends to as the frequency grows. That part is this plus each pole's
// `residue / (s - location)`, and the fit is e^(-s × delay) times it.
pub fn Fit.constant(self) -> F64 {
  require @is_system()

  @value_at_infinity else panic("a system has a constant")
}

// A system's conjugate pairs of poles, sorted by natural frequency and then by damping ratio.
pub fn Fit.modes(self) -> List<Mode> {
  require @is_system()

  // There's a mode for each pole above the real line, and no other.
  claim result.size == @poles.count(pole => pole.location.im > 0.0)
  claim every mode in result {
    any pole in @poles { pole.location.im > 0.0 and mode.describes(pole) }
  }

  claim every pole in @poles {
    not pole.location.im > 0.0 or any mode in result { mode.describes(pole) }
  }

  modes_of(@poles)
}

// The poles that are flagged, as `Pole.is_flagged` describes. Some may be outside the safe
// interval.
pub fn Fit.flagged_poles(self) -> List<Pole> {
  claim result.size == @poles.count(pole => pole.is_flagged)
  claim every pole in result {
    pole.is_flagged and any other in @poles { identical(pole, other) }
  }

  claim every pole in @poles {
    not pole.is_flagged or any other in result { identical(pole, other) }
  }

  @poles.filter(pole => pole.is_flagged)
}

// This is false only for a best effort.
pub fn Fit.meets_tolerance(self) -> Bool { @error <= @allowed_error }

// The samples that the fit passes through exactly, with their values as they were given.
pub fn Fit.support(self) -> [Sample] { @form.support }

// The barycentric weight of each support point. With a delay, they're those of the rational part.
pub fn Fit.weights(self) -> [Complex] { @form.rational.weights }

// A system's form also has a term for each support point's mirror image, and one with this weight
// for its constant.
pub fn Fit.constant_weight(self) -> F64 { @form.rational.far_node?.weight else 0.0 }
