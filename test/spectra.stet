// Fits slightly noisy spectra with so many peaks that together they could pass for noise.

import aaa { Complex, Options }
import math
import random

// A peak is as wide as its pole is far from the real line.
data Peak { pole: Complex, height: F64 }

fn spectrum(peaks: [Peak], x: F64) -> F64 {
  math.sum_of(peaks, peak => peak.height / (1.0 + ((x - peak.pole.re) / peak.pole.im).powi(2)))
}

// Returns peaks at 10, 20 and so on.
fn row(count: Size, height: fn(Int) -> F64) -> List<Peak> {
  List.filled_by(count, k => {
    Peak { pole: Complex { re: 10.0 * F64(k + 1), im: 1.0 }, height: height(k + 1) }
  })
}

// Whether the fit has a pair of poles for each peak and no other, and meets any tolerance but 0.
fn is_found(peaks: [Peak], xs: [F64], ys: [F64], tolerance: F64, within: F64) -> Bool {
  fit = aaa.fit_real(xs, ys, tolerance, Options { best_effort: true })
  lost = peaks.count(peak => fit.poles.all(pole => pole.location.distance_to(peak.pole) > within))
  is_close = fit.meets_tolerance() or tolerance == 0.0
  if is_close and lost == 0 and fit.poles.size == 2 * peaks.size { return true }

  Log.line("lost {lost} of {peaks.size} peaks, with {fit.poles.size} poles, off by {fit.error}")
  false
}

fn finds_equal_peaks() -> Bool {
  peaks = row(8, _ => 1.0)
  xs = List.filled_by(9001, k => F64(k) / 100.0)
  is_found(peaks, xs, xs.map(x => spectrum(peaks, x).round_to(2)), 0.03, 0.02)
}

fn finds_unequal_peaks(count: Size, is_rounded: Bool) -> Bool {
  peaks = row(count, j => 0.5 + 0.25 * F64(j % 3))
  xs = List.filled_by(250 * (count + 1) + 1, k => F64(k) / 25.0)
  var state = 1
  ys = xs.map(x => {
    if is_rounded { return spectrum(peaks, x).round_to(2) }
    state = 48271 * state % 2147483647
    spectrum(peaks, x) + 0.02 * (2.0 * F64(state) / 2147483647.0 - 1.0)
  })

  is_found(peaks, xs, ys, if is_rounded { 0.03 } else { 0.12 }, 0.1)
}

// Every peak is at least 25 standard deviations high.
fn finds_drawn_peaks(seed: Int) -> Bool {
  var rng = random.new(seed)
  (count, width) = (rng.between(12, 18), 0.7 + 0.6 * rng.float())
  peaks = List.filled_by(count, k => {
    pole = Complex { re: 10.0 * F64(k + 1) + 2.0 * rng.float(), im: width }
    Peak { pole, height: 0.5 + 0.5 * rng.float() }
  })

  // Some have a long level stretch after the peaks.
  span = 10.0 * F64(count + 1) * if seed % 4 == 3 { 2.0 } else { 1.0 }
  var xs = List.filled_by(3000, k => span * F64(k) / 3000.0)
  if seed % 5 == 4 { rng.shuffle(edit xs) }

  (deviation, baseline) = (0.012 + 0.008 * rng.float(), F64(rng.below(3)))
  step = deviation * F64(12.0).sqrt()
  ys = xs.map(x => {
    exact = baseline + spectrum(peaks, x)
    if seed % 3 == 0 { (exact / step).round() * step } else { exact + deviation * rng.normal() }
  })

  tolerance = if seed % 6 == 5 { 0.0 } else { 3.0 * step / (baseline + 1.0) }
  if is_found(peaks, xs, ys, tolerance, 0.2 * width) { return true }
  Log.line("that was seed {seed}")
  false
}

fn main() -> u8 {
  given = [finds_equal_peaks(), finds_unequal_peaks(12, false), finds_unequal_peaks(20, true)]
  drawn = List.filled_by(10, finds_drawn_peaks)
  if given.has(false) or drawn.has(false) { 1 } else { 0 }
}
