# aaa

Approximates real or complex samples with a ratio of polynomials, by the AAA algorithm (Nakatsukasa,
Sète and Trefethen, 2018). You get a function to evaluate, its zeros, and its poles with their
strengths. Poles that noise made are removed, and any in an interval that you declare safe are flagged.
A frequency response can be fitted as a real, stable system, with its modes (see Systems), and behind a
delay that you know (see A known delay).

Add it to your program with `stet add PATH/TO/THIS/FOLDER local/aaa`, and then:

```stet
import local/aaa { Interval, Options }

fn main() {
  xs = List.filled_by(200, i => F64(i) / 100.0)
  safe = Interval { low: 0.0, high: 2.0 }
  fit = aaa.fit_real(xs, xs.map(x => x.tan()), 1e-12, Options { safe })

  Console.print("tan(0.505) is about {fit.at_real(0.505).to_fixed(6)}")
  for pole in fit.flagged_poles() {
    Console.print("pole at {pole.location.re.to_fixed(6)}, strength {pole.strength().to_fixed(6)}")
  }
}
```
```text
tan(0.505) is about 0.552813
pole at 1.570796, strength 1.000000
```

demo/main.stet finds the resonances in a noisy, complex frequency response.

## Calls

`fit(points, values, tolerance, options)` takes lists of `Complex { re, im }`, and `fit_real` takes
lists of F64. The tolerance is relative to the largest value. For noisy samples, set it to about ten
standard deviations of the noise, divided by that value. A resonance that's lower than the tolerance
allows may be left out. If you don't know the noise, or want every resonance that stands above it,
use a small tolerance with `best_effort`, which is slower. A sample that's repeated exactly counts once.

| Option | Default | Meaning |
|-|-|-|
| `safe` | none | A real `Interval`, ends included, whose poles are flagged |
| `max_support` | 100 | The most support points, and so one more than the most poles. A system may have twice as many poles |
| `cleanup` | true | Remove spurious poles, and keep huge samples from spoiling the fit |
| `best_effort` | false | Return a fit even if it misses the tolerance |

| On a `Fit` | What it gives |
|-|-|
| `at(z)`, `at_real(x)` | The function's value. `at_real` requires real samples or a system (`is_real`) |
| `poles` | Each one's `location`, `residue`, `strength()` (the residue's magnitude) and `is_flagged` |
| `flagged_poles()` | Those in the safe interval |
| `zeros` | Where the function is zero |
| `error` | The worst miss over all samples after cleanup, in the values' units |
| `allowed_error`, `meets_tolerance()` | The tolerance in those units, and whether `error` is within it |
| `support()`, `weights()` | The barycentric form. Each support point has its `index`, `point` and `value` |

| Failure | When |
|-|-|
| `ToleranceMissed` | The cleaned fit misses the tolerance. It holds the error that was reached |
| `BadSamples` | The lists are empty or differ in size, hold a NaN or an infinity, or give one point two values. Or a system's frequency is negative |
| `BadSetting` | The tolerance, `max_support`, `safe` or a system's `delay` makes no sense. It names the first of those that's bad |
| `OutOfRange`, `NoConvergence` | Floats can't hold the problem, or a root wasn't found. In tests, that took samples that span over 100 orders of magnitude, or values near the largest float. A delay times a frequency can overflow too |

The poles and zeros are those of the fit. Near the samples they approximate your function's, but
far ones, and strings of them along a branch cut, only stand in for its shape. A double pole comes
out as two close ones with large, opposite residues, and a multiple zero as a ring of them. Even a
polynomial usually gets far poles, which a safe interval with no end can flag. A jump or a kink
between exactly flat or straight stretches needs about twenty samples on each side, or the short side
is taken for outliers and the tolerance is missed. A kink's fit can also be far off between samples,
beside poles that it flags.

The poles' terms, `residue / (z − location)`, lose only the digits that rounding each to a float costs.
For a double pole that's usually about 8 of the 16, and it can be all of them if a sample lands on it.

A pole off the safe interval is flagged if it's at least 10 times closer to the interval than to any
sample. So a sharp resonance between two samples is flagged too.

A pole is also flagged if it's at least a million times closer to a sample on the interval than to every
other sample, where a repeated point counts once. Samples can't settle whether such a pole is just inside
or just outside, so it may really be outside. One that's any further off isn't caught by this rule, even if
noise is what moved it: with samples 0.01 apart from 0, a pole at −1e-9 is flagged, and one at −1e-6 isn't.
A system of one frequency has no other sample, so its pole is flagged wherever it is, if that frequency is safe.

There can be false alarms. At a tolerance near rounding, such as 1e-13, a very weak false pole can survive
cleanup and be flagged. A kink in noisy samples can get a weak flagged pole too.

A bad sample among exact ones is left out of the fit at a tight tolerance, and still counts in
`error`. At a loose tolerance it's common for it to keep a pole, so that the call succeeds. With 0.1
added to one sample away from the ends, 8 of 16 calls succeeded at 1e-4, two at 1e-6 and none at
1e-10. Among the first or last three samples, it often keeps a pole at any tolerance.

A pole that's thousands of times further off than the samples are wide may share only a few digits
of its residue with your function's. A residue that's too large for a float is infinite.

On one core, bench/main.stet fits 100,000 samples with a dozen poles in 0.2 s. A tolerance below
the noise runs all 100 steps, which takes 0.2 s for 1,000 samples and 5 s for 100,000. With that many
noisy samples, `fit` can take as long at the advised tolerance.

## Systems

`fit_system(frequencies, values, tolerance, options)` fits a frequency response as a model that you
can simulate. The frequencies are 0 or more, in any order, and ω stands for the point s = iω.

```stet
import local/aaa { Complex }

// A resonance at 10 with 2% damping, a lag and a constant, measured to three decimals.
fn measure(frequency: F64) -> Complex {
  s = Complex { re: 0.0, im: frequency }
  value = 100.0 / (s * s + s * 0.4 + 100.0) + 1.0 / (s + 1.0) + 2.0
  Complex { re: value.re.round_to(3), im: value.im.round_to(3) }
}

fn main() {
  frequencies = List.filled_by(201, k => F64(k) / 4.0)
  fit = aaa.fit_system(frequencies, frequencies.map(measure), 1e-4)

  Console.print("{fit.poles.size} poles, and a constant of {fit.constant().to_fixed(3)}")
  Console.print("the gain at 10.1 is {fit.at_frequency(10.1).abs().to_fixed(2)}")
  for mode in fit.modes() {
    damping = mode.damping_ratio.to_fixed(4)
    Console.print("mode at {mode.natural_frequency.to_fixed(3)}, damping ratio {damping}")
  }
}
```
```text
3 poles, and a constant of 2.000
the gain at 10.1 is 21.43
mode at 10.000, damping ratio 0.0200
```

It returns a `Fit` in s. The options, the failures and the rest of this page apply to it too.
- **It's real.** Each pole and zero is exactly real or has an exact conjugate, and so do the residues.
  A value at frequency 0 that isn't real is never a support point, and its miss counts in `error`.
- **It's stable.** No pole has a positive real part, even in a best effort or without cleanup. If no
  stable fit is found within the tolerance, the tolerance is missed. Pass `may_be_unstable: true` to
  `fit_system` to lift just this rule.
- **`safe` is a band of frequencies.** A pole on or above the real axis is flagged by the usual rules,
  with the band along the imaginary axis. Its conjugate gets the same flag.

| On a system's `Fit` | What it gives |
|-|-|
| `is_system()` | True. The next three require it |
| `at_frequency(ω)` | The value at iω |
| `constant()` | What the fit tends to as the frequency grows |
| `modes()` | For each conjugate pair, the upper `pole` p, its `residue` and `is_flagged`, `natural_frequency` (\|p\|) and `damping_ratio` (−Re(p)/\|p\|). They're sorted by those two |
| `constant_weight()` | The weight v below |
| `delay()` | The delay that you gave, or 0 on any other fit. The next section says what one changes |

Each support point zⱼ, with its value fⱼ and its weight wⱼ from `weights()`, also stands for its mirror
image, even at 0. With c for the constant and * for a conjugate, the fit is

```text
v c + Σ ( wⱼ fⱼ / (s − zⱼ) + wⱼ* fⱼ* / (s − zⱼ*) )
──────────────────────────────────────────────────
v   + Σ ( wⱼ    / (s − zⱼ) + wⱼ*     / (s − zⱼ*) )
```

v is real, and where it isn't 0 it allows one more pole. A constant fit may have no support points.

The fit is also `constant()` plus the sum of `residue / (s − location)` over its poles. That sum loses
as many digits as its terms are larger than its value, where `at` doesn't:
- Close poles have large, opposite residues. A double one, as with critical damping or a free mass,
  costs about 8 of the 16 digits, and a higher one more. So can the many poles that stand for a delay.
- A response that's still rising at the top of the band, as an inductor's is, needs a far pole and a
  large constant that cancel. Such a pole is brought in to about 1e8 times the top frequency, which
  costs 8 digits. A tolerance below 1e-8 leaves it further off, and can cost nearly all of them.

The sum can also lose most of its digits if a sample's frequency is tiny beside the others. With a
support point at 1e-13 of the other frequencies, it has agreed with `at` to only about 4 digits.

Samples can't settle everything:
- A pole far outside the band is only roughly placed. Poles there stand in for whatever is outside,
  so they may be more or fewer than the true ones, and their modes needn't be real resonances.
- A stable fit doesn't show that your system is stable. An unstable pole that's weak, far from the
  band, or within the noise of the axis can be matched by stable ones. Sampled from 0 to 50, a mode
  plus 1/(s − 200) gets a stable fit at 1e-6.
- A miss doesn't show that it's unstable, and nor does an unstable pole that you allowed. The search
  can overlook a stable fit, above all with under three samples for each support point. And no stable
  system follows a model that isn't causal, such as one with a constant loss factor, very closely.

A response that's all zeros can get one pole with a residue of 0, which may be unstable if you allow that.
A sweep of eight decades or more sometimes gets a pole or two that it doesn't need.

On a noisy sweep of 100,000 samples, it takes up to about three times as long as `fit`: 0.3 s with a few
modes, and 25 s with a tolerance below the noise. Looking for stable poles in place of unstable ones adds
at most about 15 s, and only a few where the fit stays far off.

## A known delay

If your measurement passed through a cable, give `fit_system` its `delay` T, so that no poles are spent
imitating it. It's in seconds if the frequencies are in radians per second. Pass the values as you
measured them. This is the system above, behind half a second, where it would otherwise get 15 poles:

```stet
import local/aaa { Complex }

fn measure(frequency: F64) -> Complex {
  s = Complex { re: 0.0, im: frequency }
  cable = Complex.polar(1.0, -0.5 * frequency)
  value = cable * (100.0 / (s * s + s * 0.4 + 100.0) + 1.0 / (s + 1.0) + 2.0)
  Complex { re: value.re.round_to(3), im: value.im.round_to(3) }
}

fn main() {
  frequencies = List.filled_by(201, k => F64(k) / 4.0)
  fit = aaa.fit_system(frequencies, frequencies.map(measure), 1e-4, delay: 0.5)

  Console.print("{fit.poles.size} poles behind a delay of {fit.delay()}")
  Console.print("at 10.1 it's off by {fit.at_frequency(10.1).distance_to(measure(10.1)).to_fixed(2)}")
}
```
```text
3 poles behind a delay of 0.5
at 10.1 it's off by 0.00
```

Rounding aside, the fit is e^(−sT) × (`constant()` + the sum of `residue / (s − location)`).
- `at`, `at_real` and `at_frequency` include the delay. `support()` holds your values as you measured
  them, and `error` is measured against those. Where T times the frequency overflows, the fit has no
  finite value.
- The poles, residues, zeros, constant, modes and flags describe the part in brackets, by the rules for
  any system. So it's real, and stable unless you pass `may_be_unstable`.
- **The weights describe the part in brackets too.** In the formula above, put fⱼ e^(zⱼT) in place of
  each support value fⱼ, before taking its conjugate. Multiply the whole ratio by e^(−sT) to get the fit.
- A delay that's negative, infinite or NaN fails with `BadSetting.delay`. If the settings and samples are
  good, but T times one of the frequencies is too large for a float, the call fails with `OutOfRange`.

The delay is never guessed or adjusted:
- If it's **too short**, poles stand in for the rest. With 0.45, the example gets 6 poles. Even a
  slight error either way changes the constant, which is −0.83 with 0.4999, and 213 with 0.501.
- If it's **too long**, the part in brackets has to respond before its input arrives, which no stable
  system does. A small excess can still be matched within the band, by extra poles and a gain outside it
  that may be enormous. With 0.51, the example succeeds with 7 poles and a constant of over 100,000,
  which would spoil a simulation. A larger excess, such as 0.6, misses the tolerance, or gets unstable
  poles if you allow them. So if you aren't sure of the delay, err on the short side.
- If it's **much too long**, as a round trip is, a sweep of 1,000 samples misses the tolerance in seconds.

## Huge samples

A sample that lands on a pole, as tan's does at π/2, dwarfs the rest, and so does an overload reading.
Some samples are *huge* if they're at most a tenth of all, each one's magnitude is over a million
times that of every remaining one, and the remaining values aren't all zero. If several sets qualify,
the largest counts. With cleanup on:
- The fit follows the remaining samples about as closely as a best effort on those alone would, at
  the same tolerance, and finds their poles.
- Huge samples on those poles are fitted too, so the call succeeds.
- A huge sample that the others don't bear out is left out, and counts in `error`.
- `allowed_error` is still the tolerance times the largest of all the values, and with `error` it
  still decides whether the call fails. So neither says how well the remaining samples are fitted.

That has limits:
- The remaining samples have to show the pole. If they're too sparse or noisy to place it, the huge
  sample is left out. That's likeliest for a weak or multiple pole, or at an end.
- True values are left out too if they're huge but on no pole, unless the others' fit predicts them.
  That goes for 1/√|x| at 1e-17, for growth of a million times from one sample to the next, and for a
  Gaussian pulse that's a few samples wide, with exact tails. Turn cleanup off for those.
- A sample that's very large but not huge still loosens the fit of the others. Lower the tolerance.
- A huge sample that's missed only by the rounding of its point, as when merged sweeps both land on
  a pole, is a support point with a weight of 0. It adds no pole or zero.

## Noisy samples

When the samples show noise, cleanup fits them again by least squares, and keeps just the poles that
stand out from it. The support points are then samples that lie close to that fit. It has limits:
- A resonance needs a peak of about ten standard deviations, seen by several samples. Peaks that
  overlap heavily may be merged, and if there are more than `max_support` has room for, a best effort may
  lose them all. Finding dozens of peaks, or giving up on them, can take half a minute.
- On a baseline that's a thousand times its height, a peak under twice the allowed error can be lost, so
  that the call fails where a tighter tolerance succeeds.
- Poles far from the samples, such as the mirror images of a sweep's resonances, are only roughly
  placed. There may be fewer of them than there really are, and they may be unstable.
- One sample that's about five standard deviations off, or more, can't be told from a very narrow
  resonance. It may keep a pole, which is right next to it. Smaller misses can do that together by
  chance, as they did in 15 of 192,600 drawn fits.
- If a fit leaves more than 16 tall spikes, they're taken for glitches and left out, so the tolerance
  is missed. A best effort then follows the other samples, though some glitches may keep a pole.
- Noise can split a double pole on the real line into a pair that's too far off it to be flagged.
  The nearer it is to a sample, the less noise that takes. As a share of the largest value, escapes
  began at noise of 1e-3 for a pole midway between two samples, at 1e-4 for one 0.3 of the way, at
  1e-5 for 0.1, and at 1e-8 for 0.01. Of poles placed at random, 4% escaped at 1e-6, 20% at 1e-4 and
  40% at 1e-3. If a sample all but lands on the pole, the fit's own error can do it with no noise.
- The noise is taken to be about the same size everywhere. If it grows with the values, as in
  rounding to significant digits, a best effort can keep false poles beside the peaks. Set the
  tolerance by the noise at the largest value instead.
- Noise that drifts, and so runs alike over many samples, can keep false poles in a best effort too.
- Rounding so coarse that the values run in long flat steps can be fitted as steps by a best effort.
  Allow an error of three steps instead.
- With under 24 samples there's no second fit. With under 40, with under four for each pole, or with
  noise over 5% of the largest values, a tolerance below the noise can leave false poles.

## What's proved

For every call of `fit` that returns a fit:
- Each support point is one of your samples, no point is used twice, and `at` returns each one's
  value bit for bit.
- `error` is the distance from the returned function to the furthest of all your samples. It's
  infinite only if that distance overflows, or the function has no finite value at a sample.
- `allowed_error` is the tolerance times the magnitude of your largest value.
- Unless you set `best_effort`, `error` is finite and at most `allowed_error`. `meets_tolerance()`
  says whether it is.
- A listed pole is flagged exactly when you gave a safe interval and the pole is on it, within
  rounding of it, 10 times closer to it than to any sample, or a million times closer to a sample on it
  than to every other. `flagged_poles()` gives just those. Rounding is relative to the pole's own position.
- Every listed pole and zero is at a finite place.
- No residue is NaN. That's checked on every call, which would fail with `OutOfRange` otherwise.
- `is_real` is true exactly when all of your points and values are real.

`fit` fails with `BadSetting` exactly when a setting is bad, and otherwise with `BadSamples` exactly
when the samples are. It fails with `ToleranceMissed` only without `best_effort`, and the error in
that failure is over the allowed one.

`fit_real` returns a fit exactly when `fit` would for the same numbers, and it's the same fit, so all
of the list above holds for it. That fit `is_real`. `at_real` is the real part of `at`, and returns
each support value bit for bit.

For every call of `fit_system` that returns a fit, with or without a delay:
- The rules above for support points, `error`, `allowed_error` and meeting the tolerance hold, for your
  values as you measured them. Every listed pole and zero is at a finite place, and the residues are
  checked for NaN in the same way.
- `delay()` equals the delay that you gave.
- Each listed pole is real with a real residue, or has an exact conjugate with the conjugate residue
  and the same flag. Each listed zero is real or has an exact conjugate. The constant is finite.
- Unless you passed `may_be_unstable`, no listed pole has a positive real part. That's checked on every
  call, which would panic otherwise. That the search always passes the check is only tested.
- A pole on or above the real axis is flagged by the rule above, with the band along the imaginary
  axis. Its conjugate gets the same flag.
- `modes()` has one mode for each listed pole above the real axis and no other, with that pole's
  residue, flag, natural frequency and damping ratio. `at_frequency(ω)` is `at` iω.

Its failures are proved as `fit`'s are, with a negative frequency as one more bad sample, and a bad delay
as one more bad setting. When it names a sample as negative, that one is. It names the delay exactly when
that's the only bad setting. With good settings and samples, it fails with `OutOfRange` if the delay times
a frequency overflows.

The proofs stop here:
- Distances and products are those of 64-bit floats, with magnitudes by the standard `hypot`.
- They don't say that a fit is found. A search that always gave up would pass them.
- They don't say that a best effort is close, so check its `error`. It can exceed your largest value.
- They don't say that the listed poles, residues and zeros are the function's, or that none is missing.
  Flags, stability and modes are proved only of that list.
- They cover calls that return. Indexes and list sizes are checked at run time, as is the need
  for `is_real` or `is_system()`. The search isn't proved to end.
- Nothing bounds the error between samples.

## What's only tested

- That a fit is found, with at most `max_support` support points, even where points nearly repeat.
- That the poles, residues and zeros are those of the function that `at` evaluates. Fits of drawn
  noisy samples are rebuilt from their roots, and have to agree with `at` to nine digits.
- That the poles' terms lose only what rounding costs, at close and multiple poles and far from 0.
- That the poles, residues and zeros are near the true ones, by known functions, drawn noisy measurements
  and a 50-digit reference.
- That they're sorted, and that a real fit's are real or in conjugate pairs.
- What cleanup removes and keeps, which samples it leaves out, and that a crowded spectrum keeps its peaks.
- Which samples are huge, that they don't spoil the fit of the others, and that those on poles are
  fitted.
- That a real fit has no imaginary part on the real line, so that `error` is the worst miss of
  `at_real` too.
- That a system's fit is its constant plus its poles' terms, tends to that constant, follows the
  formula for its weights, and has conjugate values at conjugate points.
- That a fit with a delay is e^(−sT) times such a system, that the right delay adds no poles, and that
  one that's much too long is refused in seconds.
- That a stable fit is found, with the right number of poles, that the modes are sorted, and that a
  value at 0 that isn't real is never a support point.
- That `fit_real` fails for the same reason as `fit`.
- The complex arithmetic, and that `at` follows the barycentric formula between support points.
