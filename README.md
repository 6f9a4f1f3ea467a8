# aaa

This Stet package takes samples of a function, real or complex, and fits them with a ratio of
polynomials. Such a ratio can follow resonances and sharp peaks in a few terms, where a polynomial can't.
You get a function to evaluate, the places where it's zero, and the places where it blows up. The package
uses the AAA algorithm (Nakatsukasa, Sète and Trefethen, 2018), and then removes the blow-ups that noise
made. It can also fit a measured frequency response as a stable system that you can simulate.

Start with [A first fit](#a-first-fit) and [Calling it](#calling-it). Before you rely on an answer, see
[Limits](#limits), [What's proved](#whats-proved) and [What's only tested](#whats-only-tested).

## A first fit

This program samples the tangent from 0 to 2, and asks to be warned if the fit blows up there.

```stet
import local/aaa { Interval, Options }

fn main() {
  xs = List.filled_by(200, i => F64(i) / 100.0)
  safe = Interval { low: 0.0, high: 2.0 }
  fit = aaa.fit_real(xs, xs.map(x => x.tan()), 1e-12, Options { safe })

  Console.print("tan(0.505) is about {fit.at_real(0.505).to_fixed(6)}")
  for pole in fit.flagged_poles() {
    Console.print("pole at {pole.location.re.to_fixed(6)}, strength {pole.strength().to_fixed(6)}")
  }
}
```
```text
tan(0.505) is about 0.552813
pole at 1.570796, strength 1.000000
```

To run it, make a project with `stet new first tool empty`, and go into its folder. Add this package with
`stet add PATH/TO/THIS/FOLDER local/aaa`, save the program as src/main.stet, and enter `stet run`.

For a longer example, `stet run demo/main.stet` in this folder finds the resonances in a noisy measurement.

## Words used here

- A **sample** is one of your points, with the value that you have for it.
- A **pole** is a point where the fit blows up, and a **zero** is one where it's zero.
- A pole's **residue** says how it blows up. Near the pole, the fit is close to the pole's **term**,
  `residue / (z − location)`. The pole's **strength** is the magnitude of its residue.
- The **support points** are the few samples that the fit is built on. It passes through them exactly.
  The algorithm adds the worst-fitted sample to them until the fit is close enough.
- The **barycentric form** is how the fit is stored and evaluated, since it loses fewer digits than two
  polynomials would. Each support point zⱼ has its value fⱼ and a **weight** wⱼ, and the fit at z is
  Σ wⱼ fⱼ / (z − zⱼ) divided by Σ wⱼ / (z − zⱼ).
- **Cleanup** comes after that search. It removes the poles that noise made, and leaves out bad samples.

## Calling it

`fit(points, values, tolerance, options)` takes lists of `Complex { re, im }`, and `fit_real` takes lists
of F64. The points can be in any order, and a sample that's repeated exactly counts once.

The tolerance is the largest miss that you'll accept, as a share of the largest value. For noisy samples,
set it to about ten standard deviations of the noise, divided by that value. A resonance that's lower than
the tolerance allows may be left out. If you don't know the noise, or want every resonance that stands
above it, use a small tolerance with `best_effort`, which is slower.

| Option | Default | Meaning |
|-|-|-|
| `safe` | none | An `Interval` of the real line, ends included, where there should be no pole. See [Flagged poles](#flagged-poles) |
| `max_support` | 100 | The most support points, which is one more than the most poles. A system may have twice as many poles |
| `cleanup` | true | Remove spurious poles, and keep [huge samples](#huge-samples) from spoiling the fit |
| `best_effort` | false | Return a fit even if it misses the tolerance |

| On a `Fit` | What it gives |
|-|-|
| `at(z)`, `at_real(x)` | The function's value. `at_real` requires real samples or a system (`is_real`) |
| `poles` | Each pole's `location`, `residue`, `strength()` and `is_flagged` |
| `flagged_poles()` | Just the poles that are flagged |
| `zeros` | The zeros |
| `error` | The worst miss over all samples, even those that cleanup left out, in the values' units |
| `allowed_error`, `meets_tolerance()` | The tolerance in those units, and whether `error` is within it |
| `support()`, `weights()` | The support points, each with its `index`, `point` and `value`, and their weights |

Poles and zeros are sorted by their real and then their imaginary parts. If `is_real` is true, each of
them is exactly real or has an exact conjugate.

| Failure | When |
|-|-|
| `BadSetting` | The tolerance, `max_support`, `safe` or a system's `delay` makes no sense. It names the first of those that's bad |
| `BadSamples` | The settings are good, but the lists are empty or differ in size, hold a NaN or an infinity, or give one point two values. A system's frequency mustn't be negative either |
| `ToleranceMissed` | The cleaned fit misses the tolerance. The failure holds the error that was reached |
| `OutOfRange`, `NoConvergence` | Floats can't hold the problem, or a root wasn't found. In tests, that took samples that span over 100 orders of magnitude, values near the largest float, or a delay times a frequency that overflows |

## Flagged poles

If you give a `safe` interval, a pole is flagged exactly when one of these is true:
- It's on the interval, or within rounding of it. Rounding is relative to the pole's own position.
- It's at least 10 times closer to the interval than to any sample. That catches a sharp resonance
  between two samples.
- It's at least a million times closer to a sample on the interval than to every other sample. Samples
  can't settle whether such a pole is just inside or just outside, so it may really be outside.

For a system, `safe` is a band of frequencies, which lies along the imaginary axis. A pole on or above the
real axis is flagged by the same rule, and its conjugate gets the same flag.

There can be false alarms:
- At a tolerance near rounding, such as 1e-13, a very weak false pole can survive cleanup and be flagged.
  A kink in noisy samples can get a weak flagged pole too.
- Even a polynomial usually gets far poles, which an interval with no end can flag.
- A system of one frequency has no other sample. So its pole is flagged wherever it is, if that frequency
  is safe.

A true pole can also escape:
- Noise can move it just too far past an end. With samples 0.01 apart and an interval that both start at
  0, a pole at −1e-9 is flagged, and one at −1e-6 isn't.
- Noise can split a double pole on the real line into a pair that's too far off the line. The nearer it
  is to a sample, the less noise that takes. As a share of the largest value, escapes began at noise of
  1e-3 for a pole midway between two samples, at 1e-4 for one 0.3 of the way, at 1e-5 for 0.1, and at 1e-8
  for 0.01. Of poles placed at random, 4% escaped at 1e-6, 20% at 1e-4 and 40% at 1e-3. If a sample all but
  lands on the pole, the fit's own error can do it with no noise.

## Systems

`fit_system(frequencies, values, tolerance, options)` fits a frequency response as a model that you can
simulate. The frequencies are 0 or more, and a frequency ω stands for the point s = iω.

```stet
import local/aaa { Complex }

// A resonance at 10 with 2% damping, a lag and a constant, measured to three decimals.
fn measure(frequency: F64) -> Complex {
  s = Complex { re: 0.0, im: frequency }
  value = 100.0 / (s * s + s * 0.4 + 100.0) + 1.0 / (s + 1.0) + 2.0
  Complex { re: value.re.round_to(3), im: value.im.round_to(3) }
}

fn main() {
  frequencies = List.filled_by(201, k => F64(k) / 4.0)
  fit = aaa.fit_system(frequencies, frequencies.map(measure), 1e-4)

  Console.print("{fit.poles.size} poles, and a constant of {fit.constant().to_fixed(3)}")
  Console.print("the gain at 10.1 is {fit.at_frequency(10.1).abs().to_fixed(2)}")
  for mode in fit.modes() {
    damping = mode.damping_ratio.to_fixed(4)
    Console.print("mode at {mode.natural_frequency.to_fixed(3)}, damping ratio {damping}")
  }
}
```
```text
3 poles, and a constant of 2.000
the gain at 10.1 is 21.43
mode at 10.000, damping ratio 0.0200
```

It returns a `Fit` in s, and the rest of this page applies to it too. That fit has two more properties:
- **It's real,** so conjugate poles have conjugate residues. A value at frequency 0 that isn't real is
  never a support point, and its miss counts in `error`.
- **It's stable,** so no pole has a positive real part, even in a best effort or without cleanup. If no
  stable fit is found within the tolerance, the tolerance is missed. Pass `may_be_unstable: true` to
  `fit_system` to lift just this rule.

The fit is a constant plus the sum of its poles' terms. A **mode** is a conjugate pair of poles, which is
one resonance.

| On a system's `Fit` | What it gives |
|-|-|
| `is_system()` | True. The next three require it |
| `at_frequency(ω)` | The value at iω |
| `constant()` | What the fit tends to as the frequency grows |
| `modes()` | Each mode's upper `pole` p, its `residue` and `is_flagged`, its `natural_frequency` (\|p\|) and its `damping_ratio` (−Re(p)/\|p\|). They're sorted by those last two |
| `delay()` | The delay that you gave. It's 0 if you gave none, as it is on any other fit |
| `constant_weight()` | The weight v in [the formula for a system's weights](#a-systems-weights) |

### A known delay

If your measurement passed through a cable, give `fit_system` its `delay` T, so that no poles are spent
imitating it. It's in seconds if the frequencies are in radians per second, and it has to be finite and
not negative. Pass the values as you measured them. This is the system above, behind half a second, where
it would otherwise get 15 poles:

```stet
import local/aaa { Complex }

fn measure(frequency: F64) -> Complex {
  s = Complex { re: 0.0, im: frequency }
  cable = Complex.polar(1.0, -0.5 * frequency)
  value = cable * (100.0 / (s * s + s * 0.4 + 100.0) + 1.0 / (s + 1.0) + 2.0)
  Complex { re: value.re.round_to(3), im: value.im.round_to(3) }
}

fn main() {
  frequencies = List.filled_by(201, k => F64(k) / 4.0)
  fit = aaa.fit_system(frequencies, frequencies.map(measure), 1e-4, delay: 0.5)

  Console.print("{fit.poles.size} poles behind a delay of {fit.delay()}")
  Console.print("at 10.1 it's off by {fit.at_frequency(10.1).distance_to(measure(10.1)).to_fixed(2)}")
}
```
```text
3 poles behind a delay of 0.5
at 10.1 it's off by 0.00
```

Rounding aside, the fit is now e^(−sT) × (`constant()` + the sum of the poles' terms).
- `at`, `at_real` and `at_frequency` include the delay. `support()` holds your values as you measured
  them, and `error` is measured against those.
- The poles, residues, zeros, constant, modes, flags and weights describe the part in brackets, by the
  rules for any system.

The delay is never guessed or adjusted. If you aren't sure of it, err on the short side, for the reasons
under [Wrong delays](#wrong-delays).

### A system's weights

You only need this to evaluate a system's barycentric form yourself. Each support point also stands for
its mirror image, even at 0. With c for the constant and * for a conjugate, the fit is

```text
v c + Σ ( wⱼ fⱼ / (s − zⱼ) + wⱼ* fⱼ* / (s − zⱼ*) )
──────────────────────────────────────────────────
v   + Σ ( wⱼ    / (s − zⱼ) + wⱼ*     / (s − zⱼ*) )
```

The weight v is real, and where it isn't 0 it allows one more pole. A constant fit may have no support
points. With a delay, put fⱼ e^(zⱼT) in place of each fⱼ before taking its conjugate, and multiply the
whole ratio by e^(−sT).

## Limits

### What the poles and zeros mean

- They're those of the fit. Near the samples they approximate your function's, but far ones, and strings
  of them along a branch cut, only stand in for its shape.
- A double pole comes out as two close ones with large, opposite residues, and a multiple zero comes out
  as a ring of them.
- A pole that's thousands of times further off than the samples are wide may share only a few digits of
  its residue with your function's. A residue that's too large for a float is infinite.

### Adding up the poles' terms

The terms lose only the digits that rounding each to a float costs. But their sum loses as many digits as
they're larger than it is, where `at` doesn't:
- Close poles cancel each other. A double one, as with critical damping or a free mass, usually costs about
  8 of the 16 digits, and can cost all of them if a sample lands on it. A higher one costs more, and so can
  the many poles that stand for a delay.
- A system that's still rising at the top of the band, as an inductor is, needs a far pole and a large
  constant that cancel. Such a pole is brought in to about 1e8 times the top frequency, which costs 8
  digits. A tolerance below 1e-8 leaves it further off, and can cost nearly all of them.
- A frequency that's tiny beside the others can cost most of the digits too. With a support point at 1e-13
  of the other frequencies, the sum has agreed with `at` to only about 4 digits.

### Jumps, kinks and bad samples

- A jump or a kink between exactly flat or straight stretches needs about twenty samples on each side.
  Otherwise the short side is left out as bad samples, and the tolerance is missed.
- A kink's fit can be far off between samples, beside poles that it flags.
- A bad sample among exact ones is left out at a tight tolerance. At a loose one it's common for it to
  keep a pole, so that the call succeeds. With 0.1 added to one sample away from the ends, 8 of 16 calls
  succeeded at 1e-4, two at 1e-6 and none at 1e-10. Among the first or last three samples, it often keeps
  a pole at any tolerance.

### Noisy samples

When the samples show noise, cleanup fits them again by least squares, and keeps just the poles that
stand out from it. The support points are then samples that lie close to that fit.
- A resonance needs a peak of about ten standard deviations, seen by several samples. Peaks that overlap
  heavily may be merged, and if there are more than `max_support` has room for, a best effort may lose
  them all.
- On a baseline that's a thousand times its height, a peak under twice the allowed error can be lost, so
  that the call fails where a tighter tolerance succeeds.
- Poles far from the samples, such as the mirror images of a sweep's resonances, are only roughly
  placed. There may be fewer of them than there really are, and `fit` may make them unstable.
- One sample that's about five standard deviations off, or more, can't be told from a very narrow
  resonance. It may keep a pole, which is right next to it. Smaller misses can do that together by
  chance, as they did in 15 of 192,600 drawn fits.
- If a fit leaves more than 16 tall spikes, they're taken for glitches and left out, so the tolerance
  is missed. A best effort then follows the other samples, though some glitches may keep a pole.
- The noise is taken to be about the same size everywhere. If it grows with the values, as in
  rounding to significant digits, a best effort can keep false poles beside the peaks. Set the
  tolerance by the noise at the largest value instead.
- Noise that drifts, and so runs alike over many samples, can keep false poles in a best effort too.
- Rounding so coarse that the values run in long flat steps can be fitted as steps by a best effort.
  Allow an error of three steps instead.
- With under 24 samples there's no second fit. With under 40, with under four for each pole, or with
  noise over 5% of the largest values, a tolerance below the noise can leave false poles.

### Huge samples

A sample that lands on a pole, as tan's does at π/2, dwarfs the rest, and so does an overload reading.
Some samples are *huge* if they're at most a tenth of all, each one's magnitude is over a million
times that of every remaining one, and the remaining values aren't all zero. If several sets qualify,
the largest counts.

With cleanup on, the fit follows the remaining samples about as closely as a best effort on those alone
would at the same tolerance, and finds their poles. Huge samples on those poles are fitted too, so the
call succeeds. A huge sample that the others don't bear out is left out.
- `allowed_error` is still the tolerance times the largest of all the values, and with `error` it
  still decides whether the call fails. So neither says how well the remaining samples are fitted.
- The remaining samples have to show the pole. If they're too sparse or noisy to place it, the huge
  sample is left out. That's likeliest for a weak or multiple pole, or at an end.
- True values are left out too if they're huge but on no pole, unless the others' fit predicts them.
  That goes for 1/√|x| at 1e-17, for growth of a million times from one sample to the next, and for a
  Gaussian pulse that's a few samples wide, with exact tails. Turn cleanup off for those.
- A sample that's very large but not huge still loosens the fit of the others. Lower the tolerance.
- A huge sample that's missed only by the rounding of its point, as when merged sweeps both land on
  a pole, is a support point with a weight of 0. It adds no pole or zero.

### What a sweep can't settle about a system

- A pole far outside the band is only roughly placed. Poles there stand in for whatever is outside,
  so they may be more or fewer than the true ones, and their modes needn't be real resonances.
- A stable fit doesn't show that your system is stable. An unstable pole that's weak, far from the
  band, or within the noise of the axis can be matched by stable ones. Sampled from 0 to 50, a mode
  plus 1/(s − 200) gets a stable fit at 1e-6.
- A miss doesn't show that it's unstable, and nor does an unstable pole that you allowed. The search
  can overlook a stable fit, above all with under three samples for each support point. And no stable
  system follows a model that isn't causal, such as one with a constant loss factor, very closely.
- A response that's all zeros can get one pole with a residue of 0, which may be unstable if you allow that.
- A sweep of eight decades or more sometimes gets a pole or two that it doesn't need.

### Wrong delays

The numbers here are for the example under [A known delay](#a-known-delay), whose true delay is 0.5.
- If the delay is too short, poles stand in for the rest. With 0.45, the example gets 6 poles.
- Even a slight error either way changes the constant, which is −0.83 with 0.4999, and 213 with 0.501.
- If it's too long, the part in brackets has to respond before its input arrives, which no stable
  system does. A small excess can still be matched within the band, by extra poles and a gain outside it
  that may be enormous. With 0.51, the example succeeds with 7 poles and a constant of over 100,000,
  which would spoil a simulation. A larger excess, such as 0.6, misses the tolerance, or gets unstable
  poles if you allow them.
- Right or wrong, a delay leaves the fit no finite value where T times the point's imaginary part overflows.

### Speed

These times are for one core, and bench/main.stet measures those in the first two items.
- `fit` takes 0.2 s for 100,000 samples with a dozen poles. A tolerance below the noise runs all 100 steps,
  which takes 0.2 s for 1,000 samples and 5 s for 100,000.
- On a noisy sweep of 100,000 samples, `fit_system` takes up to about three times as long as `fit`. That's
  0.3 s with a few modes, and 25 s with a tolerance below the noise.
- With 100,000 noisy samples, `fit` can be as slow at the advised tolerance as at one below the noise.
- Finding dozens of noisy peaks, or giving up on them, can take half a minute.
- Looking for stable poles in place of unstable ones adds at most about 15 s, and only a few seconds where
  the fit stays far off. So if a delay is much too long, as a round trip is, a sweep of 1,000 samples
  misses the tolerance in seconds.

## What's proved

These hold for every fit that `fit`, `fit_real` or `fit_system` returns. With a delay, they're about your
values as you measured them.
- Each support point is one of your samples, no point is used twice, and `at` returns each one's
  value bit for bit.
- `error` is the distance from the returned function to the furthest of all your samples. It's
  infinite only if that distance overflows, or the function has no finite value at a sample.
- `allowed_error` is the tolerance times the magnitude of your largest value.
- Unless you set `best_effort`, `error` is finite and at most `allowed_error`. `meets_tolerance()`
  says whether it is.
- A listed pole is flagged exactly when the rule under [Flagged poles](#flagged-poles) says, and
  `flagged_poles()` gives just those.
- Every listed pole and zero is at a finite place.
- No residue is NaN. That's checked on every call, which would fail with `OutOfRange` otherwise.

For `fit`, `is_real` is true exactly when all of your points and values are real. `fit_real` returns a fit
exactly when `fit` would for the same numbers, and it's the same fit. `at_real` is the real part of `at`,
and on a fit from `fit_real` it returns each support value bit for bit.

These hold for every fit that `fit_system` returns:
- `delay()` equals the delay that you gave.
- Each listed pole is real with a real residue, or has an exact conjugate with the conjugate residue
  and the same flag. Each listed zero is real or has an exact conjugate. The constant is finite.
- Unless you passed `may_be_unstable`, no listed pole has a positive real part. That's checked on every
  call, which would panic otherwise. That the search always passes the check is only tested.
- `modes()` has one mode for each listed pole above the real axis and no other, with that pole's
  residue, flag, natural frequency and damping ratio. `at_frequency(ω)` is `at` iω.

These hold for the failures of `fit` and `fit_system`:
- A call fails with `BadSetting` exactly when a setting is bad, and otherwise with `BadSamples` exactly
  when the samples are.
- It fails with `ToleranceMissed` only without `best_effort`, and the error in that failure is over the
  allowed one.
- When `fit_system` names a sample as negative, that one is. It names the delay exactly when that's the
  only bad setting. With good settings and samples, it fails with `OutOfRange` if the delay times a
  frequency overflows.

The proofs stop here:
- Distances and products are those of 64-bit floats, with magnitudes by the standard `hypot`.
- They don't say that a fit is found. A search that always gave up would pass them.
- They don't say that a best effort is close, so check its `error`. It can exceed your largest value.
- They don't say that the listed poles, residues and zeros are the function's, or that none is missing.
  Flags, stability and modes are proved only of that list.
- They cover calls that return. Indexes and list sizes are checked at run time, as is the need
  for `is_real` or `is_system()`. The search isn't proved to end.
- Nothing bounds the error between samples.

## What's only tested

Tests check each of these on known and drawn inputs, but no proof covers them:
- A fit is found, with at most `max_support` support points, even where points nearly repeat.
- The poles, residues and zeros are those of the function that `at` evaluates. Fits of drawn noisy
  samples are rebuilt from their roots, and have to agree with `at` to nine digits.
- The poles' terms lose only what rounding costs, at close and multiple poles and far from 0.
- The poles, residues and zeros are near the true ones, by known functions, drawn noisy measurements and
  a 50-digit reference.
- Poles, zeros and modes are sorted. For real samples, poles and zeros are real or in conjugate pairs.
- Cleanup removes the poles that noise made, keeps the true ones even in a crowded spectrum, and leaves
  out bad samples.
- The right samples count as huge, they don't spoil the fit of the others, and those on poles are fitted.
- A real fit has no imaginary part on the real line, so `error` is the worst miss of `at_real` too.
- A system's fit is its constant plus its poles' terms, tends to that constant, follows the formula for
  its weights, and has conjugate values at conjugate points.
- A fit with a delay is e^(−sT) times such a system. The right delay adds no poles, and one that's much
  too long is refused in seconds.
- A stable fit is found, with the right number of poles, and a value at 0 that isn't real is never a
  support point.
- `fit_real` fails for the same reason as `fit`.
- The complex arithmetic is right, and `at` follows the barycentric form between support points.

## Working on the package

`stet prove` proves the claims, and `stet test --scripts` runs all of the tests. NOTES.md has the rules
that a change has to keep.

| Where | What's there |
|-|-|
| aaa.stet | Everything that a caller can use, with its claims |
| fitting/ | The algorithm. Read it from solution.stet, which runs each stage |
| numeric/ | The arithmetic under it |
| `.tests` files beside a module | That module's own tests |
| tests/ | Tests that try the package as a caller would, and their helpers |
| test/ | Programs that fit inputs too large or slow for those tests. Stet looks for such scripts in a folder of just this name, and only runs them with `--scripts` |
