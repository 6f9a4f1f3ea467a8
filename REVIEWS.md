# Reviews

Bugs 1, 2, 3 and 5, and the flag at 0, have since been fixed, and the inputs of bugs 4 and 6 now fit well.
The owner has settled the rest as built, and README.md gives them as limits.

## 2027-01-08, at d45ba5a

I called the library from a program that isn't committed, about 100,000 times:
- Systems built from known poles, on even, log, narrow and random sweeps, with and without noise and
  delays. Some were shuffled, merged, gapped, or had glitches and overloads.
- 23 real functions on four grids, with residues of double poles checked against 80-digit arithmetic.
- From 1 to 100 awkward samples (ties, steps, pure noise, points that nearly repeat), with every option.
- Delays that are too short and too long.

Nothing panicked. The ticket's formula held, and the right delay added no poles to speak of. Only bug 3
involves a delay. Options are the defaults unless they're given. "Rounded" means that each real and
imaginary part is rounded. M(w, d) is w²/(s² + 2dws + w²).

### Bugs, worst first

**1. `fit` gives wrong residues at a double pole, with no warning.**
- Input: `fit_real` of 1/(x − 1.5)² at x = k/100, for k from 0 to 100, at 1e-12.
- Right: two opposite residues, as README.md says, that belong to the returned function (NOTES.md,
  rule 5). Worked out from its own `support()` and `weights()`, they're ±4,422,934i.
- Got: −84,022 ± 4,584,483i. The sum of residue/(x − pole) at 0.25 is 134,435, where `at` gives 0.64.
- With the pole at 0.505, as 1/((x − 0.505)(x − 0.505)), they're −3.63e9 and 5.71e9, for ±5.98e9. With
  1/(x − c)² at the first 10 to 200 whole numbers, 166 of 200 fits had residues that missed being
  opposite by over a tenth of their size.
- Close simple poles suffer too. For 1/((x − 1.5)(x − 1.50001)) on the first grid, the sum at 0.255 is
  −2.23, where `at` gives 0.645.
- A residue can be NaN. Take 1/x² at x = 1 to 19, with 1e30 at x = 0, at 1e-10. The call succeeds, and
  one residue is ∞ + NaN i. The function's own are ±8.9e14i, which fit in a float.
- `fit_system` gets 1/(s + 1)² right, where `fit` of the same samples doesn't.

**2. On a wide log sweep, `fit_system` can return a fit that's further off than the values are large.**
- Input: 0.08s/(s² + 0.08s + 4) + 500/(s + 500) + 10000/(s + 10000), rounded to three decimals, at the
  frequencies 10^(k/200), for k from 0 to 1,200. The tolerance is 1e-3, which is ten standard
  deviations, as README.md advises. No value is over 3.
- Right: success with four poles. That's what it gives at the tighter 3e-4, with an error of 0.0007,
  and what `fit` gives at 1e-3.
- Got: `ToleranceMissed`, with an error of 5.18 where 0.003 is allowed. At 5e-4 the error is 27, and at
  2e-3 it's 42. A best effort has the right poles with wrong residues (7,702 for 10,000, and 2,774 for
  500), and misses 986 of the 1,201 samples. The constant 0 would be closer.
- README.md lets the search overlook a stable fit, but `may_be_unstable` changes nothing here, and the
  call succeeds with cleanup off.
- 10 of about 8,000 such sweeps, of 4 to 9 decades, missed their tolerance with the right number of
  poles. One over 5 decades with Gaussian noise had an error of 157,310, on values under 1.5.

**3. A delay that's much too long can take many minutes to fail.**
- Input: the ticket's case 1, which is e^(−5e-9 s) × a/(s + a) × M(a, 0.5) with a = 5e10, at k × 1e8 for
  k from 1 to 1,000, at 1e-10. Give a delay of 1e-8, as someone would who took the round trip.
- Right: `ToleranceMissed` in seconds. README.md's worst case is half a minute. With `may_be_unstable`,
  the call takes 0.5 s.
- Got: that failure after 390 s. With the values rounded to three decimals, at 3e-3, I stopped it after
  570 s. README.md's own example, at 1,001 frequencies from 0 to 50 and with a delay of 10, took 290 s.
  These ran up to three at a time on four cores.

**4. `fit_system` can succeed with many false modes.**
- Input: 0.1s/(s² + 0.1s + 25) + 1e4/(s + 1e4) + 2e4/(s + 2e4), rounded to two decimals, at the
  frequencies 10^(k/100), for k from 0 to 600, at 0.01. That's ten standard deviations.
- Right: four poles and one mode, at 5 (NOTES.md, rule 7). It gives those at 0.009 and at 0.011.
- Got: 19 poles and eight modes. The false ones include 9.8, 1,738 and 10,989, each with a damping
  ratio under 0.004. README.md warns of coarse rounding only for a best effort, and this isn't one.
- 7 of the sweeps under bug 2 had over five poles too many.

### For the owner to decide

The rules as they're written allow these, but each could hurt a user. I left out the limits of systems,
which the ticket calls settled.
- **A pole at 0 loses its flag if a sample lands on it, and the safe interval ends there.** Take
  1/s + M(10, 0.1) at k/4, for k from 1 to 200, at 1e-10, with a safe band from 0 to 50. The integrator
  is flagged. Add an overload reading of 9.9e37 at frequency 0, and the call succeeds with the pole at
  −1e-38 and nothing flagged. `fit_real` does the same for 1/x on [0, 1], though it flags 1/(x − 1) on
  [1, 2]. I'd flag it.
- **Near rounding, false poles survive cleanup, and raise false alarms.** exp(x) at −cos(πk/4999), for k
  from 0 to 4,999, at 1e-13 and safe on [−1, 1], has a flagged pole at 0.9999995, of strength 1e-16.
  exp(20x) at 3,000 such points has five. tan(5x) at 5,000 even points has one beside its true four.
- **A delay that's slightly off changes the constant, either way.** README.md's example has a constant
  of 2. It succeeds with 213 at a delay of 0.501, and 3e9 at 0.55. Erring short, as README.md advises,
  keeps the constant small but not right: it's −0.83 at 0.4999, and −1.96 at 0.45.
- **Noise can hide a double pole from the flags,** as README.md says. 1/(x − 0.3333)² at 1,000 even
  points on [−1, 1], with noise of 1e-5 of the largest value, succeeded at 1e-4 with nothing flagged.
- **One bad sample can pass as a pole,** as README.md says. exp(x) at k/100, for k from 0 to 100, with
  0.1 added at 0.4, succeeds at 1e-4 with a pole there.

## 2027-01-08, at 1a42f4a

A second review of the same code, where the first didn't look. I made about 19,000 calls of `fit` and
`fit_system`, from a program that isn't committed. Nothing panicked. I found no bug in:
- Known poles, sampled on circles, arcs, spirals, grids and scattered points of the complex plane.
- Butterworth, Chebyshev and repeated-pole filters of five kinds up to order 12, and systems with up to
  80 modes.
- The zeros of polynomials up to degree 40, narrow bands far from 0, and units from 1e-100 to 1e100.
- Resonances on a coarse sweep merged with a fine one, and a `max_support` with little or none to spare.

Bugs 5 to 7 came from noisy curves and spectra. The numbers go on from the first review's. Options are
the defaults unless they're given. "Noise of h" adds h × (2u/2147483647 − 1) to each value in turn,
where u starts at 1, and becomes 48271u mod 2147483647 before each use. Its standard deviation is 0.58h.

### Bugs, worst first

**5. `fit` loses every peak of a slightly noisy spectrum that has eight or more.**
- Input: the sum of 1/(1 + (x − 10j)²) for j from 1 to 8, rounded to two decimals, at x = k/100, for k
  from 0 to 9,000. The tolerance is 0.03, which is ten standard deviations and three steps of the
  rounding, as README.md advises.
- Right: success with the 16 poles 10j ± i (NOTES.md, rule 7). Each peak is 350 standard deviations high
  and 200 samples wide. Every second sample alone gives 16 poles, with an error of 0.006.
- Got: `ToleranceMissed`, with an error of 0.76. A best effort is the constant 0.27, with no poles, at
  each of five tolerances from 1e-6 to 0.3. The failure advises raising `max_support`, but 200 changes
  nothing. It also misses with cleanup off.
- It isn't the rounding. With noise of 0.01 instead, at x = k/30 for k from 0 to 2,700, a best effort
  at 0.06 has no poles either.
- It's common. I drew spectra with uneven peaks, 4,001 samples and Gaussian noise of 0.01, and allowed
  an error of 0.1. Out of 40 each, none missed with 4 or 6 peaks, 5 did with 8, 35 with 12, and 39 with 20.
- Complex responses suffer too, from 10 modes up. `fit_system` found every mode in those same samples.

**6. `fit` misses the tolerance on a smooth, slightly noisy curve if its points are on a log scale.**
- Input: sin(50x)/(50x) with noise of 0.002, at x = 10^(−k/1000), for k from 0 to 3,000, at 0.012.
  That's ten standard deviations. Even the last wave has over 50 samples.
- Right: success with about 17 poles. It gives those, with an error of 0.0024, at 1,001 points on the
  same log scale, and at 3,001 even ones.
- Got: a best effort has 8 poles and an error of 0.050, which is 43 standard deviations. Over six
  decades it has 6 poles and an error of 0.062.

**7. A large baseline makes `fit` lose a peak, and fail where a tighter tolerance succeeds.**
- Input: 1000 + 1/(1 + ((x − 0.3)/0.02)²) with noise of 0.1, at x = k/200, for k from 0 to 200, at 6e-4.
  That allows an error of 0.6, or ten standard deviations. The peak is 17 of them high.
- Right: success with two poles and an error of 0.10. It gives that at the tighter 3e-4, and with a
  baseline of 0, 10 or 100 and the same allowed error.
- Got: `ToleranceMissed`, with an error of 1.14. A best effort has no poles.
- 5 of 160 such peaks were lost on this baseline, and none of 320 on a baseline of 0 or 10.

**8. `fit_system` gives a pole to a response that's all zeros,** as from a channel with no coupling.
- Input: the value 0 at each of the frequencies 1 to 100, at 1e-6.
- Right: no poles, since the function has none (NOTES.md, rule 5). There are none if frequency 0 is
  added, if the values are all 1, or by `fit`.
- Got: a pole at −156.1, with a residue of 0. With `may_be_unstable` it's at +156.1, so a caller who
  checks the poles would call the system unstable.

### For the owner to decide

- **Noise makes `fit` slow at the advised tolerance.** 1/(1 + ((x − 0.4)/0.02)²) with noise of 0.001, at
  100,000 even points on [0, 1), takes 15 s to find its two poles at 0.006. That's as long as at 1e-9,
  where 0.06 takes 0.4 s. README.md warns of that cost only for a tolerance below the noise.
- **A kink can raise a false alarm.** min(1, 1.3 sin(3x)) with noise of 1e-4, at x = k/200, for k from 0
  to 200, succeeds at 6e-4. Safe on [0, 1], it has a flagged pole at 0.756, of strength 2e-6.
- **Values with a fixed number of significant digits get false modes in a best effort,** as README.md
  says. But it also advises a best effort if you don't know the noise. Take M(10, 0.01) at the
  frequencies k/20, for k from 0 to 1,000, with each part cut to three significant digits by rounding.
  `fit_system`'s best effort at 1e-9 has 20 poles for the true two.
