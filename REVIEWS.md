# Reviews

## 2027-01-08, at d45ba5a

I called the library from a program that isn't committed, about 100,000 times:
- Systems built from known poles, on even, log, narrow and random sweeps, with and without noise and
  delays. Some were shuffled, merged, gapped, or had glitches and overloads.
- 23 real functions on four grids, with residues of double poles checked against 80-digit arithmetic.
- From 1 to 100 awkward samples (ties, steps, pure noise, points that nearly repeat), with every option.
- Delays that are too short and too long.

Nothing panicked. The ticket's formula held, and the right delay added no poles to speak of. Only bug 3
involves a delay. Options are the defaults unless they're given. "Rounded" means that each real and
imaginary part is rounded. M(w, d) is w²/(s² + 2dws + w²).

### Bugs, worst first

**1. `fit` gives wrong residues at a double pole, with no warning.**
- Input: `fit_real` of 1/(x − 1.5)² at x = k/100, for k from 0 to 100, at 1e-12.
- Right: two opposite residues, as README.md says, that belong to the returned function (NOTES.md,
  rule 5). Worked out from its own `support()` and `weights()`, they're ±4,422,934i.
- Got: −84,022 ± 4,584,483i. The sum of residue/(x − pole) at 0.25 is 134,435, where `at` gives 0.64.
- With the pole at 0.505, as 1/((x − 0.505)(x − 0.505)), they're −3.63e9 and 5.71e9, for ±5.98e9. With
  1/(x − c)² at the first 10 to 200 whole numbers, 166 of 200 fits had residues that missed being
  opposite by over a tenth of their size.
- Close simple poles suffer too. For 1/((x − 1.5)(x − 1.50001)) on the first grid, the sum at 0.255 is
  −2.23, where `at` gives 0.645.
- A residue can be NaN. Take 1/x² at x = 1 to 19, with 1e30 at x = 0, at 1e-10. The call succeeds, and
  one residue is ∞ + NaN i. The function's own are ±8.9e14i, which fit in a float.
- `fit_system` gets 1/(s + 1)² right, where `fit` of the same samples doesn't.

**2. On a wide log sweep, `fit_system` can return a fit that's further off than the values are large.**
- Input: 0.08s/(s² + 0.08s + 4) + 500/(s + 500) + 10000/(s + 10000), rounded to three decimals, at the
  frequencies 10^(k/200), for k from 0 to 1,200. The tolerance is 1e-3, which is ten standard
  deviations, as README.md advises. No value is over 3.
- Right: success with four poles. That's what it gives at the tighter 3e-4, with an error of 0.0007,
  and what `fit` gives at 1e-3.
- Got: `ToleranceMissed`, with an error of 5.18 where 0.003 is allowed. At 5e-4 the error is 27, and at
  2e-3 it's 42. A best effort has the right poles with wrong residues (7,702 for 10,000, and 2,774 for
  500), and misses 986 of the 1,201 samples. The constant 0 would be closer.
- README.md lets the search overlook a stable fit, but `may_be_unstable` changes nothing here, and the
  call succeeds with cleanup off.
- 10 of about 8,000 such sweeps, of 4 to 9 decades, missed their tolerance with the right number of
  poles. One over 5 decades with Gaussian noise had an error of 157,310, on values under 1.5.

**3. A delay that's much too long can take many minutes to fail.**
- Input: the ticket's case 1, which is e^(−5e-9 s) × a/(s + a) × M(a, 0.5) with a = 5e10, at k × 1e8 for
  k from 1 to 1,000, at 1e-10. Give a delay of 1e-8, as someone would who took the round trip.
- Right: `ToleranceMissed` in seconds. README.md's worst case is half a minute. With `may_be_unstable`,
  the call takes 0.5 s.
- Got: that failure after 390 s. With the values rounded to three decimals, at 3e-3, I stopped it after
  570 s. README.md's own example, at 1,001 frequencies from 0 to 50 and with a delay of 10, took 290 s.
  These ran up to three at a time on four cores.

**4. `fit_system` can succeed with many false modes.**
- Input: 0.1s/(s² + 0.1s + 25) + 1e4/(s + 1e4) + 2e4/(s + 2e4), rounded to two decimals, at the
  frequencies 10^(k/100), for k from 0 to 600, at 0.01. That's ten standard deviations.
- Right: four poles and one mode, at 5 (NOTES.md, rule 7). It gives those at 0.009 and at 0.011.
- Got: 19 poles and eight modes. The false ones include 9.8, 1,738 and 10,989, each with a damping
  ratio under 0.004. README.md warns of coarse rounding only for a best effort, and this isn't one.
- 7 of the sweeps under bug 2 had over five poles too many.

### For the owner to decide

The rules as they're written allow these, but each could hurt a user. I left out the limits of systems,
which the ticket calls settled.
- **A pole at 0 loses its flag if a sample lands on it, and the safe interval ends there.** Take
  1/s + M(10, 0.1) at k/4, for k from 1 to 200, at 1e-10, with a safe band from 0 to 50. The integrator
  is flagged. Add an overload reading of 9.9e37 at frequency 0, and the call succeeds with the pole at
  −1e-38 and nothing flagged. `fit_real` does the same for 1/x on [0, 1], though it flags 1/(x − 1) on
  [1, 2]. I'd flag it.
- **Near rounding, false poles survive cleanup, and raise false alarms.** exp(x) at −cos(πk/4999), for k
  from 0 to 4,999, at 1e-13 and safe on [−1, 1], has a flagged pole at 0.9999995, of strength 1e-16.
  exp(20x) at 3,000 such points has five. tan(5x) at 5,000 even points has one beside its true four.
- **A delay that's slightly off changes the constant, either way.** README.md's example has a constant
  of 2. It succeeds with 213 at a delay of 0.501, and 3e9 at 0.55. Erring short, as README.md advises,
  keeps the constant small but not right: it's −0.83 at 0.4999, and −1.96 at 0.45.
- **Noise can hide a double pole from the flags,** as README.md says. 1/(x − 0.3333)² at 1,000 even
  points on [−1, 1], with noise of 1e-5 of the largest value, succeeded at 1e-4 with nothing flagged.
- **One bad sample can pass as a pole,** as README.md says. exp(x) at k/100, for k from 0 to 100, with
  0.1 added at 0.4, succeeds at 1e-4 with a pole there.
