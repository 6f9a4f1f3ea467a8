# Notes

## Rules that must always hold
1. Every support point is one of my samples, and no point is used twice.
2. Evaluating the fit at a support point gives back my value exactly.
3. The reported error is the worst miss of the function that I get, over all of my samples.
4. I'm never handed a fit that misses my tolerance, unless I asked for a best effort.
5. The poles, residues and zeros are those of the function that I get, and so are a system's constant
   and modes. The poles' terms lose only the digits that rounding each to a float costs, and a residue
   is never NaN.
6. Every pole found on my safe interval, or 10 times closer to it than to any sample, is flagged. So is
   one that's at least a million times closer to a sample on it than to every other sample. Otherwise
   none that's far from it is.
7. Cleanup removes the poles that noise made, and keeps the ones that my data needs.
8. A sample that lands on a pole doesn't spoil the fit of my other samples, or hide their poles.
9. A system's fit is always real, and it's stable unless I said that it may not be. Its support points
   are never mirror images.
10. Rounding aside, a system's fit is e^(−sT) × (constant + the sum of residue/(s − pole)), so it has
    no pole at infinity. T is the delay that I gave, and is never guessed or adjusted. No delay is the
    same as a delay of 0, which costs no time.

With a delay, rules 1 to 4 are about my values as I measured them and the whole function. Rules 5 to 7,
and those below for cleanup, huge samples and systems, are about the part in brackets and the values
with the delay taken out.

## Cleanup
- A fit that meets the tolerance only by following noise or an outlier counts as a miss. But a fit
  through every one of a few noisy samples meets it, false poles and all.
- A pole is faint if it moves no more than three samples by more than the error that's allowed.
  Faint poles are removed as long as the tolerance is still met.
- If the tolerance is out of reach, a fit of exact samples is the simplest one found within twice the
  least error, or within 1e-14 of the largest value (1e-13 for a system) if that's more.
- A fit is taken to be following noise if more than three of its poles, and over a third, are faint
  at the level of the noise. It's given up for an earlier one, provided that one is off by less than
  1% of the fourth largest value.
- Samples are noisy, and so get a second fit by least squares, if the fit's misses are rough from one
  sample to the next, by more than 1e-13 of the largest value and 1e-4 of the error. If the search
  misses by over 5% of the values' range, it's enough that they're rough around the worst miss.
- The second fit keeps a pole if it lowers the squared misses by more than luck could, and either moves
  the fit by over three standard deviations or is what meets the tolerance. Poles are added by the same
  rule while the tolerance is missed, and two pairs that are added together have to gain twice what
  luck could.
- If the tolerance is still missed, every clear peak is added before any is judged by that rule. A peak
  is clear at 6 times the roughness around it. That takes 50 times if it's under 5% of the values' range,
  unless a tolerance above that roughness calls for it. They're all given up unless the highest ends 6
  times above the usual miss, with fewer than `max_support` poles.
- If the second fit misses the tolerance, and by more than the first, it's only used where what it
  misses is plainly noise.
- A sample that only a pole sitting right on it can reach is an outlier, unless the values bear
  the pole out: it moves the next sample by more than the tolerance allows the other values, and its
  own sample far more.
- A spike is a sample whose miss is further from its neighbors' than the tolerance allows, and 20
  times further than theirs are from each other, there or usually. Spikes are outliers if there are more
  than 16, and they're at most half of the samples. Fewer may keep their poles, since each could be a
  narrow resonance.

## Huge samples
- If the remaining samples have huge ones of their own, those are huge too, and so on.
- Fitting huge samples may take the error on the remaining ones, outliers aside, up to the largest
  of: the tolerance times their largest value, 10 times their error alone, and 1e-13 of that value.
  A huge sample that would cost more is an outlier.
- The others, noisy or not, bear a huge sample out if their fit gives its value to within half, or has a
  pole that stands above their noise and is 100 times closer to it than to any of them. As little as 5
  times will do for a fit that's too rough to place the pole better. A multiple pole's factors multiply.
- Before one is left out, the others are fitted again at 1e-13, with up to 16 more support points.
  That fit is used if it reaches more huge samples.

## Systems
- Cleanup keeps or removes a conjugate pair whole, and counts it as one pole in the rules above. It
  leaves no pole that's there just to make the count odd or even.
- With or without cleanup, a search that stalls is ended by least squares if that meets the tolerance.
- A pole that's right of the imaginary axis by less than the last bit of its imaginary part is listed
  on the axis.
- Other unstable poles are reflected. If that costs the tolerance, stable poles are fitted by least
  squares, and added or removed as the samples call for, even without cleanup. That needs 8 samples,
  and uses at most a third of them as support points.
- That search stops after several seconds' work, or an eighth of that while it leaves over a tenth of the
  values' sum of squares. The work is counted and not timed, so answers don't depend on the machine's speed.
- If that misses too, a best effort is the first stable fit tried that's within 1.25 times the least
  error. It may be a constant.
- The delay times a frequency is rounded to a float, and any finite product is accepted, however many
  turns of phase it is.
- Far left or right of the imaginary axis, the fit overflows or vanishes only if the whole product
  does, and not as soon as e^(−sT) does. It stays real on the real line even then.

## Edge cases
- -0 is 0, as a point, a frequency or a delay. So it isn't negative, and such a delay is given back as 0.
- Up to 100 samples may all but repeat a point, as when sweeps are merged, without spoiling the fit.
- A tolerance of 0 is allowed, but rounding usually makes it a miss.
- If too few samples are left to fix the weights, the denominator's degree is lowered, so two samples
  give a line.
- Poles and zeros at infinity aren't listed, though rounding can leave one that's finite and very
  far away. Nor are those that are too far away for a float. The zero function has no zeros listed.
- A negative frequency is only reported if the samples are bad in no other way.
- A fit is `OutOfRange`, even as a best effort, if:
  - the error and the allowed error both overflow.
  - two points are closer than 1e-280 of the largest one, and either is needed as a support point.
  - a system's constant, its constant's weight or its furthest pole doesn't fit in a float.
  - a value overflows as the delay is taken out. Its magnitude has to be within rounding of the largest
    float for that.
