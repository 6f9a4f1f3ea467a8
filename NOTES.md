# Notes

## Open questions
- Should a system of just one frequency have its pole flagged? With no other sample, the million-times part
  of rule 6 flags it wherever it is, if that frequency is safe. I kept to the rule's words.

## Rules that must always hold
1. Every support point is one of my samples, and no point is used twice.
2. Evaluating the fit at a support point gives back my value exactly.
3. The reported error is the worst miss of the function that I get, over all of my samples.
4. I'm never handed a fit that misses my tolerance, unless I asked for a best effort.
5. The poles, residues and zeros are those of the function that I get. The poles' terms lose only the
   digits that rounding each to a float costs, and a residue is never NaN.
6. Every pole found on my safe interval, or 10 times closer to it than to any sample, is flagged. So is
   one that's at least a million times closer to a sample on it than to every other sample. Otherwise
   none that's far from it is.
7. Cleanup removes the poles that noise made, and keeps the ones that my data needs.
8. A sample that lands on a pole doesn't spoil the fit of my other samples, or hide their poles.
9. A system's fit is always real, and it's stable unless I said that it may not be.
10. A system's constant and modes are those of the function that I evaluate.
11. Rounding aside, the function that I evaluate is e^(−sT) × (constant + the sum of
    residue/(s − pole)), with the delay T that I gave. T is never guessed or adjusted.
12. A delay of 0 gives the same answers as no delay, and as fast.

Rules 1 to 8 hold for a system too. Its support points are never mirror images, and its safe interval
is a band of frequencies along the imaginary axis. With a delay, rules 1 to 4 are about my values as I
measured them and the whole function, and rules 5 to 7 and 10 are about the part in brackets.

## Cleanup
- A fit that meets the tolerance only by following noise or an outlier counts as a miss.
- A pole is faint if it moves no more than three samples by more than the error that's allowed.
  Faint poles are removed as long as the tolerance is still met.
- If the tolerance is out of reach, a fit of exact samples is the simplest one found within twice the
  least error, or within 1e-14 of the largest value if that's more.
- A fit is taken to be following noise if more than three of its poles, and over a third, are faint
  at the level of the noise. It's given up for an earlier one, provided that one is off by less than
  1% of the fourth largest value.
- Samples are noisy if the fit's misses are rough from one sample to the next, by more than 1e-13 of
  the largest value and 1e-4 of the error. Other samples keep the fit that the rules above give. If the
  search misses by over 5% of the values' range, it's enough that they're rough around the worst miss.
- Noisy samples are fitted again by least squares. A pole is then kept if it lowers the squared
  misses by more than luck could, and either moves the fit by over three standard deviations or is
  what meets the tolerance. Poles are added by the same rule while the tolerance is missed, and two
  pairs that are added together have to gain twice what luck could.
- If the tolerance is still missed, every clear peak is added before any is judged by that rule. A peak
  is clear at 6 times the roughness around it. That takes 50 times if it's under 5% of the values' range,
  unless a tolerance above that roughness calls for it. They're all given up unless the highest ends 6
  times above the usual miss, with fewer than `max_support` poles.
- If that second fit misses the tolerance, and by more than the first, it's only used where what it
  misses is plainly noise. README.md gives the limits.
- A sample that only a pole sitting right on it can reach is an outlier, unless the values bear
  the pole out: it moves the next sample by more than the tolerance allows the other values, and its
  own sample far more. The fit is made again without an outlier, which still counts in the error.
- A spike is a sample whose miss is further from its neighbors' than the tolerance allows, and 20
  times further than theirs are from each other, there or usually. If a fit leaves more than 16
  spikes, and they're at most half of the samples, they're outliers.
- Up to 16 lone spikes in noisy samples may keep their poles, since each could be a narrow resonance.
- A fit through every one of a few noisy samples meets its tolerance, false poles and all.

## Huge samples
README.md defines them. These rules are for a fit with cleanup.
- If the remaining samples have huge ones of their own, those are huge too, and so on.
- Fitting huge samples may take the error on the remaining ones, outliers aside, up to the largest
  of: the tolerance times their largest value, 10 times their error alone, and 1e-13 of that value.
  A huge sample that would cost more is an outlier.
- The others bear a huge sample out if their fit gives its value to within half, or has a pole that
  stands above their noise and is 100 times closer to it than to any of them. As little as 5 times
  will do for a fit that's too rough to place the pole better. A multiple pole's factors multiply.
- A huge sample that isn't borne out is an outlier among noisy samples too.
- Before one is left out, the others are fitted again at 1e-13, with up to 16 more support points.
  That fit is used if it reaches more huge samples.

## Systems
- A system's fit tends to a real constant, so it has no pole at infinity.
- Cleanup keeps or removes a conjugate pair whole, and counts it as one pole in the rules above. It
  leaves no pole that's there just to make the count odd or even.
- If the tolerance is out of reach, 1e-13 takes the place of the 1e-14 above.
- A pole that's right of the imaginary axis by less than the last bit of its imaginary part is listed
  on the axis.
- Other unstable poles are reflected. If that costs the tolerance, stable poles are fitted by least
  squares, and added or removed as the samples call for, even without cleanup. That needs 8 samples,
  and uses at most a third of them as support points.
- That search stops after several seconds' work, or an eighth of that while it leaves over a tenth of the
  values' sum of squares. The work is counted and not timed, so answers don't depend on the machine's speed.
- If that misses too, a best effort is the first stable fit tried that's within 1.25 times the least
  error. It may be a constant.
- With or without cleanup, a search that stalls is ended by least squares if that meets the tolerance.
- A system whose constant, constant's weight or furthest pole doesn't fit in a float is `OutOfRange`.
- A frequency of -0 is 0, and isn't negative. If samples are bad in another way too, that's reported
  before a negative frequency.

## Delays
- The rules above for cleanup, huge samples and systems apply to the part in brackets, and to the
  values with the delay taken out.
- A delay of -0 is given back as 0. A fit that isn't a system's has a delay of 0.
- A bad delay is reported after the other bad settings, and before bad samples.
- T times a frequency is rounded to a float, and any finite product is accepted, however many turns of
  phase it is. Evaluating where T times the point's imaginary part overflows gives no finite value.
- A value that overflows as the delay is taken out is `OutOfRange`. Its magnitude has to be within
  rounding of the largest float for that.
- Far left or right of the imaginary axis, the fit overflows or vanishes only if the whole product
  does, and not as soon as e^(−sT) does. It stays real on the real line even then.

## Other rules
- A safe interval with no end flags far poles, since the fit does blow up there.
- A sample that's repeated exactly counts once. -0 and 0 are the same point.
- Up to 100 samples may all but repeat a point, as when sweeps are merged, without spoiling the fit.
- For real samples, each pole and zero is exactly real or has an exact conjugate.
- Poles that coincide are split, as rounding would split them, so that they have residues.
- A fit with a residue that floats can't work out is `OutOfRange`.
- Poles and zeros at infinity aren't listed, though rounding can leave one that's finite and very
  far away. Nor are those that are too far away for a float. The zero function has no zeros listed.
- If too few samples are left to fix the weights, the denominator's degree is lowered, so two samples
  give a line.
- A tolerance of 0 is allowed, but rounding usually makes it a miss.
- If the error and the allowed error both overflow, the fit is `OutOfRange`, even as a best effort.
- Two points that are closer than 1e-280 of the largest one are `OutOfRange`, if either is needed as
  a support point.
