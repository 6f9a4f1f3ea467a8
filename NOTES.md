# Notes

## Open questions
- The spec doesn't say what the tolerance is measured against. Here it's relative to the largest
  sample value, as in the AAA paper, while the reported error is in the values' own units.
- The spec doesn't say what happens if the tolerance can't be met. Here the call fails and gives
  the error that it reached, unless the caller asks for a best effort.
- The spec doesn't say which wins when a spurious pole is what meets the tolerance. Here the pole
  stays, apart from the two cases under "Cleanup" below. Those miss the tolerance instead, since
  such a fit is wrong between the samples.

## Rules that must always hold
1. Every support point is one of my samples, and no point is used twice.
2. Evaluating the fit at a support point gives back my value exactly.
3. The reported error is the worst miss of the function that I get, over all of my samples.
4. I'm never handed a fit that misses my tolerance, unless I asked for a best effort.
5. The poles, residues and zeros are those of the function that I get.
6. Every pole found inside my safe interval is flagged.
7. Cleanup removes the poles that noise made, and keeps the ones that my data needs.

## Cleanup
- A pole is faint if it moves no more than three samples by more than the error that's allowed.
  Faint poles are removed as long as the tolerance is still met.
- If the tolerance is out of reach, the fit is the simplest one found within twice the least error,
  or within 1e-14 of the largest value if that's more.
- A fit is taken to be following noise if more than three of its poles, and over a third, are faint
  at the level of the noise. It's given up for an earlier one, provided that one is off by less than
  1% of the fourth largest value. So louder noise than that is fitted like signal.
- A sample that only a pole sitting right on it can reach is an outlier. The fit is made again
  without it, and it still counts in the error.

## Other rules
- A sample that's repeated exactly counts once. -0 and 0 are the same point.
- A pole off the safe interval is flagged too if it's within rounding of it, or 100 times closer to
  it than to any sample.
- For real samples, each pole and zero is exactly real or has an exact conjugate.
- Poles and zeros at infinity aren't listed, though rounding can leave one that's finite and very
  far away. The zero function has no zeros listed.
- If too few samples are left to fix the weights, the denominator's degree is lowered, so two samples
  give a line.
- A tolerance of 0 is allowed, but rounding usually makes it a miss.
- Two points that are closer than 1e-280 of the largest one are `OutOfRange`, if either is needed as
  a support point.
