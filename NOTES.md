# Notes

## Open questions
- The spec doesn't say what the tolerance is measured against. Here it's relative to the largest
  sample value, as in the AAA paper, while the reported error is in the values' own units.
- The spec doesn't say what happens if the tolerance can't be met. Here the call fails and gives
  the error that it reached, unless the caller asks for a best effort.

## Rules that must always hold
1. Every support point is one of my samples, and no point is used twice.
2. Evaluating the fit at a support point gives back my value exactly.
3. The reported error is the worst miss of the function that I get, over all of my samples.
4. I'm never handed a fit that misses my tolerance, unless I asked for a best effort.
5. The poles, residues and zeros are those of the function that I get.
6. Every pole found inside my safe interval is flagged.
7. Cleanup removes the poles that noise made, and keeps the ones that my data needs.
