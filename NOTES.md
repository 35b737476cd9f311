# Notes

## Open questions about the spec
- **Are tables interpolated over frequency, or over its logarithm?** Calibrations and limit lines
  are both taken as straight lines over frequency. Some standards' limits slope over its logarithm,
  and a falling one is then lower than the straight line. Such a slope needs enough rows to follow it.
- **What if the limit line doesn't reach a measured frequency?** That frequency is unknown, so a
  limit line that's cut short or in the wrong unit can't pass a product.
- **Which band counts where two measured the same frequency?** The higher level. If either is
  unknown the frequency can't pass, and it fails if the other is over the limit.
- **Does "now cross" include a product that failed before?** Yes. Every product is listed with its
  earlier result, and those that didn't fail before come first.

## Rules that must always hold
1. No correction is included twice: a stored level is the receiver's reading plus at most one
   correction for each cable and antenna that it was measured through.
2. Undoing a correction restores the earlier stored integers exactly.
3. Only bands measured through the named cable are changed.
4. A frequency outside the replacement's calibrated range is reported as unknown, and never passes.
5. Every product with a result over the limit line is listed, and no other is listed as failing.
6. The laboratory's files are never overwritten, a damaged one is never trusted, and a run writes
   all of its revised files or none.
