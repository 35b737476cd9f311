# Notes

## Open questions about the spec
- **Are tables interpolated over frequency, or over its logarithm?** Calibrations and limit lines
  are both taken as straight lines over frequency. Some standards' limits slope over its logarithm,
  and a falling one is then lower than the straight line. Such a slope needs enough rows to follow it.
  From 66 dB at 0.15 MHz to 56 at 0.5, the limit at 0.3 MHz is 61.71 here, and 60.24 by the logarithm.
- **Should a sweep that `replace` doesn't read keep it from exiting with 0?** It doesn't. A link to
  another folder, or a sweep that isn't named *.sweep, is only listed under "Not read or copied", even
  if it holds a failing product. The alternative is to stop the run.
- **Were any sweeps packed from a band line with no name?** `pack` refuses one, but such a file from an
  earlier build is still read, and can pass without that equipment's correction. `show` prints it as
  `band antenna:…` or `band cable:…`. Pack it again. The alternative is to refuse those files.
- **Should a revised sweep be as private as its original?** It gets a new file's usual permissions, so
  others may be able to read it. The alternative is to copy the original's.
- **Must a product be measured over the whole limit line to pass?** No. Only measured frequencies are
  judged, so a missing band isn't noticed. The alternative is to call it unknown.
- **What if the limit line doesn't reach a measured frequency?** That frequency is unknown, so a
  limit line that's cut short or in the wrong unit can't pass a product.
- **Which band counts where two measured the same frequency?** The higher level. If either is
  unknown the frequency can't pass, and it fails if the other is over the limit.
- **Does "now cross" include a product that failed before?** Yes. Every product is listed with its
  earlier result, and those that didn't fail before come first.

## Rules that must always hold
1. No correction is included twice: a stored level is the receiver's reading plus at most one
   correction for each cable and antenna that it was measured through.
2. Undoing a correction restores the earlier stored integers exactly.
3. Only bands measured through the named cable are changed.
4. A frequency outside the replacement's calibrated range is reported as unknown, and never passes.
5. Every product with a result over the limit line is listed, and no other is listed as failing.
6. The laboratory's files are never overwritten, a damaged one is never trusted, and a run writes
   all of its revised files or none.

## Other rules
- A level is also unknown if any cable or antenna in its band's chain has no correction. `replace`
  doesn't add a missing one. It names the band, and `apply` adds it.
- Where a correction is unknown, the stored level includes nothing for it, so a wider calibration can
  make it known again.
- A level equal to the limit passes. At a step in the limit line, the lower level holds.
- An interpolated amount that's halfway between two hundredths goes up.
- A line of a text file ends with LF, CR LF or CR, in any mix.
- Names are compared exactly as spelled. Sweeps with the same product name are one product.
- A calibration's name stands for one table. The replacement needs a new name, and a band that
  includes other amounts under that name stops the run.
- `replace` writes nothing if no band has the faulty calibration, as on a second run or after a typing
  slip, or if any *.sweep is damaged or is a link to anything but a sweep in the folder.
- `replace` judges every sweep that it reads, and copies those that it doesn't revise byte for byte.
  Other files and links, even to folders, are named in the report and not copied.
- An interrupted `replace` leaves a hidden folder, .partial-tree-of-NAME, beside its output, until the
  next run with that output. It's named in a report like any other file, and never read.
- `replace` refuses a folder whose sweeps are over 128 levels deep, or in a subfolder named report.txt.
- A command prints only after it has saved. If printing fails, it exits with 2 and its output stays.
- `apply` refuses a band that includes another calibration of the same equipment. It passes over a
  calibration that's in no band's chain, and says so.
- A level that doesn't fit in 32 bits is refused, even between a replacement's undo and its apply.
