# Notes

## Rules that must always hold
1. No correction is included twice: a stored level is the receiver's reading plus at most one
   correction for each cable and antenna that it was measured through.
2. Undoing a correction restores the earlier stored integers exactly.
3. Only bands measured through the named cable are changed.
4. A frequency outside the replacement's calibrated range is reported as unknown, and never passes, even
   if it's ambient.
5. Every product with a result over a limit line that judges it, outside the ambient ranges, is listed as
   over, and no other is.
6. The laboratory's files are never overwritten, a damaged one is never trusted, and a run writes
   all of its revised files or none.
7. `replace` exits with 0 only if every product passes, nothing that may hold a sweep went unjudged, and no
   correction escaped the recall only by its case. That includes any sweep that was in the folder
   throughout the run, under whatever names. The check on a changing folder has two limits, which the owner
   has accepted: subfolders that keep vanishing stop a run even if they held only photographs, and a few
   changes can't be noticed. README.md gives both, under "If the folder changes during a run".
8. Between two rows, a limit on either scale is never above the higher row or below the lower.
9. With a plan, a band is judged by every limit that its product's standard gives it, and by no other.
   A band with none never passes.
10. A margin is negative exactly when the sweep is over that limit.
11. The revised sweeps are the same bytes whatever the limit line, the plan or the ambient ranges.
12. Judging against linear limit lines always reaches a verdict.
13. No option's value is silently dropped.

## Other rules
These are the ones that neither SPEC.md nor README.md gives.

### Corrections
- Where a correction is unknown, the stored level includes nothing for it, so a wider calibration can
  make it known again.
- An interpolated amount that's halfway between two hundredths goes up.
- `apply` refuses a band that includes another calibration of the same equipment. It passes over a
  calibration that's in no band's chain, and says so.
- `replace` doesn't add a correction that's missing. It names the band, and `apply` adds it.
- A calibration's name stands for one table. The replacement needs a new name, and a band that
  includes other amounts under that name stops the run.
- A level has to fit in 32 bits even between a replacement's undo and its apply.
- A sweep that an earlier build packed from a band line with no name is still read, and can pass without
  that equipment's correction. `show` prints it as `band antenna:…` or `band cable:…`.

### Input
- A line of a text file ends with LF, CR LF or CR, in any mix.
- Names are compared exactly as spelled. Sweeps with the same product name are one product.
- A limit line is refused, with its file and line, for anything but `log` or `linear` after `scale`, a
  second scale line or a scale line after a row. A calibration takes no scale line.
- A plan is refused, with its file and line, for a line out of place, a product or standard named twice,
  a limit's name that's repeated in its standard, a limit with no band, or anything that a limit file
  refuses. An empty plan is refused too.
- A band's name in a plan can't contain `cable:` or `antenna:`. A limit that names a band twice judges it once.
- `replace` and `trace` take exactly one of `--limit` and `--plan`. The earlier result uses it too.
- An ambient range's ends are written as in a row, and may be equal. A range that's reversed or can't be read
  is refused, and the message names the option.

### Judging
- Only measured frequencies are judged, so a product needn't be measured over the whole limit line.
- Under `scale log`, the limit at f between rows (f1, L1) and (f2, L2) is
  L1 + (L2 − L1) × log(f / f1) / log(f2 / f1), taken to the nearest millionth of a dB and then rounded
  down to a hundredth.
- Where bands measured the same frequency, the higher level counts. If either is unknown the frequency
  can't pass, and it fails if the other is over the limit. With a plan, that goes only for bands that
  the same limit names.
- A margin that's reached at several frequencies is given at the lowest.
- An ambient frequency is left out even if it's outside the limit line, or in a band that lacks a correction.
  One that's outside a calibration's range is never over, isn't listed as outside the line, and doesn't make
  a margin "at most".

### The report and the trace
- Products whose result changed come first in their section.
- The ambient ranges are given in the order typed, with any repeats.
- An ambient frequency ends the report's ranges on either side of it, but an ambient range with no measured
  frequency in it ends none. Frequencies that are listed as "all ambient" are in no other range, even if some
  aren't calibrated. `trace` keeps an ambient row's level and limit.
- With a plan, each sweep's margins come in the plan's order, and then each name of a band with no limit,
  once, in the sweep's order. No ranges are listed for such a band.
- The limits with bands that weren't measured come in the plan's order, with each name once. Every sweep
  that's judged counts as a measurement, even outside the dates.
- The replacement itself is never listed as differing only in case, even if its name is the faulty one in
  another case.
- With a plan, `trace` gives the limits in the plan's order, and joins the bands with no limit. If the product
  isn't in the plan, that's all of its bands, and `trace` still exits with 0.

### Folders and output
- `replace` writes nothing if no band has the faulty calibration, as on a second run or after a typing
  slip, or if any *.sweep is damaged or is a link to anything but a sweep in the folder.
- It refuses a folder whose sweeps are over 128 levels deep, or in a subfolder named report.txt.
- It copies the sweeps that it doesn't revise byte for byte.
- To tell whether a file may hold a sweep, it reads only the start. It never opens a pipe or a device to tell.
- Other files that come or go don't affect the exit code. The report names those that were there when the
  folder was first read.
- An interrupted `replace` leaves a hidden folder, .partial-tree-of-NAME, beside its output, until the next run
  with that output. What a run left is told by its name, and is never read. No run leaves a link, so a link
  with such a name may still hold sweeps.
- A command prints only after it has saved. If printing fails, it exits with 2 and its output stays.
