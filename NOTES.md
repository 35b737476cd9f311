# Notes

## Rules that must always hold
1. No correction is included twice: a stored level is the receiver's reading plus at most one
   correction for each cable and antenna that it was measured through.
2. Undoing a correction restores the earlier stored integers exactly.
3. Only bands measured through the named cable are changed.
4. A frequency outside the replacement's calibrated range is reported as unknown, and never passes, even
   if it's ambient.
5. Every product with a result over a limit line that judges it, outside the ambient ranges, is listed as
   over, and no other is.
6. The laboratory's files are never overwritten, a damaged one is never trusted, and a run writes
   all of its revised files or none.
7. `replace` exits with 0 only if every product passes, nothing that may hold a sweep went unjudged, and no
   correction escaped the recall only by its case. That includes any sweep that was in the folder
   throughout the run, under whatever names. The check on a changing folder has two limits, which the owner
   has accepted: subfolders that keep vanishing stop a run even if they held only photographs, and a few
   changes can't be noticed. README.md gives both, under "If the folder changes during a run".
8. Between two rows, a limit on either scale is never above the higher row or below the lower.
9. A limit line with no scale line gives the limits of `scale linear`: straight over frequency, and
   rounded down to a hundredth of a dB.
10. With a plan, a band is judged by every limit that its product's standard gives it, and by no other.
    A band with none never passes.
11. A margin is negative exactly when the sweep is over that limit.
12. A plan never changes the revised sweeps: they're the same bytes as with `--limit`.
13. Judging against linear limit lines always reaches a verdict.
14. Ambient ranges never change the revised sweeps: they're the same bytes as without them.
15. Without `--ambient`, no frequency is left out, and no answer mentions ambient ranges.
16. No option's value is silently dropped.

## Other rules
- A level is also unknown if any cable or antenna in its band's chain has no correction. `replace`
  doesn't add a missing one. It names the band, and `apply` adds it.
- Where a correction is unknown, the stored level includes nothing for it, so a wider calibration can
  make it known again.
- A level equal to the limit passes. At a step in the limit line, the lower level holds.
- Under `scale log`, the limit at f between rows (f1, L1) and (f2, L2) is
  L1 + (L2 − L1) × log(f / f1) / log(f2 / f1), taken to the nearest millionth of a dB and then rounded
  down to a hundredth. `trace` and `replace` both use it, and `replace` does for the earlier result too.
- A limit line is refused, with its file and line, for anything but `log` or `linear` after `scale`, a
  second scale line, a scale line after a row, or a row at 0 MHz under `scale log`.
- Calibrations are straight over frequency, and take no scale line. An interpolated amount that's
  halfway between two hundredths goes up.
- Only measured frequencies are judged, so a product needn't be measured over the whole limit line.
- A measured frequency beyond the limit line is unknown, and can't pass, unless it's ambient.
- Where bands measured the same frequency, the higher level counts. If either is unknown the frequency
  can't pass, and it fails if the other is over the limit. With a plan, that goes only for bands that
  the same limit names.
- `replace` and `trace` take exactly one of `--limit` and `--plan`. The earlier result uses it too.
- They also take any number of `--ambient LOW-HIGH`, in MHz as in a row. Both ends are included, they may be
  equal, and ranges may overlap. Anything else exits with 2, names the option and writes nothing. The report's
  second line gives the ranges in the order typed, with any repeats.
- A measured frequency in such a range is left out of the judging, before and after, even if it's over the
  limit, outside the line, or in a band that lacks a correction. It's in no range in the report, and it ends
  the ranges on either side. An ambient range with no measured frequency in it ends none.
- An ambient frequency outside an included calibration's range is listed as "unknown, not calibrated", and
  keeps its product from passing. It's still never over, and isn't listed as outside the line. That goes for
  any calibration that its band includes, and not just the replacement.
- If all of a sweep's frequencies are ambient, or with a plan all of one limit's, the sweep is unknown. They're
  listed as one range, "unknown, all ambient", and in no other, even if some aren't calibrated.
- `trace` keeps an ambient row's level and limit. Its result is `ambient`, or `unknown` if it's outside a
  calibration's range. Ambient ranges make no difference to a band with no limit in the plan.
- A plan is refused, with its file and line, for a line out of place, a product or standard named twice,
  a limit's name that's repeated in its standard or holds a comma or double quote, a standard with no
  limit, a limit with no band, or anything that a limit file refuses. An empty plan is refused too.
- So is a `limit` line that has `#` as a word by itself, even as the limit's name. `#1` is a name.
- A band's name in a plan can't contain `cable:` or `antenna:`, as in readings. A standard may have no
  products, and a limit that names a band twice judges it once.
- A limit that names none of a sweep's bands is skipped, so a product can pass without being measured
  for it. A band that no limit names is unknown, as is a product that isn't in the plan. Over still
  outranks unknown.
- For each standard with a sweep in the folder, the report lists the bands that its limits name but that
  none of its products' sweeps has. Each such limit has a line, in the plan's order, with each name once.
  Every sweep that's judged counts, even outside the dates. Verdicts and the exit code don't depend on it.
- A margin is the smallest value of limit minus level, wherever there's a limit and one of its bands has
  a known level, at the lowest such frequency. It's "at most" that if any of those bands' frequencies is
  uncalibrated or outside the line, and "unknown" if there's no value. Ambient frequencies count toward
  none of that, calibrated or not.
- With a plan, the report gives each sweep's margins under every product, in the plan's order, and then
  each name of a band with no limit, once, in the sweep's order. No ranges are listed for such a band.
- With a plan, `trace` gives each limit's rows in the plan's order, and then the bands with no limit,
  joined. If the product isn't in the plan, that's all of its bands, and `trace` still exits with 0.
- Products that were already over the limit are listed too. Every product is listed with its earlier
  result, and those whose result changed come first.
- A sweep that an earlier build packed from a band line with no name is still read, and can pass without
  that equipment's correction. `show` prints it as `band antenna:…` or `band cable:…`.
- New files get the usual permissions, whatever their originals had.
- A line of a text file ends with LF, CR LF or CR, in any mix.
- Names are compared exactly as spelled. Sweeps with the same product name are one product.
- A correction that would have been replaced, had the case of A to Z been ignored in the equipment's and the
  faulty calibration's names, is listed and left alone, and so are the verdicts. The dates still count. The
  replacement itself is never listed, even if its name is the faulty one in another case.
- A calibration's name stands for one table. The replacement needs a new name, and a band that
  includes other amounts under that name stops the run.
- `replace` writes nothing if no band has the faulty calibration, as on a second run or after a typing
  slip, or if any *.sweep is damaged or is a link to anything but a sweep in the folder.
- `replace` judges every sweep that it reads, and copies those that it doesn't revise byte for byte.
  Whatever else is in the folder is named in the report and not copied.
- Of those other things, these may hold sweeps: every link, which isn't followed, and an ordinary file
  that begins with a sweep's signature or can't be read to tell. They're listed after the report's first
  line, under "Not judged or copied, but may hold sweeps", and `replace` then exits with 1.
- What an interrupted run left is told by its name, and doesn't count even if it begins like a sweep.
  No run leaves a link, so a link with such a name does count.
- All else that's passed over is listed under "Not read or copied", and doesn't affect the exit code.
  Pipes and devices are never opened to tell, and only the start of an ordinary file is read.
- `replace` exits with 2, says why and writes nothing if a sweep is added, renamed, moved, removed or
  rewritten before its last look at the folder, unless it judged the folder as it then is. So it does if
  something else arrives that may hold sweeps. README.md says which changes can't be noticed.
- Other files that come or go never stop a run or affect its exit code. The report names those that were
  there when the folder was first read.
- An interrupted `replace` leaves a hidden folder, .partial-tree-of-NAME, beside its output, until the
  next run with that output. It's listed under "Not read or copied", and never read.
- `replace` refuses a folder whose sweeps are over 128 levels deep, or in a subfolder named report.txt.
- A command prints only after it has saved. If printing fails, it exits with 2 and its output stays.
- `apply` refuses a band that includes another calibration of the same equipment. It passes over a
  calibration that's in no band's chain, and says so.
- A level that doesn't fit in 32 bits is refused, even between a replacement's undo and its apply.
