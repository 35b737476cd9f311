# Reviews

## 2027-01-09, at 4af08d1

No bug found.

### For the owner to decide
Each was seen in the built program, and each follows README.md, NOTES.md or common practice. The first
five can give a false all-clear, with exit code 0. In 1 to 3, a fan's revised levels at 1 MHz are 51 dB
in band `qp` and 48 dB in band `avg`. Its limits should be 56 and 46, so it's 2.00 dB over.

1. **Should a second `--limit` be refused?** `--limit avg.txt --limit qp.txt` passes the fan. The last
   one wins, and nothing says that the first was dropped, or names the file that was used. A repeated
   `--faulty` goes the same way. It's an easy slip now that `--ambient` can be repeated.
2. **Should a remark at the end of a plan's `limit` line be refused?** Its words are taken as bands.
   With only `limit peak qp`, the fan is unknown, since `avg` has no limit. With
   `limit peak qp  # avg comes later`, `avg` is held to 56 dB, and the fan passes. The other way,
   `limit average avg # not qp` holds `qp` to the average limit. Only whole lines are comments, but the
   same remark on a row or a `band` line is refused.
3. **Should the report name a limit that judged nothing?** With `limit peak qp avg` and the misspelled
   `limit average Avg`, the average limit is skipped, and the fan passes. The only sign is a missing margin.
4. **Should the report say how much was left out as ambient?** With 30, 60 and 70 dB at 5, 50 and 100 MHz,
   and a limit of 40, `--ambient 8.75-108` (for 87.5-108) passes the product on its one other frequency.
   The only sign is the range on the report's second line.
5. **Should equipment names that differ only in case be refused?** A band that was packed and corrected
   as `cable:c` keeps its faulty calibration when `cable:C` is recalled, and isn't mentioned. It passed
   at 39.50 dB against 40, where the replacement would make it 40.50.
6. **Should a calibration other than the replacement keep an ambient frequency from being left out?** This
   is part of the open question in NOTES.md. With an antenna calibrated to 90 MHz, `--ambient 87.5-108` and
   a reading at 100 MHz, the product is unknown. The ticket would leave that reading out, and SPEC.md's
   exception names only the replacement. Yet a band that's all ambient, with no antenna correction at
   all, lets its product pass.

Cosmetic: from 1,000 sweeps up, the first line mixes two styles, as in `in 30000 of 30,000 sweeps`.

### What was tried
- 4,000 random laboratories, against a separate model in exact arithmetic, with both scales, steps, plans,
  dates, ambient ranges that end on or 1 Hz from a reading, and frequencies up to 2^63 Hz. The products'
  sections of the report, exit codes, traces and undone levels all agreed, as did the refusals when
  there was nothing to replace.
- Odd ranges, dates and numbers, decimal commas, keywords as names, and two sets of readings in one file.
- File names that are long, hidden, not UTF-8 or like an interrupted run's. Links, pipes, a sweep cut short,
  300 levels of folders, an output inside the input, and a second recall of a revised folder.
- Kills during a run, three runs with one output, a write that fails, and three umasks.
- 2,000,000 points, 50,000 bands, 30,000 sweeps, a plan with 100,000 products and 2,000 limits, and 20,000
  ambient ranges. No command took two seconds.
- Not tried: files that can't be read for lack of permission, since the review ran as root.

### What's called proved
In a scratch copy, each of these slips left every claim proved, and was caught by the tests. README.md
now says that those parts are only tested.
- The report lists the wrong frequencies as outside the limit line, or lists an ambient frequency in a
  band with no correction. The claims about ranges share `Cause.applies_to` with the code.
- `replace` overwrites an existing output folder. One of the calls that the compiler allows can do that.
- `trace` ignores `--ambient`. No claim covers that command.
