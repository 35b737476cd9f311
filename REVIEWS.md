# Reviews

## 2027-01-09, at 6975216

One bug found. It needs unlucky timing, but it gives a false all-clear.

### Bug: `replace` can lose a sweep that's renamed just as the run starts, and exit with 0
**Input.** In a copy of example/:

    mkdir -p october/week1 october/week2
    printf 'product Fan F1\ndate 2026-10-02\nband all cable:C17\n50 10\n' > fan.txt
    sweeps pack fan.txt --out fan.raw
    sweeps pack kettle.txt --out kettle.raw
    sweeps apply fan.raw c17-wrong.cal --out october/week2/fan.sweep
    sweeps apply kettle.raw bc1.cal lp4.cal c9.cal c17-wrong.cal --out october/week1/kettle.sweep
    (cd october/week2 && seq -f %g.jpg 50000 | xargs touch)   # These only make the timing easy.

    (sleep 0.02; mv october/week1 october/week1-done) &
    sweeps replace october --equipment cable:C17 --faulty 2026-10 \
      --replacement c17-right.cal --limit limit.txt --out revised

**The right answer.** The kettle is in october/ for the whole run, and is 0.27 dB over. So `replace` should
list it and exit with 1, as it does without the `mv`, or else stop with 2 and write nothing, as it does
when the `mv` comes after 0.1 s. NOTES.md's rule 7 allows 0 only if nothing that may hold a sweep went
unjudged, and rule 5 has every product that's over listed.

**What it did.** It exited with 0, in 10 tries of 10, and said `in 1 of 1 sweep` and `Over the limit: 0
products`. Neither the kettle nor its folder, under either name, is in the report or in revised/. Nothing
went to standard error. The originals were unharmed.

The rename has to come within about 70 ms of the start here, and 8 ms with 300 sweeps and 5,000 photographs.
A slow shared disk would presumably allow longer, but wasn't tried. Renaming the sweep itself does it too:
with the kettle in week2/, renamed there after 0.03 s, it was lost for 2 file names of 10.

### For the owner to decide
Both were seen in the built program, and both can give exit code 0. They follow on from the earlier
review's six, which are still open.

7. **Should `replace` notice a sweep that arrives during the run?** A failing sweep that's copied in after
   the first moments isn't judged, copied or named. revised/ then can't stand in for the folder.
8. **Should a text file be refused if its last line has no line ending?** That's the only sign of a file
   that was cut short inside a number. A fan that reads 39.50 dB at 100 MHz is 0.45 dB over a limit of 40, with
   a replacement that ends `100 0.95`. If that's cut to `100 0.`, or the readings to `100 3`, it passes.
   But some editors save whole files with no last line ending.

Smaller things:
- A link in october/ to `../october/fan.sweep` stops the run with 2, though it leads to a sweep in the
  folder. The message tells the user to edit package.stet.
- With `--plan`, the time for each sweep grows with the size of its limit lines. 20,000 one-point sweeps and
  a line of a million rows took 21 s, against 2 s with `--limit`. At 32,000 rows it's hardly noticeable.
- `replace .partial-tree-of-revised … --out revised`, to salvage an interrupted run, deletes that leftover
  and finds nothing to replace. It holds only what can be made again.

### What was tried
The first three used `stet build`, and the rest a release, built as README.md says.
- Input files and folders that can't be read, which the earlier review couldn't try. Each was listed as
  unjudged or stopped the run. So an unreadable lost+found stops it too.
- About 40 names with backslashes, colons, device names, trailing dots and the like. Inputs and outputs through
  links, `..` and pipes, hard links, and a full or closed standard output.
- Missing, empty and reversed options, each kind of file in another's place, two files joined, and UTF-16.
- A failure of each file system call of a run in turn, with four kinds of error: 772 runs. Each left the
  whole output or none, and none gave a wrong answer.
- 1,000 random laboratories, with sweeps packed by the first version, the one before `--ambient` and this one.
  Without `--ambient`, reports, traces and revised bytes were as before it. Recalling a month in two halves
  gave the same bytes as all at once, and three recalls in a circle restored the levels.
- 10,000 altered sweeps with a good checksum. None caused a panic.
- 300 sweeps of 32,000 points that cross the limit at every other point (6 s and 0.8 GB, or 13 s and 1.5 GB with
  two limits), tables of a million rows, a chain of 300 cables, and 20,000 subfolders with 64 file descriptors.

## 2027-01-09, at 4af08d1

No bug found.

### For the owner to decide
Each was seen in the built program, and each follows README.md, NOTES.md or common practice. The first
five can give a false all-clear, with exit code 0. In 1 to 3, a fan's revised levels at 1 MHz are 51 dB
in band `qp` and 48 dB in band `avg`. Its limits should be 56 and 46, so it's 2.00 dB over.

1. **Should a second `--limit` be refused?** `--limit avg.txt --limit qp.txt` passes the fan. The last
   one wins, and nothing says that the first was dropped, or names the file that was used. A repeated
   `--faulty` goes the same way. It's an easy slip now that `--ambient` can be repeated.
2. **Should a remark at the end of a plan's `limit` line be refused?** Its words are taken as bands.
   With only `limit peak qp`, the fan is unknown, since `avg` has no limit. With
   `limit peak qp  # avg comes later`, `avg` is held to 56 dB, and the fan passes. The other way,
   `limit average avg # not qp` holds `qp` to the average limit. Only whole lines are comments, but the
   same remark on a row or a `band` line is refused.
3. **Should the report name a limit that judged nothing?** With `limit peak qp avg` and the misspelled
   `limit average Avg`, the average limit is skipped, and the fan passes. The only sign is a missing margin.
4. **Should the report say how much was left out as ambient?** With 30, 60 and 70 dB at 5, 50 and 100 MHz,
   and a limit of 40, `--ambient 8.75-108` (for 87.5-108) passes the product on its one other frequency.
   The only sign is the range on the report's second line.
5. **Should equipment names that differ only in case be refused?** A band that was packed and corrected
   as `cable:c` keeps its faulty calibration when `cable:C` is recalled, and isn't mentioned. It passed
   at 39.50 dB against 40, where the replacement would make it 40.50.
6. **Should a calibration other than the replacement keep an ambient frequency from being left out?** This
   is part of the open question in NOTES.md. With an antenna calibrated to 90 MHz, `--ambient 87.5-108` and
   a reading at 100 MHz, the product is unknown. The ticket would leave that reading out, and SPEC.md's
   exception names only the replacement. Yet a band that's all ambient, with no antenna correction at
   all, lets its product pass.

Cosmetic: from 1,000 sweeps up, the first line mixes two styles, as in `in 30000 of 30,000 sweeps`.

### What was tried
- 4,000 random laboratories, against a separate model in exact arithmetic, with both scales, steps, plans,
  dates, ambient ranges that end on or 1 Hz from a reading, and frequencies up to 2^63 Hz. The products'
  sections of the report, exit codes, traces and undone levels all agreed, as did the refusals when
  there was nothing to replace.
- Odd ranges, dates and numbers, decimal commas, keywords as names, and two sets of readings in one file.
- File names that are long, hidden, not UTF-8 or like an interrupted run's. Links, pipes, a sweep cut short,
  300 levels of folders, an output inside the input, and a second recall of a revised folder.
- Kills during a run, three runs with one output, a write that fails, and three umasks.
- 2,000,000 points, 50,000 bands, 30,000 sweeps, a plan with 100,000 products and 2,000 limits, and 20,000
  ambient ranges. No command took two seconds.
- Not tried: files that can't be read for lack of permission, since the review ran as root.

### What's called proved
In a scratch copy, each of these slips left every claim proved, and was caught by the tests. README.md
now says that those parts are only tested.
- The report lists the wrong frequencies as outside the limit line, or lists an ambient frequency in a
  band with no correction. The claims about ranges share `Cause.applies_to` with the code.
- `replace` overwrites an existing output folder. One of the calls that the compiler allows can do that.
- `trace` ignores `--ambient`. No claim covers that command.
