#!/bin/sh
# No link hides a sweep: it's revised, or named in the report, or it stops the run.
set -e
. "$(dirname "$0")"/helpers.sh

cp "$(dirname "$0")"/../example/* .
mkdir -p october/week1
"$PROGRAM" pack kettle.txt --out kettle.raw
"$PROGRAM" apply kettle.raw c17-wrong.cal --out october/week1/kettle.sweep > /dev/null

# Writes the folder $1, and expects the exit code $2.
replace() {
  expect_replace "$2" october --equipment cable:C17 --faulty 2026-10 \
    --replacement c17-right.cal --limit limit.txt --out "$1"
}

ln -s week1 october/this-week
ln -s week1/kettle.sweep october/latest.sweep
replace revised 1
test ! -L revised/latest.sweep
cmp revised/latest.sweep revised/week1/kettle.sweep
test ! -e revised/this-week
{ head -n 5 printed; tail -n 3 printed; } > ends
diff ends - <<'END'
cable:C17: replaced 2026-10 with 2026-11 in 2 bands, in 2 of 2 sweeps

Not judged or copied, but may hold sweeps:
  this-week

Bands through cable:C17:
  latest.sweep, low: replaced
  week1/kettle.sweep, low: replaced
END

# Expects a sweep that links to $1 to stop the run, for the reason $2.
refuses_link() {
  ln -s "$1" october/zebra.sweep
  replace refused 2
  grep -qx "sweeps: october/zebra.sweep: $2" errors
  test ! -e refused
  rm october/zebra.sweep
}

refuses_link ../kettle.raw "access is denied"
refuses_link missing "no such file or folder"
refuses_link week1 "it's a folder"
