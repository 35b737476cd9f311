#!/bin/sh
# A folder whose products all pass is all clear only if nothing else in it may hold a sweep.
set -e
. "$(dirname "$0")"/helpers.sh

cp "$(dirname "$0")"/../example/* .
mkdir october elsewhere
for product in kettle lamp; do
  "$PROGRAM" pack $product.txt --out $product.raw
  "$PROGRAM" apply $product.raw bc1.cal lp4.cal c9.cal c17-wrong.cal --out elsewhere/$product.sweep
done > /dev/null
cp elsewhere/lamp.sweep october
printf 'calibration 2026-11 cable:C17\n30 0\n1000 0\n' > lossless.cal

# Writes the folder $1, and expects the exit code $2.
replace() {
  expect_replace "$2" october --equipment cable:C17 --faulty 2026-10 \
    --replacement lossless.cal --limit limit.txt --out "$1"
  cmp printed "$1"/report.txt
  test "$(echo $(ls -A "$1"))" = "lamp.sweep report.txt"
}

# Nobody writes to the pipe, so reading it would hang. The video takes no room on the disk, but
# would take minutes to read.
mkfifo october/pipe
trap 'rm -f october/video.mp4' EXIT
truncate -s 1T october/video.mp4
replace clear 0
tail -n 3 printed > ending
diff ending - <<'END'
Not read or copied:
  pipe
  video.mp4
END

ln -s ../elsewhere october/week3
replace linked 1

cp elsewhere/kettle.sweep october/kettle.swp
ln -s pipe october/to-pipe
ln -s missing october/dangling
replace strays 1
diff printed - <<'END'
cable:C17: replaced 2026-10 with 2026-11 in 1 band, in 1 of 1 sweep

Not judged or copied, but may hold sweeps:
  dangling
  kettle.swp
  to-pipe
  week3

Over the limit: 0 products

Unknown, and so can't pass: 0 products

Pass: 1 product
  Lamp L5 (as before)

Bands through cable:C17:
  lamp.sweep, all: replaced

Not read or copied:
  pipe
  video.mp4
END
