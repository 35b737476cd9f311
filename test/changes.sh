#!/bin/sh
# A sweep that's moved during a run is judged, or stops the run. Photographs never stop it.
set -e
. "$(dirname "$0")"/helpers.sh

cp "$(dirname "$0")"/../example/* .
mkdir -p october/week1 october/week2
printf 'product Fan F1\ndate 2026-10-02\nband all cable:C17\n50 10\n' > fan.txt
"$PROGRAM" pack fan.txt --out fan.raw
"$PROGRAM" pack kettle.txt --out kettle.raw
"$PROGRAM" apply fan.raw c17-wrong.cal --out october/week2/fan.sweep > /dev/null
"$PROGRAM" apply kettle.raw bc1.cal lp4.cal c9.cal c17-wrong.cal \
  --out october/week1/kettle.sweep > /dev/null
(cd october/week2 && seq -f %g.jpg 50000 | xargs touch)

# Runs replace while the command $1 is repeated, with $i counting from 0, and then sets $i to the
# number of repeats.
replace_while() {
  rm -rf revised status
  {
    run_replace october --equipment cable:C17 --faulty 2026-10 \
      --replacement c17-right.cal --limit limit.txt --out revised
    echo $code > status
  } &
  i=0
  until test $i != 0 && test -e status; do
    eval "$1"
    i=$((i + 1))
  done
  wait
}

judged_kettle() {
  test "$(cat status)" = 1 && grep -q 'in 2 of 2 sweeps$' printed && grep -q '0.27 dB over$' printed
}

judged_kettle_or_stopped() {
  judged_kettle && return
  test "$(cat status)" = 2
  grep -q 'during the run, so nothing was written$' errors
  test ! -e revised
}

# One rename, soon after the start.
replace_while 'sleep 0.02; test $i != 0 || mv october/week1 october/week1-done'
judged_kettle_or_stopped

# The kettle's folder, and then the kettle, never keep a name for long.
mv october/week1-done october/week1-0
replace_while 'mv october/week1-$i october/week1-$((i + 1))'
judged_kettle_or_stopped

mv october/week1-$i/kettle.sweep october/week2/0.sweep
replace_while 'mv october/week2/$i.sweep october/week2/$((i + 1)).sweep'
judged_kettle_or_stopped

# Photographs come and go throughout, and the folder is never still.
replace_while 'touch october/week2/new-$i.jpg; rm -f october/week2/$i.jpg'
judged_kettle
test "$(grep -c 'may hold sweeps' printed)" = 0
