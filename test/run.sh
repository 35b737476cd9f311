#!/bin/sh
# Runs README.md's example through the built program, $PROGRAM, on real files.
set -e

cp "$(dirname "$0")"/../example/* .
mkdir october
for product in kettle lamp toaster; do
  "$PROGRAM" pack $product.txt --out $product.raw
  "$PROGRAM" apply $product.raw bc1.cal lp4.cal c9.cal c17-wrong.cal --out october/$product.sweep
done > /dev/null

code=0
"$PROGRAM" replace october --equipment cable:C17 --faulty 2026-10 \
  --replacement c17-right.cal --limit limit.txt --out revised > printed || code=$?
test $code = 1

diff printed - <<'END'
cable:C17: replaced 2026-10 with 2026-11 in 2 bands, in 2 of 3 sweeps

Over the limit: 1 product
  Kettle K2 (passed before)
    kettle.sweep: 100 MHz: 0.27 dB over

Unknown, and so can't pass: 1 product
  Lamp L5 (passed before)
    lamp.sweep: 900 to 1000 MHz (2 points): unknown, not calibrated

Pass: 1 product
  Toaster T1 (as before)

Bands through cable:C17:
  kettle.sweep, low: replaced
  lamp.sweep, all: replaced
END
cmp printed revised/report.txt
cmp october/toaster.sweep revised/toaster.sweep

# With both of its corrections undone, the lamp has the receiver's readings again.
"$PROGRAM" undo revised/lamp.sweep antenna:LP4 --out half > /dev/null
"$PROGRAM" undo half cable:C17 --out undone > /dev/null
"$PROGRAM" show lamp.raw --levels > expected
"$PROGRAM" show undone --levels | sed 's/ (undone: .*)//' | diff expected -
