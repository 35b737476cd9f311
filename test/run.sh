#!/bin/sh
# Runs README.md's example through the built program, $PROGRAM, on real files.
set -e
. "$(dirname "$0")"/helpers.sh

cp "$(dirname "$0")"/../example/* .
mkdir october
for product in kettle lamp toaster; do
  "$PROGRAM" pack $product.txt --out $product.raw
  "$PROGRAM" apply $product.raw bc1.cal lp4.cal c9.cal c17-wrong.cal --out october/$product.sweep
done > /dev/null

expect_replace 1 october --equipment cable:C17 --faulty 2026-10 \
  --replacement c17-right.cal --limit limit.txt --out revised

diff printed - <<'END'
cable:C17: replaced 2026-10 with 2026-11 in 2 bands, in 2 of 3 sweeps

Over the limit: 1 product
  Kettle K2 (passed before)
    kettle.sweep: 100 MHz: 0.27 dB over

Unknown, and so can't pass: 1 product
  Lamp L5 (passed before)
    lamp.sweep: 900 to 1000 MHz (2 points): unknown, not calibrated

Pass: 1 product
  Toaster T1 (as before)

Bands through cable:C17:
  kettle.sweep, low: replaced
  lamp.sweep, all: replaced
END
cmp printed revised/report.txt
cmp october/toaster.sweep revised/toaster.sweep

expect_replace 1 october --equipment cable:C17 --faulty 2026-10 \
  --replacement c17-right.cal --plan plan.txt --out planned

diff printed - <<'END'
cable:C17: replaced 2026-10 with 2026-11 in 2 bands, in 2 of 3 sweeps

Over the limit: 1 product
  Kettle K2 (passed before)
    kettle.sweep, Class B near: margin -0.27 dB at 100 MHz (was 0.88)
      100 MHz: 0.27 dB over
    kettle.sweep, Class B far: margin 3.70 dB at 1000 MHz (was 3.70)

Unknown, and so can't pass: 1 product
  Lamp L5 (passed before)
    lamp.sweep, Class A field: margin at most 18.57 dB at 200 MHz (was 19.80)
      900 to 1000 MHz (2 points): unknown, not calibrated

Pass: 1 product
  Toaster T1 (as before)
    toaster.sweep, Class A field: margin 15.75 dB at 1000 MHz (was 15.75)

Bands through cable:C17:
  kettle.sweep, low: replaced
  lamp.sweep, all: replaced
END

# With both of its corrections undone, the lamp has the receiver's readings again.
"$PROGRAM" undo revised/lamp.sweep antenna:LP4 --out half > /dev/null
"$PROGRAM" undo half cable:C17 --out undone > /dev/null
"$PROGRAM" show lamp.raw --levels > expected
"$PROGRAM" show undone --levels | sed 's/ (undone: .*)//' | diff expected -
