#!/bin/sh
# Revises a busy month: 300 sweeps of 32,000 points, and one of a million.
set -e
. "$(dirname "$0")"/helpers.sh

# Prints a sweep with two bands of $2 points each, which are $3 MHz apart and overlap.
readings() {
  awk -v product="$1" -v points="$2" -v step="$3" 'BEGIN {
    print "product " product "\ndate 2026-10-05"
    for (band = 0; band < 2; band++) {
      print "band " band " antenna:A1 cable:C" (band ? 9 : 17)
      for (i = 0; i < points; i++) printf "%.4f 20.%02d\n", 30 + band * 400 + i * step, i % 100
    }
  }'
}

printf 'calibration AF antenna:A1\n30 10\n1000 10\n' > antenna.cal
printf 'calibration JAN cable:C9\n30 1\n1000 2\n' > c9.cal
printf 'calibration OCT cable:C17\n30 1\n1000 2\n' > wrong.cal
awk 'BEGIN { print "calibration NOV cable:C17"; for (f = 30; f <= 1000; f += 0.25) print f, 9.02 }' > right.cal
printf '30 40\n1000 40\n' > limit.txt

mkdir month
readings Small 16000 0.03 > small.txt
readings Large 500000 0.001 > large.txt
for name in small large; do
  "$PROGRAM" pack $name.txt --out $name.raw
  "$PROGRAM" apply $name.raw antenna.cal c9.cal wrong.cal --out month/$name.sweep > /dev/null
done
for i in $(seq 299); do cp month/small.sweep "month/$i.sweep"; done

recall="--equipment cable:C17 --faulty OCT --replacement right.cal"
expect_replace 1 month $recall --limit limit.txt --out revised
grep -qx 'cable:C17: replaced OCT with NOV in 301 bands, in 301 of 301 sweeps' printed
grep -qx 'Over the limit: 2 products' printed

# Only a reading of 20.99, which is one in a hundred, is now over the limit.
test "$(grep -c 'MHz: 0.01 dB over$' printed)" = $((300 * 160 + 5000))
"$PROGRAM" trace revised/large.sweep --limit limit.txt > trace.csv
test "$(grep -c ',over$' trace.csv)" = 5000
test "$(grep -c ',pass$' trace.csv)" = 895000

"$PROGRAM" undo revised/large.sweep cable:C17 --out undone > /dev/null
"$PROGRAM" apply undone wrong.cal --out redone > /dev/null
"$PROGRAM" show month/large.sweep --levels > expected
"$PROGRAM" show redone --levels | sed 's/ (undone: .*)//' | cmp expected -

# The lower band's levels reach 40.01 dB, and the upper band's stay under 33. Where the lower one
# ends, at 530 MHz, this slope is at 41.75 dB on a linear scale, and at 36.89 on a log scale.
for scale in linear log; do
  printf 'scale %s\n30 50\n1000 34\n' $scale > slope.txt
  run_replace month $recall --limit slope.txt --out $scale
  echo "$scale $code $(grep '^Over the limit' printed)"
  rm -r $scale
done > results
diff results - <<'END'
linear 0 Over the limit: 0 products
log 1 Over the limit: 2 products
END

# With a plan, each band has its own limit, and both have a third. Only Large's is over.
cat > plan.txt <<'END'
standard Class A
product Small
limit lower 0
30 41
1000 41
limit upper 1
30 33
1000 33
limit both 0 1
scale log
30 50
1000 45
standard Class B
product Large
limit lower 0
30 40
1000 40
END
expect_replace 1 month $recall --plan plan.txt --out planned
grep -qx 'Over the limit: 1 product' printed
grep -qx 'Pass: 1 product' printed
test "$(grep -c ', Class A lower: margin 0.99 dB at 32.97 MHz (was 8.52)$' printed)" = 300
test "$(grep -c ', Class A .*: margin ' printed)" = 900
grep -qx '    large.sweep, Class B lower: margin -0.01 dB at 30.099 MHz (was 7.49)' printed
grep -qx '    large.sweep, band 1: unknown, no limit in the plan' printed
test "$(grep -c '^      [0-9.]* MHz: 0.01 dB over$' printed)" = 5000
diff -r -x report.txt revised planned
"$PROGRAM" trace planned/large.sweep --plan plan.txt > trace.csv
test "$(grep -c '^lower,.*,over$' trace.csv)" = 5000
test "$(grep -c '^lower,.*,pass$' trace.csv)" = 495000
test "$(grep -c '^,.*,none,unknown$' trace.csv)" = 500000

# The lower band's excesses are 0.1 MHz apart in Large, and 3 MHz in Small. A range for each of 205 FM
# channels leaves out those from 87.5 to 108 MHz.
channels=$(awk 'BEGIN { for (i = 875; i < 1080; i++) printf "--ambient %.1f-%.1f ", i / 10, (i + 1) / 10 }')
expect_replace 1 month $recall --limit limit.txt $channels --out fm
test "$(grep -c 'MHz: 0.01 dB over$' printed)" = $((300 * (160 - 7) + 5000 - 205))
diff -r -x report.txt revised fm
"$PROGRAM" trace fm/large.sweep --limit limit.txt $channels > trace.csv
test "$(grep -c ',ambient$' trace.csv)" = 20501
rm -r fm

# This leaves nothing of the lower band for its own limit to judge.
expect_replace 1 month $recall --plan plan.txt --ambient 30-530 --out wide
grep -qx 'Over the limit: 0 products' printed
grep -qx 'Pass: 0 products' printed
test "$(grep -cx '      30 to 509.97 MHz (16000 points): unknown, all ambient' printed)" = 300
grep -qx '      30 to 529.999 MHz (500000 points): unknown, all ambient' printed
