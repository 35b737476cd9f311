#!/bin/sh
# Runs the built program, $PROGRAM, on real files.
set -e

printf 'product Kettle\ndate 2026-10-05\nband low cable:C17\n30 20\n' > kettle.txt
"$PROGRAM" pack kettle.txt --out kettle.sweep
"$PROGRAM" show kettle.sweep | grep -qF 'cable:C17: not corrected'
"$PROGRAM" --help | grep -q usage
