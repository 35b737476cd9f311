calibration 2026-03 cable:C9
30   0.40
1000 2.60
