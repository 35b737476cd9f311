calibration 2026-10 cable:C17
30   0.30
1000 1.90
