calibration 2026-01 antenna:BC1
30  12.50
100 10.20
300 17.00
