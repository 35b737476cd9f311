calibration 2026-01 antenna:LP4
200  11.00
1000 23.40
