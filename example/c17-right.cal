calibration 2026-11 cable:C17
30  1.10
300 2.90
800 4.70
