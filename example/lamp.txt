product Lamp L5
date 2026-10-19

band all antenna:LP4 cable:C17
200  18.20
500  16.00
900  12.45
1000 11.90
