# A receiver's own readings, with no corrections: MHz, then dBµV.
product Kettle K2
date 2026-10-05

band low antenna:BC1 cable:C17
30   21.40
100  28.50
200  22.10

band high antenna:LP4 cable:C9
200  24.00
500  22.75
1000 17.30
