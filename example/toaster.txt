product Toaster T1
date 2026-10-21

band all antenna:LP4 cable:C9
200  19.00
1000 15.25
