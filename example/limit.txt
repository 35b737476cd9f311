# MHz, then dBµV/m. The lower level holds at a step.
30   40
230  40
230  47
1000 47
