# Each limit names the bands that it judges, and its line follows, as in limit.txt.
standard Class B
product Kettle K2
limit near low
30   40
230  40
limit far high
200  40
230  40
230  47
1000 47

standard Class A
product Lamp L5
product Toaster T1
limit field all
30   50
230  50
230  57
1000 57
