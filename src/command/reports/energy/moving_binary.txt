2 stars, 600 steps of 0.1 to t = 60, tolerance 0.001

bits  word  worst error  digits  result
  32    48        1.3e1       0  departs at step 73 (t = 7.3)
 128   144            -       -  reference

Decimal digits that survive over time:
step   t  32 bits
   0   0      all
  60   6        3
 120  12        0
 180  18        0
 240  24        0
 300  30        0
 360  36        0
 420  42        0
 480  48        0
 540  54        0
 600  60        0

Each run was then taken backward, which restored every starting bit.

Recommended: 128 fractional bits, with a word length of 144.
That's the reference itself, which nothing has checked. Add a finer precision.

The reference against its nudged twin:
step     t  separation  rounding  energy change
   0     0     1.0e-20   9.9e-40              0
  21   2.1     1.0e-18   1.2e-36         7.7e-1
  43   4.3     3.6e-16   4.4e-34         8.8e-1
  64   6.4     3.0e-15   3.6e-33         6.0e-1
  86   8.6     1.2e-12   1.5e-30         8.9e-1
 107  10.7      2.0e-9   2.4e-27         6.4e-1
 129  12.9      2.9e-7   3.5e-25         5.5e-1
 150    15      1.1e-6   1.3e-24         5.5e-1
 172  17.2      2.6e-6   3.2e-24         5.5e-1
 193  19.3      6.1e-6   7.4e-24         5.5e-1
 215  21.5      1.0e-3   1.3e-21         3.3e-1
Undecided: the energy changes too much. Try a shorter --dt.
