3 stars, 2,000 steps of 0.01 to t = 20, tolerance 0.01

bits  word  worst error  digits  result
  24    40       3.0e-5       4  stays within tolerance
  32    48            -       -  reference

Decimal digits that survive over time:
 step   t  24 bits
    0   0      all
  200   2        5
  400   4        5
  600   6        5
  800   8        5
1,000  10        4
1,200  12        4
1,400  14        4
1,600  16        4
1,800  18        4
2,000  20        4

Each run was then taken backward, which restored every starting bit.

Recommended: 24 fractional bits, with a word length of 40.
A check run at 96 bits departs from it at step 1,502 (t = 15.02). Add a finer precision.
