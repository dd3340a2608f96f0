1 star, 4 steps of 1 to t = 4, tolerance 0.35

bits  word  worst error  digits  result
   2    18       3.0e-1       0  stays within tolerance
   3    19       4.3e-1       0  departs at step 4 (t = 4)
  16    32            -       -  reference

Decimal digits that survive over time:
step  t  2 bits  3 bits
   0  0       0       1
   1  1       0       0
   2  2       0       0
   3  3       0       0
   4  4       0       0

Each run was then taken backward, which restored every starting bit.

Recommended: 2 fractional bits, with a word length of 18.
