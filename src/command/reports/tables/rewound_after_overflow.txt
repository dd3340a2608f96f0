1 star, 3 steps of 2 to t = 6, tolerance 0.01

bits  word  worst error  digits  result
   0     3       7.5e-1       -  departs at step 1 (t = 2); overflows at step 2 (t = 4): position of star 1
   8    11            0     all  stays within tolerance
  32    35            -       -  reference

Decimal digits that survive over time:
step  t  0 bits  8 bits
   0  0     all     all
   1  2       0     all
   2  4       -     all
   3  6       -     all

Each run was then taken backward, which restored every starting bit.

Recommended: 8 fractional bits, with a word length of 11.
