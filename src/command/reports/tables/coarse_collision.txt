2 stars, 3 steps of 0.0001 to t = 0.0003, tolerance 0.1

bits  word  worst error  digits  result
   4    20       2.0e-2       -  overflows at step 1 (t = 0.0001): stars 1 and 2 collide
  16    32       1.1e-5       4  stays within tolerance
  48    64            -       -  reference

Decimal digits that survive over time:
step       t  4 bits  16 bits
   0       0       1        5
   1  0.0001       -        5
   2  0.0002       -        4
   3  0.0003       -        4

Each run was then taken backward, which restored every starting bit.

Recommended: 16 fractional bits, with a word length of 32.
