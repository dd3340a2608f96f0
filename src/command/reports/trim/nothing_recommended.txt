1 star, 8 steps of 1 to t = 8, tolerance 0.01

bits  word  worst error  digits  result
   8    11            0       -  within tolerance until the reference overflows
  32    35            -       -  reference; overflows at step 8 (t = 8): position of star 1

Decimal digits that survive over time:
step  t  8 bits
   0  0     all
   1  1     all
   2  2     all
   3  3     all
   4  4     all
   5  5     all
   6  6     all
   7  7     all

Each run was then taken backward, which restored every starting bit.

Nothing is recommended, because the reference overflows. Try more --integer-bits.
