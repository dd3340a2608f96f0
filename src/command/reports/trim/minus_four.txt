1 star, 8 steps of 1 to t = 8, tolerance 0.01

bits  word  worst error  digits  result
   8    24            0     all  stays within tolerance
  32    48            -       -  reference

Decimal digits that survive over time:
step  t  8 bits
   0  0     all
   1  1     all
   2  2     all
   3  3     all
   4  4     all
   5  5     all
   6  6     all
   7  7     all
   8  8     all

Each run was then taken backward, which restored every starting bit.

Recommended: 8 fractional bits and 3 integer bits, with a word length of 12.
