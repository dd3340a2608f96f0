2 stars, 2 steps of 1 to t = 2, tolerance 0.01

bits  word  worst error  digits  result
   8    14            0     all  stays within tolerance
  32    38            -       -  reference

Decimal digits that survive over time:
step  t  8 bits
   0  0     all
   1  1     all
   2  2     all

Each run was then taken backward, which restored every starting bit.

Recommended: 8 fractional bits and 5 integer bits, with a word length of 14.
