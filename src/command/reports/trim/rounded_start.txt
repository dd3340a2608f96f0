1 star, 0 steps of 1 to t = 0, tolerance 0.1

bits  word  worst error  digits  result
   2    18       1.0e-2       1  stays within tolerance
  32    48            -       -  reference

Decimal digits that survive over time:
step  t  2 bits
   0  0       1

Each run was then taken backward, which restored every starting bit.

Recommended: 2 fractional bits and 3 integer bits, with a word length of 6.
