2 stars, 1 step of 1 to t = 1, tolerance 0.01

bits  word  worst error  digits  result
   8    24            0     all  stays within tolerance
  32    48            -       -  reference

Decimal digits that survive over time:
step  t  8 bits
   0  0     all
   1  1     all

Each run was then taken backward, which restored every starting bit.

Recommended: 8 fractional bits and 1 integer bit, with a word length of 10.
