1 star, 4 steps of 1 to t = 4, tolerance 0.00390625

bits  word  worst error  digits  result
   4    20            0     all  stays within tolerance
   8    24            -       -  reference

Decimal digits that survive over time:
step  t  4 bits
   0  0     all
   1  1     all
   2  2     all
   3  3     all
   4  4     all

Each run was then taken backward, which restored every starting bit.

Recommended: 4 fractional bits, with a word length of 20.
The reference's own rounding might exceed the tolerance. Add a finer precision.
