1 star, 4 steps of 0.001 to t = 0.004, tolerance 0.001

bits  word  worst error  digits  result
  24    40       2.1e-7       6  stays within tolerance
  64    80            -       -  reference

Decimal digits that survive over time:
step      t  24 bits
   0      0        7
   1  0.001        6
   2  0.002        6
   3  0.003        6
   4  0.004        6

Each run was then taken backward, which restored every starting bit.

Recommended: 24 fractional bits and 0 integer bits, with a word length of 25.
