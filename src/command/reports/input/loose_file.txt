2 stars, 4 steps of 0.05 to t = 0.2, tolerance 0.001

bits  word  worst error  digits  result
   8    24       3.6e-3       2  departs at step 1 (t = 0.05)
  16    32       1.1e-5       4  stays within tolerance
  32    48            -       -  reference

Decimal digits that survive over time:
step     t  8 bits  16 bits
   0     0     all      all
   1  0.05       2        4
   2   0.1       2        4
   3  0.15       2        4
   4   0.2       2        4

Each run was then taken backward, which restored every starting bit.

Recommended: 16 fractional bits, with a word length of 32.

The reference's stars at step 4 (t = 0.2):
star               x               y  z              vx               vy  vz
   1  -0.23032279988  -0.09728154051  0  0.194301817566  -0.460649227103   0
   2    0.6909683994   0.29184462316  0   -0.5829054527    1.38194768131   0
