2 stars, 3 steps of 0.05 to t = 0.15, tolerance 0.001

bits  word  worst error  digits  result
  16    32       7.7e-6       4  stays within tolerance
  32    48            -       -  reference

Decimal digits that survive over time:
step     t  16 bits
   0     0      all
   1  0.05        4
   2   0.1        4
   3  0.15        4

Each run was then taken backward, which restored every starting bit.

Recommended: 16 fractional bits, with a word length of 32.

The reference against its nudged twin:
step     t  separation  rounding  energy change
   0     0           0   1.0e-20              0
   1  0.05           0   1.9e-10         5.1e-9
   2   0.1           0   3.3e-10         2.0e-8
   3  0.15           0   4.5e-10         4.6e-8
Undecided: rounding is too close to the separation. Add a finer precision.
