126 stars, 10 steps of 1 to t = 10, tolerance 0.01

bits  word  worst error  digits  result
  16    32            0     all  stays within tolerance
  32    48            -       -  reference

Decimal digits that survive over time:
step   t  16 bits
   0   0      all
   1   1      all
   2   2      all
   3   3      all
   4   4      all
   5   5      all
   6   6      all
   7   7      all
   8   8      all
   9   9      all
  10  10      all

Each run was then taken backward, which restored every starting bit.

Recommended: 16 fractional bits, with a word length of 32.

The reference against its nudged twin:
step   t  separation  rounding  energy change
   0   0      1.0e-8   1.7e-10              0
   1   1      1.0e-8   4.6e-10        6.2e-10
   2   2      1.0e-8    1.5e-9         1.5e-9
   3   3      1.0e-8    3.3e-9         2.7e-9
   4   4      1.0e-8    5.8e-9         3.5e-9
   5   5      1.0e-8    9.0e-9         3.7e-9
   6   6      1.0e-8    1.3e-8         3.5e-9
   7   7      1.0e-8    1.8e-8         2.7e-9
   8   8      1.0e-8    2.3e-8         1.5e-9
   9   9      1.0e-8    3.0e-8        6.2e-10
  10  10      1.0e-8    3.6e-8              0
Undecided: rounding is too close to the separation. Add a finer precision.
