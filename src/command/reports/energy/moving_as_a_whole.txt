3 stars, 20 steps of 0.5 to t = 10, tolerance 0.001

bits  word  worst error  digits  result
  32    48            0     all  stays within tolerance
 128   144            -       -  reference

Decimal digits that survive over time:
step   t  32 bits
   0   0      all
   2   1      all
   4   2      all
   6   3      all
   8   4      all
  10   5      all
  12   6      all
  14   7      all
  16   8      all
  18   9      all
  20  10      all

Each run was then taken backward, which restored every starting bit.

Recommended: 32 fractional bits, with a word length of 48.

The reference against its nudged twin:
step   t  separation  rounding  energy change
   0   0     1.0e-20   1.9e-39              0
   2   1     1.0e-20   1.9e-39              0
   4   2     1.0e-20   1.9e-39              0
   6   3     1.0e-20   1.9e-39              0
   8   4     1.0e-20   1.9e-39              0
  10   5     1.0e-20   1.9e-39              0
  12   6     1.0e-20   1.9e-39              0
  14   7     1.0e-20   1.9e-39              0
  16   8     1.0e-20   1.9e-39              0
  18   9     1.0e-20   1.9e-39              0
  20  10     1.0e-20   1.9e-39              0
No sign of instability: 0 doublings from t = 1 to t = 10.
