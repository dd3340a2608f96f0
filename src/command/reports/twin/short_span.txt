1 star, 3 steps of 0.5 to t = 1.5, tolerance 1

bits  word  worst error  digits  result
   8    24       1.6e-3       2  stays within tolerance
  32    48            -       -  reference

Decimal digits that survive over time:
step    t  8 bits
   0    0       2
   1  0.5       2
   2    1       2
   3  1.5       2

Each run was then taken backward, which restored every starting bit.

Recommended: 8 fractional bits, with a word length of 24.

The reference against its nudged twin:
step    t  separation  rounding  energy change
   0    0      1.0e-6   1.3e-10              0
   1  0.5      1.0e-6   1.3e-10              0
   2    1      1.0e-6   1.3e-10              0
   3  1.5      1.0e-6   1.3e-10              0
No sign of instability: 0 doublings from t = 0 to t = 1.5.
