2 stars, 2 steps of 1 to t = 2, tolerance 0.1

bits  word  worst error  digits  result
   2     5       1.2e-1       -  departs at step 0 (t = 0); overflows at step 0 (t = 0): momentum of star 2
   8    11       1.2e-3       2  stays within tolerance
  32    35            -       -  reference

Decimal digits that survive over time:
step  t  2 bits  8 bits
   0  0       -     all
   1  1       -       2
   2  2       -       2

Each run was then taken backward, which restored every starting bit.

Recommended: 8 fractional bits, with a word length of 11.
