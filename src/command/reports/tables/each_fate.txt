1 star, 20 steps of 2 to t = 40, tolerance 3

bits  word  worst error  digits  result
   1     5        7.5e0       0  departs at step 9 (t = 18)
   2     6        1.9e0       -  overflows at step 16 (t = 32): position of star 1
   4     8            0     all  stays within tolerance
   8    12            -       -  reference

Decimal digits that survive over time:
step   t  1 bit  2 bits  4 bits
   0   0    all     all     all
   2   4      0       0     all
   4   8      0       0     all
   6  12      0       0     all
   8  16      0       0     all
  10  20      0       0     all
  12  24      0       0     all
  14  28      0       0     all
  16  32      0       -     all
  18  36      0       -     all
  20  40      0       -     all

Each run was then taken backward, which restored every starting bit.

Recommended: 4 fractional bits, with a word length of 8.
