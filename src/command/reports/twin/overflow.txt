1 star, 3 steps of 1 to t = 3, tolerance 1

bits  word  worst error  digits  result
  32    33      1.2e-10       9  stays within tolerance
  64    65            -       -  reference

Decimal digits that survive over time:
step  t  32 bits
   0  0        9
   1  1        9
   2  2        9
   3  3        9

Each run was then taken backward, which restored every starting bit.

Recommended: 32 fractional bits, with a word length of 33.

The reference against its nudged twin:
Undecided: a run overflows at step 3 (t = 3): position of star 1.
