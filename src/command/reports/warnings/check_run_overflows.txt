1 star, 100 steps of 1 to t = 100, tolerance 1

bits  word  worst error  digits  result
   4     5            0     all  stays within tolerance
   8     9            -       -  reference

Decimal digits that survive over time:
step    t  4 bits
   0    0     all
  10   10     all
  20   20     all
  30   30     all
  40   40     all
  50   50     all
  60   60     all
  70   70     all
  80   80     all
  90   90     all
 100  100     all

Each run was then taken backward, which restored every starting bit.

Recommended: 4 fractional bits, with a word length of 5.
A check run at 72 bits overflows at step 63 (t = 63): position of star 1. Add a finer precision.
