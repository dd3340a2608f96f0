1 star, 100 steps of 1 to t = 100, tolerance 0.0505

bits  word  worst error  digits  result
   0    16       2.5e-1       0  departs at step 0 (t = 0)
   4    20            0     all  stays within tolerance
   8    24            -       -  reference

Decimal digits that survive over time:
step    t  0 bits  4 bits
   0    0       0     all
  10   10       0     all
  20   20       0     all
  30   30       0     all
  40   40       0     all
  50   50       0     all
  60   60       0     all
  70   70       0     all
  80   80       0     all
  90   90       0     all
 100  100       0     all

Each run was then taken backward, which restored every starting bit.

Recommended: 4 fractional bits, with a word length of 20.
A check run at 72 bits departs from it at step 51 (t = 51). Add a finer precision.
