1 star, 6 steps of 1 to t = 6, tolerance 0.45

bits  word  worst error  digits  result
   1    17            0     all  stays within tolerance
   2    18            -       -  reference

Decimal digits that survive over time:
step  t  1 bit
   0  0    all
   1  1    all
   2  2    all
   3  3    all
   4  4    all
   5  5    all
   6  6    all

Each run was then taken backward, which restored every starting bit.

Recommended: 1 fractional bit and 4 integer bits, with a word length of 6.
A check run at 66 bits departs from it at step 5 (t = 5). Add a finer precision.
