2 stars, 2,000 steps of 0.01 to t = 20, tolerance 0.001

bits  word  worst error  digits  result
  16    32       2.0e-2       1  departs at step 169 (t = 1.69)
  24    40       9.6e-5       3  stays within tolerance
  32    48       7.7e-8       6  stays within tolerance
  64    80            -       -  reference

Decimal digits that survive over time:
 step   t  16 bits  24 bits  32 bits
    0   0      all      all      all
  200   2        2        5        7
  400   4        2        4        7
  600   6        2        4        7
  800   8        1        4        7
1,000  10        1        4        7
1,200  12        1        4        7
1,400  14        1        3        7
1,600  16        1        3        6
1,800  18        1        3        6
2,000  20        1        3        6

Each run was then taken backward, which restored every starting bit.

Recommended: 24 fractional bits and 1 integer bit, with a word length of 26.
