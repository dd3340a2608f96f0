2 stars, 2,000 steps of 0.01 to t = 20, tolerance 0.001

bits  word  worst error  digits  result
  16    32       2.0e-2       1  departs at step 169 (t = 1.69)
  32    48       7.7e-8       6  stays within tolerance
  64    80            -       -  reference

Decimal digits that survive over time:
 step   t  16 bits  32 bits
    0   0      all      all
  200   2        2        7
  400   4        2        7
  600   6        2        7
  800   8        1        7
1,000  10        1        7
1,200  12        1        7
1,400  14        1        7
1,600  16        1        6
1,800  18        1        6
2,000  20        1        6

Each run was then taken backward, which restored every starting bit.

Recommended: 32 fractional bits, with a word length of 48.

The reference against its nudged twin:
 step   t  separation  rounding  energy change
    0   0     1.0e-10   1.8e-20              0
  200   2     5.6e-10   4.2e-18         2.8e-9
  400   4     7.6e-10   6.2e-18         1.9e-9
  600   6      1.2e-9   6.2e-18        2.6e-10
  800   8      1.7e-9   1.8e-17         3.3e-9
1,000  10      1.9e-9   2.1e-17        9.9e-10
1,200  12      2.4e-9   3.2e-17        9.6e-10
1,400  14      2.8e-9   3.3e-17         3.3e-9
1,600  16      3.0e-9   3.3e-17        2.8e-10
1,800  18      3.6e-9   3.3e-17         1.9e-9
2,000  20      3.9e-9   3.3e-17         2.8e-9
No sign of instability: 2 doublings from t = 2 to t = 20.
