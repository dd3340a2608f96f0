3 stars, 1,200 steps of 0.02 to t = 24, tolerance 0.01

bits  word  worst error  digits  result
  16    32        2.8e0       0  departs at step 523 (t = 10.46)
  32    48            -       -  reference

Decimal digits that survive over time:
 step     t  16 bits
    0     0        5
  120   2.4        3
  240   4.8        3
  360   7.2        2
  480   9.6        1
  600    12        1
  720  14.4        0
  840  16.8        0
  960  19.2        0
1,080  21.6        0
1,200    24        0

Each run was then taken backward, which restored every starting bit.

Recommended: 32 fractional bits, with a word length of 48.
That's the reference itself, which nothing has checked. Add a finer precision.

The reference against its nudged twin:
 step     t  separation  rounding  energy change
    0     0      1.0e-8   1.2e-10              0
  120   2.4      1.2e-8    1.1e-8         1.2e-7
  240   4.8      2.5e-8    2.7e-8         1.8e-7
  360   7.2      6.9e-8    6.1e-8         3.2e-8
  480   9.6      2.4e-7    1.5e-7         3.6e-8
  600    12      8.5e-7    4.9e-7         1.2e-7
  720  14.4      2.8e-6    1.9e-6         5.0e-7
  840  16.8      1.1e-5    1.1e-5         1.0e-5
  960  19.2      5.5e-5    4.2e-5         4.9e-6
1,080  21.6      1.7e-4    1.6e-4         1.6e-6
1,200    24      2.1e-4    2.3e-4         3.6e-6
Undecided: rounding is too close to the separation. Add a finer precision.
