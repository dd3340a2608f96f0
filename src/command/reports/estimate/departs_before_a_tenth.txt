3 stars, 3,200 steps of 0.01 to t = 32, tolerance 0.001

bits  word  worst error  digits  result
  16    32        6.9e0       0  departs at step 319 (t = 3.19)
 128   144            -       -  reference

Decimal digits that survive over time:
 step     t  16 bits
    0     0      all
  320   3.2        2
  640   6.4        2
  960   9.6        1
1,280  12.8        0
1,600    16        0
1,920  19.2        0
2,240  22.4        0
2,560  25.6        0
2,880  28.8        0
3,200    32        0

Each run was then taken backward, which restored every starting bit.

Recommended: 128 fractional bits, with a word length of 144.
That's the reference itself, which nothing has checked. Add a finer precision.

The reference against its nudged twin:
 step     t  separation  rounding  energy change
    0     0     1.0e-20   1.9e-39              0
  320   3.2     1.5e-20   2.9e-37         4.0e-5
  640   6.4     2.9e-20   1.2e-36         8.6e-6
  960   9.6     6.2e-20   4.6e-36         8.4e-4
1,280  12.8     1.7e-19   2.7e-35         2.1e-4
1,600    16     9.1e-19   1.6e-34         1.8e-5
1,920  19.2     7.4e-18   1.1e-33         4.1e-5
2,240  22.4     4.7e-17   7.3e-33         6.4e-6
2,560  25.6     1.1e-16   1.7e-32         2.0e-4
2,880  28.8     1.2e-16   1.9e-32         8.8e-6
3,200    32     1.9e-16   2.9e-32         4.5e-5
Unstable: 13 doublings from t = 3.2 to t = 32.
