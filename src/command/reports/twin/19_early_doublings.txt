3 stars, 8,000 steps of 0.1 to t = 800, tolerance 0.001

bits  word  worst error  digits  result
  32    48       1.7e-2       1  departs at step 858 (t = 85.8)
 128   144            -       -  reference

Decimal digits that survive over time:
 step    t  32 bits
    0    0        9
  800   80        2
1,600  160        2
2,400  240        2
3,200  320        1
4,000  400        1
4,800  480        1
5,600  560        1
6,400  640        1
7,200  720        1
8,000  800        1

Each run was then taken backward, which restored every starting bit.

Recommended: 128 fractional bits, with a word length of 144.
That's the reference itself, which nothing has checked. Add a finer precision.

The reference against its nudged twin:
 step    t  separation  rounding  energy change
    0    0     1.0e-20   1.4e-39              0
  800   80     7.6e-15   1.6e-31         2.3e-4
1,600  160     2.5e-14   5.2e-31         8.1e-5
2,400  240     4.1e-14   8.6e-31         5.6e-5
3,200  320     5.8e-14   1.2e-30         3.5e-4
4,000  400     7.3e-14   1.5e-30         1.9e-5
4,800  480     8.8e-14   1.8e-30         6.0e-4
5,600  560     1.0e-13   2.1e-30         1.9e-5
6,400  640     1.2e-13   2.5e-30         3.3e-4
7,200  720     1.3e-13   2.8e-30         5.8e-5
8,000  800     1.5e-13   3.1e-30         7.8e-5
No sign of instability: 4 doublings from t = 80 to t = 800.
