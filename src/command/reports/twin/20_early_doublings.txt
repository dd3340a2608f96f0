3 stars, 8,000 steps of 0.1 to t = 800, tolerance 0.001

bits  word  worst error  digits  result
  32    48       4.0e-2       1  departs at step 632 (t = 63.2)
 128   144            -       -  reference

Decimal digits that survive over time:
 step    t  32 bits
    0    0       11
  800   80        2
1,600  160        1
2,400  240        1
3,200  320        1
4,000  400        1
4,800  480        1
5,600  560        1
6,400  640        1
7,200  720        1
8,000  800        1

Each run was then taken backward, which restored every starting bit.

Recommended: 128 fractional bits, with a word length of 144.
That's the reference itself, which nothing has checked. Add a finer precision.

The reference against its nudged twin:
 step    t  separation  rounding  energy change
    0    0     1.0e-20   1.4e-39              0
  800   80     1.3e-14   2.1e-31         2.2e-5
1,600  160     4.2e-14   6.9e-31         7.0e-4
2,400  240     6.7e-14   1.1e-30         1.9e-6
3,200  320     8.9e-14   1.5e-30         2.0e-5
4,000  400     1.2e-13   1.9e-30         6.9e-4
4,800  480     1.5e-13   2.5e-30         2.6e-6
5,600  560     1.8e-13   3.0e-30         1.8e-5
6,400  640     2.1e-13   3.5e-30         6.8e-4
7,200  720     2.5e-13   4.1e-30         3.3e-6
8,000  800     2.8e-13   4.6e-30         1.7e-5
Undecided: 20 doublings by t = 80, and few after. Try fewer --steps.
