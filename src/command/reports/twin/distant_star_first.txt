4 stars, 4,000 steps of 0.01 to t = 40, tolerance 0.001

bits  word  worst error  digits  result
  32    48       9.6e-3       1  departs at step 1,291 (t = 12.91)
 128   144            -       -  reference

Decimal digits that survive over time:
 step   t  32 bits
    0   0      all
  400   4        3
  800   8        3
1,200  12        2
1,600  16        2
2,000  20        2
2,400  24        2
2,800  28        2
3,200  32        1
3,600  36        1
4,000  40        1

Each run was then taken backward, which restored every starting bit.

Recommended: 128 fractional bits, with a word length of 144.
That's the reference itself, which nothing has checked. Add a finer precision.

The reference against its nudged twin:
 step   t  separation  rounding  energy change
    0   0     1.0e-20   1.9e-39              0
  400   4     1.1e-20   1.2e-34         5.7e-5
  800   8     2.4e-20   3.1e-34         4.9e-6
1,200  12     1.6e-19   6.0e-34         3.0e-6
1,600  16     9.5e-19   9.3e-34         1.8e-5
2,000  20     9.9e-18   1.4e-33         1.2e-4
2,400  24     8.4e-17   3.6e-33         9.9e-6
2,800  28     1.4e-16   5.8e-33         1.9e-5
3,200  32     2.1e-16   9.0e-33         4.5e-5
3,600  36     3.5e-16   1.4e-32         1.9e-4
4,000  40     5.8e-16   2.4e-32         3.1e-3
Unstable: 15 doublings from t = 4 to t = 40.
The whole run may need about 44 fractional bits.
