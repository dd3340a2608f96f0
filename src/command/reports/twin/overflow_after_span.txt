3 stars, 3,000 steps of 0.02 to t = 60, tolerance 0.01

bits  word  worst error  digits  result
  24    27        4.8e0       -  departs at step 930 (t = 18.6); overflows at step 2,585 (t = 51.7): position of star 1
  64    67            -       -  reference; overflows at step 2,977 (t = 59.54): position of star 2

Decimal digits that survive over time:
 step   t  24 bits
    0   0        8
  300   6        4
  600  12        3
  900  18        1
1,200  24        0
1,500  30        0
1,800  36        0
2,100  42        0
2,400  48        0
2,700  54        -

Each run was then taken backward, which restored every starting bit.

Nothing is recommended, because the reference overflows. Try more --integer-bits.

The reference against its nudged twin:
 step      t  separation  rounding  energy change
    0      0      1.0e-8   3.0e-20              0
  155    3.1      1.2e-8   1.0e-18         1.6e-7
  310    6.2      3.2e-8   3.2e-18         9.8e-8
  465    9.3      1.6e-7   1.4e-17         2.2e-8
  620   12.4      8.0e-7   7.4e-17         7.1e-8
  776  15.52      5.0e-6   4.0e-16         8.6e-6
  931  18.62      1.5e-5   4.9e-15         1.0e-6
1,086  21.72      6.4e-5   2.8e-14         2.3e-6
1,241  24.82      1.4e-4   7.8e-14         1.4e-6
1,396  27.92      1.1e-3   6.1e-13         2.5e-5
1,552  31.04      1.0e-2   5.5e-12         1.9e-6
Unstable: 19 doublings from t = 3.1 to t = 31.04.
