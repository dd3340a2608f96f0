3 stars, 1,003 steps of 0.02 to t = 20.06, tolerance 0.01

bits  word  worst error  digits  result
  16    32        2.1e0       0  departs at step 523 (t = 10.46)
  48    64       2.1e-9       8  stays within tolerance
  64    80            -       -  reference

Decimal digits that survive over time:
 step      t  16 bits  48 bits
    0      0        5       15
  101   2.02        3       12
  202   4.04        3       12
  303   6.06        2       11
  404   8.08        2       11
  505   10.1        1       11
  606  12.12        1       10
  707  14.14        1       10
  808  16.16        0        9
  909  18.18        0        9
1,003  20.06        0        8

Each run was then taken backward, which restored every starting bit.

Recommended: 48 fractional bits, with a word length of 64.

The reference against its nudged twin:
 step      t  separation  rounding  energy change
    0      0     1.0e-10   3.0e-20              0
  100      2     1.0e-10   8.7e-19         9.0e-8
  200      4     1.6e-10   3.5e-18         1.9e-7
  300      6     2.9e-10   6.9e-18         1.1e-7
  401   8.02     8.1e-10   1.5e-17         1.3e-9
  501  10.02      2.3e-9   3.9e-17         6.0e-8
  601  12.02      6.5e-9   1.1e-16         1.1e-7
  702  14.04      2.0e-8   3.3e-16         2.9e-7
  802  16.04      7.9e-8   1.0e-15         1.8e-5
  902  18.04      1.1e-7   6.4e-15         1.4e-6
1,003  20.06      5.8e-7   4.7e-14         7.2e-5
Unstable: 12 doublings from t = 2 to t = 20.06.
