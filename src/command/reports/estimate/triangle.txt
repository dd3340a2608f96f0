3 stars, 2,000 steps of 0.02 to t = 40, tolerance 0.01

bits  word  worst error  digits  result
  16    32        5.0e0       0  departs at step 523 (t = 10.46)
  24    40        3.6e0       0  departs at step 930 (t = 18.6)
  64    80            -       -  reference

Decimal digits that survive over time:
 step   t  16 bits  24 bits
    0   0        5        8
  200   4        3        5
  400   8        2        4
  600  12        1        3
  800  16        0        2
1,000  20        0        1
1,200  24        0        0
1,400  28        0        0
1,600  32        0        0
1,800  36        0        0
2,000  40        0        0

Each run was then taken backward, which restored every starting bit.

Recommended: 64 fractional bits, with a word length of 80.
That's the reference itself, which nothing has checked. Add a finer precision.

The reference against its nudged twin:
 step      t  separation  rounding  energy change
    0      0      1.0e-8   3.0e-20              0
  155    3.1      1.2e-8   1.0e-18         1.6e-7
  310    6.2      3.2e-8   3.2e-18         9.8e-8
  465    9.3      1.6e-7   1.4e-17         2.2e-8
  620   12.4      8.0e-7   7.4e-17         7.1e-8
  776  15.52      5.0e-6   4.0e-16         8.6e-6
  931  18.62      1.5e-5   4.9e-15         1.0e-6
1,086  21.72      6.4e-5   2.8e-14         2.3e-6
1,241  24.82      1.4e-4   7.8e-14         1.4e-6
1,396  27.92      1.1e-3   6.1e-13         2.5e-5
1,552  31.04      1.0e-2   5.5e-12         1.9e-6
Unstable: 19 doublings from t = 3.1 to t = 31.04.
The whole run may need about 39 fractional bits.

The reference's stars at step 2,000 (t = 40):
star                          x                          y  z                         vx                         vy  vz
   1   2.8506071927662633627839  -1.4614250603476017075638  0   0.1395830386766762297966   0.3750784195626854408126   0
   2  -1.3168583583938376474465   0.7681755954897770062887  0   0.2605059841152384056818   1.6318898132920028651955   0
   3  -1.5337488343724257194032   0.6932494648578246972635  0  -0.4000890227919146354785  -2.0069682328546883060081   0
