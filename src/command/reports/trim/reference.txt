2 stars, 450 steps of 0.01 to t = 4.5, tolerance 0.001

bits  word  worst error  digits  result
   8    24       1.9e-1       0  departs at step 0 (t = 0)
  64    80            -       -  reference

Decimal digits that survive over time:
step     t  8 bits
   0     0       2
  45  0.45       1
  90   0.9       0
 135  1.35       0
 180   1.8       0
 225  2.25       0
 270   2.7       0
 315  3.15       0
 360   3.6       0
 405  4.05       0
 450   4.5       0

Each run was then taken backward, which restored every starting bit.

Recommended: 64 fractional bits and 2 integer bits, with a word length of 67.
That's the reference itself, which nothing has checked. Add a finer precision.

The reference against its nudged twin:
step     t  separation  rounding  energy change
   0     0      1.0e-9   2.8e-20              0
  45  0.45      1.0e-9   3.8e-19         6.2e-7
  90   0.9      1.0e-9   4.8e-19         3.7e-6
 135  1.35      1.0e-9   7.0e-19         2.1e-5
 180   1.8      1.0e-9   8.4e-19         7.7e-4
 225  2.25      1.6e-9   1.4e-18         1.5e-4
 270   2.7      1.6e-9   1.4e-18         1.2e-5
 315  3.15      1.6e-9   1.4e-18         2.2e-6
 360   3.6      1.6e-9   2.0e-18         2.7e-7
 405  4.05      1.6e-9   2.8e-18         5.7e-8
 450   4.5      1.6e-9   3.9e-18         1.2e-6
No sign of instability: 0 doublings from t = 0.45 to t = 4.5.

The reference's stars at step 450 (t = 4.5):
star                          x                          y  z                         vx                         vy  vz
   1   0.8271190438026708592178   0.1765364819167876251791  0  -0.1871196161051899951736  -0.0181756650840900053326   0
   2  -0.8271190438026708592178  -0.1765364819167876251791  0   0.1871196161051899951736   0.0181756650840900053326   0
