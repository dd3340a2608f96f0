2 stars, 100 steps of 0.01 to t = 1, tolerance 0.1

bits  word  worst error  digits  result
   8    24       1.2e-1       0  departs at step 38 (t = 0.38)
  16    32            -       -  reference

Decimal digits that survive over time:
step    t  8 bits
   0    0     all
  10  0.1       1
  20  0.2       1
  30  0.3       0
  40  0.4       0
  50  0.5       0
  60  0.6       0
  70  0.7       0
  80  0.8       0
  90  0.9       0
 100    1       0

Each run was then taken backward, which restored every starting bit.

Recommended: 16 fractional bits, with a word length of 32.
That's the reference itself, which nothing has checked. Add a finer precision.

The reference's stars at step 100 (t = 1):
star         x         y  z               vx               vy  vz
   1         0         0  0  0.0000002103462  0.0000001149063   0
   2  0.540314  0.841599  0        -0.841385         0.540375   0
