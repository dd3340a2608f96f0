2 stars, 1 step of 0.00001 to t = 0.00001, tolerance 1

bits  word  worst error  digits  result
   4    20            0       -  within tolerance until the reference overflows
   8    24            -       -  reference; overflows at step 1 (t = 0.00001): stars 1 and 2 collide

Decimal digits that survive over time:
step  t  4 bits
   0  0     all

Each run was then taken backward, which restored every starting bit.

Nothing is recommended, because the reference overflows. Try some --softening, or a finer precision.
