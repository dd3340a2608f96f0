3 stars, 1,501 steps of 0.01 to t = 15.01, tolerance 0.01

bits  word  worst error  digits  result
  24    40       2.2e-5       4  stays within tolerance
  32    48            -       -  reference

Decimal digits that survive over time:
 step      t  24 bits
    0      0      all
  151   1.51        5
  302   3.02        5
  453   4.53        5
  604   6.04        5
  755   7.55        5
  906   9.06        4
1,057  10.57        4
1,208  12.08        4
1,359  13.59        4
1,501  15.01        4

Each run was then taken backward, which restored every starting bit.

Recommended: 24 fractional bits, with a word length of 40.
