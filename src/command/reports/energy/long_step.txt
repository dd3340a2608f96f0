3 stars, 3,000 steps of 0.001 to t = 3, tolerance 0.001

bits  word  worst error  digits  result
  48    64       3.4e-7       6  stays within tolerance
  96   112            -       -  reference

Decimal digits that survive over time:
 step    t  48 bits
    0    0      all
  300  0.3       12
  600  0.6       12
  900  0.9       12
1,200  1.2       12
1,500  1.5       12
1,800  1.8       12
2,100  2.1        7
2,400  2.4        6
2,700  2.7        6
3,000    3        6

Each run was then taken backward, which restored every starting bit.

Recommended: 48 fractional bits, with a word length of 64.

The reference against its nudged twin:
 step    t  separation  rounding  energy change
    0    0     1.0e-12   7.3e-30              0
  300  0.3     1.0e-12   2.2e-28         1.8e-9
  600  0.6     1.0e-12   5.2e-28         8.6e-9
  900  0.9     1.0e-12   8.4e-28         2.6e-8
1,200  1.2     1.0e-12   1.1e-27         8.0e-8
1,500  1.5     1.0e-12   1.3e-27         3.8e-7
1,800  1.8     1.0e-12   1.7e-27         2.3e-5
2,100  2.1      5.6e-7   1.2e-21          1.4e1
2,400  2.4      1.5e-6   3.1e-21          1.4e1
2,700  2.7      2.7e-6   5.7e-21          1.4e1
3,000    3      3.9e-6   8.3e-21          1.4e1
Undecided: the energy changes too much. Try a shorter --dt.
