# starbits

When a simulated star cluster goes astray, is that rounding, or a real instability? starbits helps
you tell the two apart. It simulates a small cluster at several fixed-point precisions, in integers
that run backward exactly. It reports when each precision departs from the finest, and recommends the
cheapest that stays within your tolerance. It can also nudge the stars, to see whether the cluster
itself magnifies a small change.

## Running it
List your stars in a CSV file. This one, examples/pythagorean.csv, has three that start at rest:

```csv
mass,x,y,z,vx,vy,vz
3,1,3,0,0,0,0
4,-2,-1,0,0,0,0
5,1,-1,0,0,0,0
```

Then build the program and run it, from this folder. The run takes a few seconds.

    stet build
    tmp/main examples/pythagorean.csv --bits 16,32,48,64,128 \
      --dt 0.001 --steps 60000 --tolerance 0.001 --softening 0.05 --nudge 1e-20

```text
3 stars, 60,000 steps of 0.001 to t = 60, tolerance 0.001

bits  word  worst error  digits  result
  16    32        2.3e1       0  departs at step 145 (t = 0.145)
  32    48        1.1e1       0  departs at step 13,700 (t = 13.7)
  48    64        1.5e0       0  departs at step 32,396 (t = 32.396)
  64    80       6.1e-6       4  stays within tolerance
 128   144            -       -  reference

Decimal digits that survive over time:
  step   t  16 bits  32 bits  48 bits  64 bits
     0   0      all      all      all      all
 6,000   6        0        4        9       14
12,000  12        0        3        8       13
18,000  18        0        0        5       11
24,000  24        0        0        5       10
30,000  30        0        0        4        9
36,000  36        0        0        2        7
42,000  42        0        0        1        7
48,000  48        0        0        1        7
54,000  54        0        0        0        6
60,000  60        0        0        0        4

Each run was then taken backward, which restored every starting bit.

Recommended: 64 fractional bits, with a word length of 80.

The reference against its nudged twin:
  step   t  separation  rounding  energy change
     0   0     1.0e-20   1.9e-39              0
 6,000   6     2.6e-19   8.3e-35         3.8e-6
12,000  12     3.3e-18   9.7e-34         3.0e-5
18,000  18     5.1e-15   1.6e-30         2.9e-5
24,000  24     1.9e-14   5.7e-30         2.9e-5
30,000  30     1.5e-13   4.6e-29         2.8e-5
36,000  36     1.5e-11   4.6e-27         2.9e-5
42,000  42     3.7e-11   1.2e-26         2.9e-5
48,000  48     6.8e-11   2.1e-26         2.9e-5
54,000  54     5.0e-10   1.5e-25         2.6e-5
60,000  60      1.4e-8   4.3e-24         1.6e-5
Unstable: 35 doublings from t = 6 to t = 60.
```

Here the instability is real. A twin of the finest run, whose stars were nudged by up to 1e-20, keeps
doubling its separation from it, and rounding is far too small to account for that. Rounding only
decides how long each precision keeps up, and of these, 64 bits are the fewest that last the whole run.
The same command on examples/binary.csv ends with "No sign of instability".

The file needs those seven columns, and any others are ignored. Give `-` to read standard input.
Numbers such as `0.1` and `6.674e-11` are read exactly, and the report numbers the stars from 1.

| Option | Meaning | Default |
|-|-|-|
| `--bits` | Two or more numbers of fractional bits. The finest is the *reference* | required |
| `--dt`, `--steps` | The time that a step takes, and how many to take | required |
| `--tolerance` | How far a star may be from its place in the reference | required |
| `--integer-bits` | A component of a position or a momentum overflows at ±2^N | 15 |
| `--softening` | The Plummer softening length, ε | 0 |
| `--gravity` | The gravitational constant, G | 1 |
| `--nudge` | Also test for instability, by moving every star, star k by this over k. It's positive, and at most a millionth of the tolerance | |
| `--trim` | Recommend only the integer bits that are needed | |
| `--final-stars` | Also print the reference's last positions and velocities | |

It exits with 0 if it recommends a precision, 1 if it can't because the reference overflowed, 2 for
bad input, and 3 if the report couldn't be written, though a closed pipe ends it quietly with 141.
Without a nudge, the example takes about 2 seconds, and 100 stars for 2,000 steps at six precisions
take about 65.

## What you can rely on
These rules are proved for every input:
- Running forward and then backward restores every starting bit.
- The impulses between two stars are exactly equal and opposite, so total momentum never changes from
  its rounded start.
- The recommended precision never overflowed or left your tolerance of the reference, and every
  cheaper one in `--bits` did one or the other.
- A decimal place only counts as surviving if no star was ever more than half a unit in that place
  from the reference.
- You're only told "Unstable" or "No sign of instability" if, in every row of the twin's table,
  rounding is under a tenth of the separation and the energy change is at most 0.01.

Reading your input, printing the numbers and whether the steps amount to gravity are only tested.
Nothing proves that the reference is close to the true motion, or that a verdict is right. The last
section, [What's proved, and what's tested](#whats-proved-and-whats-tested), has the full lists.

## Reading the report
- **word** is the length of a stored number: a sign, the integer bits and the fractional bits.
- **worst error** is the furthest that any star has been from its place in the reference.
- **digits** are the decimal places that have survived that error: n of them if it's at most
  0.5 × 10^-n.

If a cluster is really unstable, as above, every precision keeps losing digits at about the same
rate, and more bits only put off the departure. If it's stable, the losses slow down, and they're
just rounding.

All the runs share one `--dt`, so their errors leave out the one that the step's size causes.
Fixed point works best in units that keep masses, lengths and speeds near 1.

## Is it really unstable?
`--nudge` adds a *twin* of the reference, in which every star is moved. Star k moves by the nudge over
k, with 2/7, 3/7 and 6/7 of that along x, y and z, and goes the opposite way if k is even. Each of the
two runs also gets a *finer copy*, with 64 more fractional bits, to show how much of their separation
could be rounding. These extra runs aren't taken backward.

The twin's section follows the recommendation. The rest of the report and the exit code stay as they
were.

The table covers the *span*, which ends when a star of the twin is first beyond the tolerance from
the reference, or else at the last step.
- **separation** is the furthest that any star of the twin has been from its place in the reference.
- **rounding** is the same, between either run and its finer copy.
- **energy change** is how far the reference's K − U is from its start, over K + U − P² / 2M at the
  start. K is the sum of p² / 2m, and U that of G m₁ m₂ / root, with the root that a step uses, unless
  it's 0. P is the total of the stored momenta and M the total mass, so the cluster's motion as a whole
  doesn't count. A change of 0 is 0, even if that leaves nothing to divide by.

The verdict is the first of these that applies, going by exact values:

| Verdict | When |
|-|-|
| Undecided, with no table | One of the four runs overflows within the span |
| Undecided: add a finer precision | In some row, rounding is a tenth of the separation or more |
| Undecided: try a shorter `--dt` | In some row, the energy change is above 0.01 |
| Unstable | The separation doubles 10 times or more after the first tenth of the span |
| Undecided: try fewer `--steps` | It doubles 20 times or more within that first tenth |
| No sign of instability | It doubles fewer times. Steady drift, as in examples/binary.csv, gives 3 |

If it's unstable, the reference is recommended and the next finest precision departed, the last line
estimates the bits that you need: that precision's, one more, and one for each doubling that the same
rate would bring between its departure and the last step. There's no estimate if it departed before
the row at a tenth of the span, since the rate wasn't measured there. With `--bits 32,128`, the first
example ends:

```text
Unstable: 35 doublings from t = 6 to t = 60.
The whole run may need about 63 fractional bits.
```

The nudge has these limits:
- One nudge can miss an instability. It moves the stars along one line, and the run may be too short
  for 10 doublings: even `--steps 0` can give "No sign of instability". That doesn't mean stable.
- The order of the stars can still tip a close verdict, since it sets how far and which way each moves.
- A run can also be too long, since up to 19 doublings in the first tenth of the span are passed over.
- Stable stars can be called "Unstable" after one close pass, or if `--dt` is too long, so try a
  shorter one too.
- The energy is the whole cluster's, so heavy stars can hide a step that's too long for a light one.
- The bits are only estimated, and can be too few, since the rate needn't hold. Add them to `--bits`,
  with a much finer reference, and run again.
- The energy is only worked out at the rows, so a change that comes and goes between them isn't seen.

It costs six passes forward over the span: two to find its end, and one for each of the four runs. If
the span is the whole run, expect two to three times as long as without it. 100 stars for 1,000 steps
at six precisions went from 51 seconds to 93. An earlier end costs less, in proportion.

## The check run
Errors and digits are measured against the reference, and not the true motion. If it rounds away
whatever sets off an instability, the runs can agree and all be wrong. So when a precision cheaper
than the reference is recommended, it's also compared with a *check run*, which has 64 more
fractional bits than the reference, and the same integer bits. If that departs or overflows, a line
under the recommendation gives whichever came first:

```text
A check run at 96 bits departs from it at step 1,502 (t = 15.02). Add a finer precision.
A check run at 72 bits overflows at step 63 (t = 63): position of star 1. Add a finer precision.
```

It never changes the tables, the recommended precision, the final stars or the exit code, and it
isn't taken backward.

A still smaller detail can escape the check run too, with no warning. So make the reference much
finer than any precision that you might use, and than the smallest detail in your stars.

It costs one pass forward at its own precision, and another at the recommended one. That adds about
40% to the time with five or six precisions, and about 80% with two. It stops as soon as it has
something to report, and costs nothing if the reference, or nothing, is recommended.

## Trimming the word
With `--trim`, the "Recommended" line leaves out the integer bits that its run never used. This
binary is otherwise given a word of 40:

    tmp/main examples/binary.csv --bits 16,24,32,64 \
      --dt 0.01 --steps 2000 --tolerance 0.001 --trim

```text
Recommended: 24 fractional bits and 1 integer bit, with a word length of 26.
```

Those are the fewest that hold each component of that run's positions and momenta, at the start and
after every step. A position halfway through a step counts too, since it could overflow. N integer
bits hold a size under 2^N, so 4 and −4 both need 3.

The figure is only for these stars, these steps and that precision, and has no margin. A longer run
may need more. So may another precision, even the reference, if you lower `--integer-bits` to it.

Every run still uses `--integer-bits`, and the first table shows the untrimmed words. Trimming costs
one more pass forward at the recommended precision. That adds about 10% to the time with five or six
precisions, and up to about 50% with two.

## The final stars
`--final-stars` ends the report with the reference's last positions and velocities. They show the
decimal places that are stored, and far fewer may have survived. With `--bits 59,64`, the first
example gives star 1's x to 22 places, and only 5 of them agree with a run at 256 bits.

## The arithmetic
A run stores each star's position and momentum, rounded to its precision. A step is a leapfrog:

1. Each position gains `round(p / m × dt / 2)`.
2. For each pair of stars at an offset `d`, one momentum gains `round(G m₁ m₂ dt d / (s × root))`
   and the other loses it. Here `s = d² + ε²`, and `root` is its integer square root, rounded down
   to the precision.
3. Each position gains `round(p / m × dt / 2)` again.

`round` goes to the nearest value, and a tie to the even one. Masses, G and dt stay exact, so that
every precision solves the same problem, and ε² is rounded up to twice the fractional bits. A step
backward subtracts the same amounts.

## What's proved, and what's tested
The proofs are about the numbers that the program works out. Reading your input and printing those
numbers are only tested, except where a rule below says otherwise. The proofs suppose that the program
finishes, without crashing or running out of memory, and they rely on Stet's big-integer library.

They compare rounded runs with each other. None says that a run is close to the true motion, or that
a cluster called "Unstable" really is.

### Proved
#### The simulation
- Running forward and then backward restores every starting bit, and can't overflow on the way back.
- A valid `--bits` list is accepted. Each precision in it gets a run, and no other does.
- Every run solves the same problem. It has your masses, G and dt exactly and your ε² rounded up,
  and starts from your positions and momenta, rounded to the nearest.
- A step makes the three updates above, rounded as they say.
- Each pair of stars exchanges exactly one impulse in a step. One star gains exactly what the other
  loses, so total momentum never changes from its rounded start.
- A run only overflows if the position or momentum that's named really doesn't fit, at the step
  that's named, or if the two stars are in one place, with some gravity and no softening.

#### The recommendation
- The recommended run took every step, and its positions and momenta always fitted its word.
- A run's departure is the first step at which a star was beyond the tolerance from the reference.
  The recommended run never departed, though it may be the reference itself.
- Every run with fewer fractional bits overflowed or departed. Something is recommended unless the
  reference overflows.
- There's a check run, with 64 more fractional bits than the reference and the same integer bits,
  just when a precision cheaper than the reference is recommended. It never changes that choice.
- If the recommended run departs from the check run, the report prints the first step at which it
  did. Otherwise the check run takes every step, unless it overflows.

#### Errors and digits
- A run's worst error is exactly the largest of any star at any step that it took.
- Each row of the table of digits over time goes by the worst error up to its step. A run has no
  digits there just when it had overflowed by then.
- A decimal place counts as surviving just when no star, at any step so far, was off by more than
  half a unit in it.
- A final velocity is allowed enough decimal places to show the last bit of its momentum, at any mass.

#### With `--nudge`
- It only adds its section. The rest of the printed report stays the same, and so does the choice
  between exit codes 0 and 1.
- The twin starts from your stars with just that nudge, and each finer copy solves the same problem
  as its run, with 64 more fractional bits.
- The span ends at the twin's first step beyond the tolerance, or else at the last step. All four runs
  take every step of it, unless one overflows.
- Each row's separation and rounding are exactly the largest of any star up to its step. Its energy
  change counts as above 0.01 just when the exact change is.
- The report prints "Undecided", with the first reason that applies, if one of the four runs
  overflows in the span, or some row's rounding is a tenth of its separation or more, or some row's
  energy change is above 0.01.
- Otherwise it prints "Unstable" just when the separation doubles 10 times or more after the first
  tenth of the span. If it doesn't, you're told to try fewer steps just when it doubled 20 times or
  more within that tenth, and else "No sign of instability". The doublings are counted exactly.
- An estimate of bits is only worked out if the reference is recommended, and the next finest
  precision departed, but not before the growth that was measured.

#### With `--trim`
- The trimmed word has its run's fractional bits, and is never longer than the untrimmed one. That
  run would take the very same steps in it with no overflow, and couldn't with fewer integer bits.
- Only the printed "Recommended" line changes, and it names the same fractional bits. The choice
  between exit codes 0 and 1 stays the same.

### Checked each time the program runs
- Each square root in a step or an energy is checked, since the library's isn't proved. A wrong one
  would stop the program.
- An energy change is worked out between two bounds, which are tightened until both give the same two
  digits. If its terms have to be merged for that, each common divisor is checked, as the roots are.
- Each run in `--bits` is taken back to its start before the report is printed, and the program would
  stop if one didn't get there. It's proved that this skips no run and no step.

### Only tested
- The program finishes without crashing, and isn't held up by an energy change of exactly 0.
- The updates amount to gravity. They're compared with steps worked by hand, and with a Kepler orbit.
- The stars and the options other than `--bits` are read and passed to the simulation, and bad ones
  are refused.
- The report is printed correctly. That covers its tables and which steps get a row, the word length
  and the trimmed integer bits, the final stars, and which cause of an overflow is named when there
  are several.
- You get the right exit code, the right figure and line for the estimate, and the right warning. Of
  the warnings, only the check run's departure is proved.
- A final velocity, as it's printed, gives back the very momentum that's stored.
- The warning of the reference's own rounding catches a reference that's off by more than the
  tolerance. That's only tried where gravity is too weak to magnify an error.

`stet prove` proves the rules, and `stet test --scripts` runs the tests. A module's tests are beside it
in src/. Those of the whole command are in src/command/, with a file for each feature, and the scripts
in test/ run the built program.

test/model.py works out 1,020 random cases in exact fractions, and again with a nudge wherever the
tolerance allows one. It writes its own report for each. The built program's has to match it word for
word, its final positions bit for bit, and its final velocities digit for digit. Each is also run
with `--trim`.
