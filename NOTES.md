# Notes

## Rules that must always hold
1. Running forward and then backward restores every starting bit.
2. The impulses between two stars are exactly equal and opposite, so total momentum never changes.
3. A precision that overflows is never recommended. Nor is a trimmed word in which it would overflow,
   or one that's longer than its untrimmed word.
4. A precision that strays from the reference by more than my tolerance, at any step, is never
   recommended, and I'm told the first step at which it did. I'm also told that step if the
   recommended precision strays that far from its check run.
5. Of the precisions that are good enough, I'm given the cheapest, which has the fewest fractional
   bits, even if a finer one isn't good enough.
6. The report never credits a precision with a digit that it lost.
7. The final stars never show two different stored momenta of a star as the same velocity.
8. I'm told "Unstable" or "No sign of instability" only if, in every row, rounding is under a tenth of
   the separation and the energy change is at most 0.01, leaving out the cluster's motion as a whole.
   I'm never told the second if the separation doubled 20 times or more in the first tenth of the span.
9. The check run, a valid nudge and `--trim` never change the recommended fractional bits or the exit
   code. Each changes only its own part of the report: the warning, the twin's section and the
   "Recommended" line, in that order.

## Other rules
### Input
- There has to be a star. Masses and dt are positive, and the tolerance, ε and G aren't negative.
- Only the CSV columns that are ignored may share a name.
- Precisions may come in any order, and a repeated one counts once.
- A number has at most 5,000 digits and an exponent within ±5,000, and a count of bits is below
  2^32. Time and memory run out long before that many bits. Time grows about as the square of the
  bits, and what hundreds of thousands of them take is acceptable.

### Comparing runs
- The tolerance and the digits are in the input's unit of length. An error that equals the tolerance
  is within it.
- Runs are compared at the start and after every step. The rounded start is compared even if it
  doesn't fit its word, so a run can both depart and overflow at step 0. A later step that overflows
  isn't compared.
- The table of digits over time has the start, the last step, and every nth step, where n is a tenth
  of the steps, rounded up.
- The check run, the twin and the finer copies are compared, and overflow, by the same rules as any
  other run.

### Overflows
- Only stored values can overflow, which includes a position halfway through a step. The products
  and sums that lead to them are exact.
- A run that overflows stays at its last good step, and is rewound from there. Its digits are shown
  as `-`.
- If the reference overflows, all the runs end there, even those that hadn't overflowed. The first
  table has no digits, and the second just stops, with no extra row for the last good step.
- Two stars collide if they're in one place when the impulses are worked out. If the reference's do,
  the report suggests some softening or a finer precision, whether or not it was rounding that brought
  them together.
- The cause that's given for an overflow is the first that the step meets, with the lowest-numbered
  stars. At the start a position comes before a momentum, and in a step a collision does.

### Warnings
- If the reference is recommended, the report warns that nothing has checked it.
- Otherwise it warns if the reference's roundings could add up to more than the tolerance. It counts
  half of the last bit, along each axis, for every rounding of a star's position or momentum, and
  supposes that what a momentum loses moves the star for the whole run. A line from the check run
  replaces this warning.

### The twin
- The span includes step 0 and its own last step. An overflow after it isn't in the twin's section, so
  there can be a verdict though the reference overflows later and nothing is recommended.
- A nudge that the reference's precision rounds away leaves a separation of 0. Any rounding, even 0,
  is a tenth of that or more, so the verdict is "Undecided".
- The bits are still estimated if the next finest precision overflowed after it departed. An estimate
  of 1 reads "1 fractional bit".

### The final stars
- A position has a third as many decimal places as the reference has fractional bits, rounded up. A
  velocity has k more, where k is the smallest whole number, 0 or more, with the star's mass at most
  10^k. Both are rounded to the nearest, a tie to even, and trailing zeros are dropped.
