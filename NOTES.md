# Notes

## Open questions
None.

## Rules that must always hold
1. Running forward and then backward restores every starting bit.
2. The impulses between two stars are exactly equal and opposite, so total momentum never changes.
3. A precision that overflows is never recommended, so neither is a trimmed word in which it would.
4. A precision that strays beyond my tolerance, at any step, is never recommended, and I'm told the
   first step at which it did.
5. Of the precisions that are good enough, I'm given the cheapest.
6. The report never credits a precision with a digit that it lost.
7. If a precision cheaper than the reference is recommended, and it strays from the check run by more
   than my tolerance, I'm told the first step at which it did.
8. The check run never changes which precision is recommended.
9. The final stars never show two different stored momenta of a star as the same velocity.
10. I'm told "Unstable" or "No sign of instability" only if, in every row, rounding is under a tenth
    of the separation and the energy change is at most 0.01. Its divisor leaves out the cluster's
    motion as a whole.
11. A valid nudge never changes the rest of the report, or the exit code.
12. `--trim` never changes the recommended fractional bits, any other line of the report, or the exit
    code.
13. The trimmed word is never longer than the untrimmed one.
14. I'm never told "No sign of instability" when the separation doubled 20 times or more in the first
    tenth of the span.

## Other rules
- The tolerance is on positions alone, in the input's unit of length, at the start and after every
  step. Digits are decimal places in that unit, and not significant digits.
- The reference is recommended when nothing cheaper qualifies, with a warning that nothing has
  checked it. If it overflows, nothing is recommended, even if a coarser run hadn't overflowed.
- All the precisions share their integer bits, so the cheapest has the fewest fractional bits.
  `--trim` only shortens the word of the one that's been chosen.
- The trimmed word has the fewest integer bits, 0 or more, that hold the recommended run's own rounded
  positions and momenta, including a position halfway through a step. Other runs, such as the
  reference, may need more.
- The rounded start is always compared, even if it doesn't fit its word, so a run can both depart
  and overflow at step 0. A later step that overflows isn't compared.
- A run that overflows stays at its last good step, and is rewound from there. Its digits are shown
  as `-`. If it's the reference, all the runs end there, and the first table has no digits.
- Only stored values can overflow, which includes a position halfway through a step. The products
  and sums that lead to them are exact.
- Two stars in the same place when the impulses are worked out, with no softening, count as an
  overflow, since their pull is infinite. If G is 0, there's no pull, and they carry on.
- If the reference's stars collide, the report suggests some softening or a finer precision, whether
  or not it was rounding that brought them together.
- The cause that's given for an overflow is the first that the step meets, with the lowest-numbered
  stars. At the start a position comes before a momentum, and in a step a collision does.
- The table of digits over time has the start, the last step, and every nth step, where n is a tenth
  of the steps, rounded up. Each row goes by the worst error up to its step. If the reference
  overflows, the table just stops, with no extra row for its last good step.
- A final position has a third as many decimal places as the reference has fractional bits, rounded
  up. A velocity has k more, where k is the smallest whole number, 0 or more, with the star's mass at
  most 10^k. Both are rounded to the nearest, a tie to even, and trailing zeros are dropped.
- An error that equals the tolerance is within it. A run that departs and comes back has departed.
- A cheap precision that qualifies is recommended even if a finer one, other than the reference,
  doesn't.
- The report warns if the reference's roundings could add up to more than the tolerance. It counts
  half of the last bit, along each axis, for every rounding of a star's position or momentum, and
  supposes that what a momentum loses moves the star for the whole run. A line from the check run
  replaces this warning.
- The check run, the twin and the finer copies are compared, and overflow, by the same rules as any
  other run.
- The twin's span includes step 0 and its own last step. An overflow after it isn't in the twin's
  section, so there can be a verdict though the reference overflows later and nothing is recommended.
- A nudge that the reference's precision rounds away leaves a separation of 0. Any rounding, even 0,
  is a tenth of that or more, so the verdict is "Undecided".
- The bits are estimated if the next finest precision departed at a tenth of the span or later, even
  if it went on to overflow, and not if it only overflowed. An estimate of 1 reads "1 fractional bit".
- Precisions may come in any order, and a repeated one counts once. Stars are numbered from 1.
- There has to be a star. Masses and dt are positive, and the tolerance, ε and G aren't negative.
  Other CSV columns are ignored, and only they may share a name.
- A number has at most 5,000 digits and an exponent within ±5,000, and a count of bits is below
  2^32. Time and memory run out long before that many bits. Time grows about as the square of the
  bits, and what hundreds of thousands of them take is acceptable.
