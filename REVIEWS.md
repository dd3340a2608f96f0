# Reviews
The slow nudge and cases 1, 3, 4 and 10 have since been fixed, and the question on `--trim` is settled.
The owner has left the other cases as they are.

## 2027-01-08, a second review, at fb3c0fa
**One bug, of speed, on rare input. No wrong answer found.**

### Bug: `--nudge` can take minutes when the energy comes back exactly to its start
One star flies through a cube of 216 others, and at step 10 is as far past it as it began before it:

    awk -v k=6 'BEGIN {
      print "mass,x,y,z,vx,vy,vz"; print "1,-5,0.5,0.5,1,0,0"
      for (n = 0; n < k^3; n++) print "1," n % k - (k - 1) / 2 "," int(n / k) % k "," int(n / k^2) ",0,0,0"
    }' | tmp/main - --bits 16,32 --gravity 6.674e-11 --dt 1 --steps 10 --tolerance 0.01 --nudge 1e-8

It should take seconds, since README says to expect two to three times as long as without the nudge.
It took **129 s**, where `--steps 9` took 3 s and `--steps 11` took 5 s. With k=7 (344 stars) it took
**947 s**, against 10 s for `--steps 9`, and 3 s without the nudge.

The slow runs are those with a row, after step 0, whose energy change is exactly 0. Here that takes a
symmetric path, and a pull that the reference rounds away: `--bits 16,64` takes 6 s.

### What I tried
- 1,700 clusters against a copy of test/model.py, widened for long numbers, with the nudge's section,
  the final stars and `--trim`. Half had values at the edges of 64-bit words, and half had units of
  length, mass and time from 1e-30 to 1e30. Every report matched.
- About 40 odd command lines, odd file names, input that stalls for a minute in a pipe, and a closed
  standard input or output.
- SIGINT, SIGTERM and SIGHUP at eight moments of a run, a single core, and all the switches at
  30,000 bits.
- The estimate of bits, against real runs at each precision from 46 to 64.

### For the owner to decide
These follow the written rules, but could mislead. They go on from the eight in the review below, and
give stars in the same way.

9. **Heavy stars hide a step that's too long for a light one, so a stable orbit is "Unstable".** Run
   `1e-6,1,0,0,0,0.3,0 1,0,0,0,0,0,0` with `--bits 32,128 --tolerance 0.001 --nudge 1e-20
   --softening 0.1 --dt 0.05 --steps 1200`, and you're rightly told to shorten `--dt`. Add a distant
   companion, `1,50,0,0,0,0.2,0`, and the energy change falls from 0.73 to 2.7e-5, and you're told
   "Unstable: 32 doublings". With `--dt 0.002 --steps 30000` there are 3. Should each star's energy be
   judged by itself?
10. **The estimate of bits can be far too low after a coarse precision.** README's nudge example with
    `--bits 8,128` says "about 47", but 47 bits depart halfway through, and stray by 2.8. From there up,
    the first to stay within the tolerance is 59. Should there be an estimate when the precision
    departed before the growth that was measured began?
11. **The digits can be wrong with no warning, though the check run has seen it.** `1,0,0,0,0.0001,0,0`
    with `--bits 8,14 --dt 0.1 --steps 600 --tolerance 0.1` gives 8 bits an error of 0 and "all" digits,
    since the star stands still in both runs. `--bits 8,64` shows 6.0e-3 and 1 digit. That's within the
    tolerance, so the check run says nothing. Should it warn when it finds fewer digits?
12. **The final stars show places that didn't survive.** README's first example with `--bits 59,64
    --final-stars` gives star 1's x as 0.2084206850636054035044. At 256 bits it's 0.2084184937…, so 5
    of the 22 places are right. Should the report say how many to trust?
13. **Ditto marks in an ignored column lose a star.** Under the header `name,mass,x,y,z,vx,vy,vz`, the
    three rows `A,1,0,0,0,0,0,0 ",1,1,0,0,0,0,0 ",1,2,0,0,0,0,0` are read as two stars, since the marks
    quote what's between them. That's valid CSV, and only the heading's count shows it. Should a cell
    with a line break be refused?

## 2027-01-08, at c81cfb2
**No bug found.**

### What I tried
- The 24 given cases, and README's three commands.
- 12,000 random clusters against a separate exact model, at 0 to 2,048 bits, with ties, collisions
  and values next to a power of two. The exit code, the recommended bits, the trimmed word and the
  check run's step always matched, and `--trim` changed no other line. None panicked, nudged or not.
- About 35 odd CSV files and 40 odd numbers: a BOM, bare CRs, stray quotes, repeated or look-alike
  columns, the same content twice, a row cut short, UTF-16, and the program's own report. Also a link,
  a folder, a pipe and a full disk.
- Large input: 1,000 stars for 2 steps with a nudge (26 s), a binary for a million steps (20 s, under
  15 MB), 3,000 precisions, 40,000 bits, exponents of ±5,000, and the Sun and Earth in SI units.

### For the owner to decide
In each of these the program follows its written rules, but the answer could mislead you. Stars are
given as rows of `mass,x,y,z,vx,vy,vz`, with spaces between the rows. The first five use
`--bits 32,128 --tolerance 0.001 --nudge 1e-20`.

1. **A cluster's motion as a whole hides a step that's too long, so a stable binary is "Unstable".**
   Run `1,-0.5,0,0,0,-0.3,0 1,0.5,0,0,0,0.3,0` with `--softening 0.1 --dt 0.1 --steps 600`. The energy
   changes by up to 0.89, and you're rightly told to shorten `--dt`. Give both stars a vz of 200, and
   the separations are the same, but the change is at most 2.4e-5, and you're told "Unstable: 50
   doublings" and "about 167 fractional bits". With `--dt 0.002 --steps 30000` there are 3 doublings,
   and 32 bits do. Should K + U leave out the motion of the center of mass?
2. **An energy change between the rows does the same.** That binary, with vz = 0 and
   `--softening 0.1 --dt 0.03 --steps 600`, is "Unstable: 19 doublings". Its energy has changed by
   0.012 at step 30, as `--steps 50` shows, but that step has no row. With `--dt 0.003 --steps 6000`
   there are 3 doublings. Should the energy be judged at every step?
3. **A longer run can turn "Unstable" into "No sign of instability".** Run
   `1,1,0,0,0,-0.9,0 1,-1,0,0,0,0.9,0 1,1e-12,0,0,0,0,0` with `--gravity 0.4 --softening 0.1 --dt 0.01`.
   4,000 steps give 14 doublings, and 100,000 give 5, since the early growth is then in the first
   tenth of the span. Should that growth be reported?
4. **The verdict depends on the order of the rows.** Add a light, distant star, `0.001,1000,0,0,0,0,0`,
   to examples/pythagorean.csv, with `--softening 0.05 --dt 0.001 --steps 60000`. As the last row it
   gives "Unstable: 36 doublings", and as the first, "No sign of instability: 0 doublings". Should
   every star be nudged?
5. **Two stars that pass each other once are "Unstable".** `1,-1000,1,0,1,0,0 1,1000,-1,0,-1,0,0` with
   `--dt 0.1 --steps 90000` gives 10 doublings, though after they pass, the separation grows by a
   steady 2e-18 a row. Should steady growth count?
6. **Stars can fall through each other with no warning.** `1,-1,0,0,0,0,0 1,1,0,0,0,0,0` with
   `--bits 32,48,128 --dt 0.001 --steps 3000 --tolerance 0.001` start at rest, and fly apart at a
   speed of 91 each. 48 bits are recommended. Only `--nudge` says that the energy has changed too
   much. Should the plain report say so too?
7. **A detail below the check run's last bit still gives a bad recommendation, with no warning.** Take
   the stars of 3, with `1e-40` for `1e-12`, and `--gravity 0.65 --dt 0.01 --steps 6000
   --tolerance 0.01`. `--bits 24,64` recommends 24 bits, and `--bits 24,256` shows that they're 1.2
   off. Should you be warned when the reference rounds a starting value to 0?
8. **A trimmed word may not hold the true motion.** `1,0.9,0,0,0.01,0,0` with `--bits 4,32 --dt 1
   --steps 11 --tolerance 0.2 --trim` is given 0 integer bits, since its rounded run stands still. The
   star really reaches 1.01, so with `--integer-bits 0` the reference overflows and nothing is
   recommended. Should the line warn when the reference needs more?

The open question in NOTES.md, on positions halfway through a step, is yours too. Its example runs as
it says: the ticket's 0 integer bits would overflow, so I'd keep what was built.
