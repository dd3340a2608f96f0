# Reviews

## 2027-01-08, at c81cfb2
**No bug found.**

### What I tried
- The 24 given cases, and README's three commands.
- 12,000 random clusters against a separate exact model, at 0 to 2,048 bits, with ties, collisions
  and values next to a power of two. The exit code, the recommended bits, the trimmed word and the
  check run's step always matched, and `--trim` changed no other line. None panicked, nudged or not.
- About 35 odd CSV files and 40 odd numbers: a BOM, bare CRs, stray quotes, repeated or look-alike
  columns, the same content twice, a row cut short, UTF-16, and the program's own report. Also a link,
  a folder, a pipe and a full disk.
- Large input: 1,000 stars for 2 steps with a nudge (26 s), a binary for a million steps (20 s, under
  15 MB), 3,000 precisions, 40,000 bits, exponents of ±5,000, and the Sun and Earth in SI units.

### For the owner to decide
In each of these the program follows its written rules, but the answer could mislead you. Stars are
given as rows of `mass,x,y,z,vx,vy,vz`, with spaces between the rows. The first five use
`--bits 32,128 --tolerance 0.001 --nudge 1e-20`.

1. **A cluster's motion as a whole hides a step that's too long, so a stable binary is "Unstable".**
   Run `1,-0.5,0,0,0,-0.3,0 1,0.5,0,0,0,0.3,0` with `--softening 0.1 --dt 0.1 --steps 600`. The energy
   changes by up to 0.89, and you're rightly told to shorten `--dt`. Give both stars a vz of 200, and
   the separations are the same, but the change is at most 2.4e-5, and you're told "Unstable: 50
   doublings" and "about 167 fractional bits". With `--dt 0.002 --steps 30000` there are 3 doublings,
   and 32 bits do. Should K + U leave out the motion of the center of mass?
2. **An energy change between the rows does the same.** That binary, with vz = 0 and
   `--softening 0.1 --dt 0.03 --steps 600`, is "Unstable: 19 doublings". Its energy has changed by
   0.012 at step 30, as `--steps 50` shows, but that step has no row. With `--dt 0.003 --steps 6000`
   there are 3 doublings. Should the energy be judged at every step?
3. **A longer run can turn "Unstable" into "No sign of instability".** Run
   `1,1,0,0,0,-0.9,0 1,-1,0,0,0,0.9,0 1,1e-12,0,0,0,0,0` with `--gravity 0.4 --softening 0.1 --dt 0.01`.
   4,000 steps give 14 doublings, and 100,000 give 5, since the early growth is then in the first
   tenth of the span. Should that growth be reported?
4. **The verdict depends on the order of the rows.** Add a light, distant star, `0.001,1000,0,0,0,0,0`,
   to examples/pythagorean.csv, with `--softening 0.05 --dt 0.001 --steps 60000`. As the last row it
   gives "Unstable: 36 doublings", and as the first, "No sign of instability: 0 doublings". Should
   every star be nudged?
5. **Two stars that pass each other once are "Unstable".** `1,-1000,1,0,1,0,0 1,1000,-1,0,-1,0,0` with
   `--dt 0.1 --steps 90000` gives 10 doublings, though after they pass, the separation grows by a
   steady 2e-18 a row. Should steady growth count?
6. **Stars can fall through each other with no warning.** `1,-1,0,0,0,0,0 1,1,0,0,0,0,0` with
   `--bits 32,48,128 --dt 0.001 --steps 3000 --tolerance 0.001` start at rest, and fly apart at a
   speed of 91 each. 48 bits are recommended. Only `--nudge` says that the energy has changed too
   much. Should the plain report say so too?
7. **A detail below the check run's last bit still gives a bad recommendation, with no warning.** Take
   the stars of 3, with `1e-40` for `1e-12`, and `--gravity 0.65 --dt 0.01 --steps 6000
   --tolerance 0.01`. `--bits 24,64` recommends 24 bits, and `--bits 24,256` shows that they're 1.2
   off. Should you be warned when the reference rounds a starting value to 0?
8. **A trimmed word may not hold the true motion.** `1,0.9,0,0,0.01,0,0` with `--bits 4,32 --dt 1
   --steps 11 --tolerance 0.2 --trim` is given 0 integer bits, since its rounded run stands still. The
   star really reaches 1.01, so with `--integer-bits 0` the reference overflows and nothing is
   recommended. Should the line warn when the reference needs more?

The open question in NOTES.md, on positions halfway through a step, is yours too. Its example runs as
it says: the ticket's 0 integer bits would overflow, so I'd keep what was built.
