#!/bin/sh
# Runs the built program, $PROGRAM, on a long run, many stars, long words and extreme numbers.
set -e

expect_text() {
  grep -qF -- "$1" out || { echo "expected '$1', but got: $(cat out)"; exit 1; }
}

# The Pythagorean three-body problem is chaotic, so it uses up even 48 bits.
printf 'mass,x,y,z,vx,vy,vz\n3,1,3,0,0,0,0\n4,-2,-1,0,0,0,0\n5,1,-1,0,0,0,0\n' > three.csv
"$PROGRAM" three.csv --bits 32,48,64,128 --dt 0.001 --steps 60000 --tolerance 0.001 \
  --softening 0.05 > out
expect_text 'departs at step 32,396'
expect_text 'restored every starting bit'
expect_text 'Recommended: 64 fractional bits'

"$PROGRAM" three.csv --bits 3000,4000,20000 --dt 0.001 --steps 100 --tolerance 1e-1000 > out
expect_text 'Recommended: 4,000 fractional bits'

awk 'BEGIN {
  print "mass,x,y,z,vx,vy,vz"
  for (n = 0; n < 1000; n++) printf "0.001,%d,%d,%d,0,0,0\n", n % 10, n / 10 % 10, n / 100
}' > lattice.csv
"$PROGRAM" lattice.csv --bits 48,64 --dt 0.1 --steps 1 --tolerance 1e-6 > out
expect_text 'Recommended: 48 fractional bits'

printf 'mass,x,y,z,vx,vy,vz\n1e5000,0,0,0,0,0,0\n1e-5000,1e5000,0,0,0,-1e5000,0\n' > extreme.csv
"$PROGRAM" extreme.csv --bits 0,64 --integer-bits 4294967295 --dt 1e5000 --steps 3 \
  --tolerance 1e-5000 --final-stars > out
expect_text 'restored every starting bit'

# The light star starts at 1e5000, which is between 2^16,609 and 2^16,610.
"$PROGRAM" extreme.csv --bits 0,64 --integer-bits 4294967295 --dt 1e-5000 --steps 3 \
  --tolerance 1e-5000 --trim > out
expect_text 'and 16,610 integer bits'

# With a nudge, each pair of these scattered stars adds a different fraction to the energy.
awk 'BEGIN {
  print "mass,x,y,z,vx,vy,vz"
  for (n = 0; n < 300; n++) printf "0.003,%.4f,%.4f,%.4f,0,0,0\n", sin(n), sin(2.3 * n), n / 150
}' > scattered.csv
"$PROGRAM" scattered.csv --bits 48,64 --dt 0.01 --steps 2 --tolerance 1e-6 --nudge 1e-12 > out
expect_text 'No sign of instability: 0 doublings'

"$PROGRAM" three.csv --bits 48,128 --dt 0.001 --steps 60000 --tolerance 0.001 --softening 0.05 \
  --nudge 1e-20 > out
expect_text 'Unstable: '

# Eight bits depart long before the growth that's measured, so no estimate follows the verdict.
"$PROGRAM" three.csv --bits 8,128 --dt 0.001 --steps 60000 --tolerance 0.001 --softening 0.05 \
  --nudge 1e-20 | tail -n 1 > out
expect_text 'Unstable: 35 doublings'

"$PROGRAM" three.csv --bits 3000,20000 --dt 0.001 --steps 20 --tolerance 1e-1000 \
  --nudge 1e-5000 > out
expect_text 'No sign of instability: 0 doublings'

"$PROGRAM" extreme.csv --bits 0,64 --integer-bits 4294967295 --dt 1e5000 --steps 3 \
  --tolerance 1e-4994 --nudge 1e-5000 > out
expect_text 'Undecided: rounding is too close'

# A report that can't be written isn't a success.
if [ -w /dev/full ]; then
  code=0
  "$PROGRAM" three.csv --bits 8,16 --dt 1 --steps 1 --tolerance 1 > /dev/full 2> out || code=$?
  expect_text 'the output is incomplete'
  [ "$code" = 3 ]
fi
