#!/bin/sh
# Runs the built program, $PROGRAM, in an empty folder.
set -eu

printf 'stroke 80\ncylinder angle=0 crank=0 rod=140\n' > single.engine
"$PROGRAM" single.engine | grep -q 'evenly every 720°'
"$PROGRAM" --help | grep -q usage

# There's no limit on cylinders. This engine has 2^1999 timings, so nothing may try them all.
awk 'BEGIN {
  print "stroke 80"
  for (i = 0; i < 2000; i++) printf "cylinder angle=0 crank=%.2f rod=140\n", i % 1000 * 0.36
}' > long.engine
"$PROGRAM" long.engine -o long.svg > report
grep -q 'evenly every 0.36°' report
test "$(grep -c 'Just as even' report)" = 7
test "$(grep -o "class='piston'" long.svg | wc -l)" -eq 2000

# With the longest cam, nearly every spark needs a stop of its own, and all 4,000 valves are listed.
printf 'intake opens=134.9 closes=134.9\nexhaust opens=134.9 closes=134.9\n' >> long.engine
"$PROGRAM" long.engine -o long.svg > report
test "$(sed -n 's/^  At .*: //p' report | grep -oE '[0-9]+' | wc -l)" -eq 4000
test "$(grep -o "class='intake'" long.svg | wc -l)" -eq 2000

# Advanced as far as it can be, that cam has exhaust valves to set at their bottoms too.
echo 'advance 45.1' >> long.engine
"$PROGRAM" long.engine -o long.svg > report
test "$(sed -n 's/^  At .*: //p' report | grep -oE '[0-9]+' | wc -l)" -eq 4000
grep -q '>Cam advanced 45.1°<' long.svg
