#!/bin/sh
# Runs the built program, $PROGRAM, in an empty folder.
set -eu

printf 'stroke 80\ncylinder angle=0 crank=0 rod=140\n' > single.engine
"$PROGRAM" single.engine | grep -q 'evenly every 720°'
"$PROGRAM" --help | grep -q usage
