#!/bin/sh
# Tries the built program, $PROGRAM, on real files. It runs in an empty folder.
set -e

printf 'speed 2.5\nacceleration 1\njerk 1.25\nfloor G 0\nfloor Roof 30\n' > tower
"$PROGRAM" tower Roof G > out
grep -F '30 m down in 15.3 s' out

code=0
"$PROGRAM" missing G Roof 2> err || code=$?
test "$code" = 2
grep -F 'no such file or folder' err

code=0
"$PROGRAM" tower G Roof > /dev/full 2> err || code=$?
test "$code" = 2
grep -F 'standard output: the disk is full' err
