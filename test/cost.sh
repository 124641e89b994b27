#!/bin/sh
# Checks a day of play with the built program, $PROGRAM, under a limit on CPU time. It takes about
# 0.1 s. Just comparing the two 64 KB memories in each frame would take several seconds.
#
# The limit is for an optimized build, which `stet test --thorough --scripts` makes. Without
# --thorough, the program is 20 times slower, and is sometimes killed at the limit.
set -eu
examples=$(dirname "$0")/../examples

sh "$examples/play.sh" 1440 11 > day.rec
ulimit -t 2
"$PROGRAM" day.rec "$examples/standard.timing" "$examples/late-sound.timing" > out
grep -qF 'agree after every frame: 5,184,000 frames' out
