#!/bin/sh
# Runs the built program, $PROGRAM, on 100 hours of play, and shortens an hour at the full effort.
# It also times the slowest kind of hour for --causes, which needs an optimized build.
set -eu
examples=$(dirname "$0")/../examples
work=$(mktemp -d)
trap 'rm -r "$work"' EXIT

sh "$examples/play.sh" 6000 > "$work/days.rec"
"$PROGRAM" "$work/days.rec" "$examples/standard.timing" "$examples/late-sound.timing" > "$work/out"
grep -qF 'agree after every frame: 21,600,000 frames' "$work/out"

sh "$examples/play.sh" 60 2 > "$work/hour.rec"
code=0
"$PROGRAM" "$work/hour.rec" "$examples/standard.timing" "$examples/late-timer.timing" \
  > "$work/out" || code=$?
test "$code" = 1
grep -qF 'Shortened from 216,000 frames to 2,413.' "$work/out"

# All 128 mixes agree, so each is played to the end. That takes about 0.3 s of CPU time, and the limit
# is what four cores have in a second.
ulimit -t 4
"$PROGRAM" "$work/hour.rec" "$examples/standard.timing" "$examples/all-different.timing" \
  --causes --cosmetic 0-0xffff > "$work/out"
grep -qF 'Put back in B to agree: none' "$work/out"

# The same limit holds for a lead-in of nearly an hour, which is kept, and played with every mix.
printf '215990 -\n10 left\n' > "$work/idle.rec"
code=0
"$PROGRAM" "$work/idle.rec" "$examples/standard.timing" "$examples/all-different.timing" \
  --lead-in 215990 --cosmetic timer --cosmetic sound > "$work/out" || code=$?
test "$code" = 1
test "$(tail -n 1 "$work/out")" = '215990 -'
