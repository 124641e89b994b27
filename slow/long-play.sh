#!/bin/sh
# Runs the built program, $PROGRAM, on 100 hours of play, and shortens an hour at the full effort.
set -eu
examples=$(dirname "$0")/../examples
work=$(mktemp -d)
trap 'rm -r "$work"' EXIT

sh "$examples/play.sh" 6000 > "$work/days.rec"
"$PROGRAM" "$work/days.rec" "$examples/standard.timing" "$examples/late-sound.timing" > "$work/out"
grep -qF 'agree after every frame: 21,600,000 frames' "$work/out"

sh "$examples/play.sh" 60 2 > "$work/hour.rec"
code=0
"$PROGRAM" "$work/hour.rec" "$examples/standard.timing" "$examples/late-timer.timing" \
  > "$work/out" || code=$?
test "$code" = 1
grep -qF 'Shortened from 216,000 frames to 2,413.' "$work/out"
