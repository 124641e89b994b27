#!/bin/sh
# Runs the built program, $PROGRAM, on 100 hours of play, and shortens an hour at the full effort.
# It also times the slowest kind of hour for --causes, which needs an optimized build.
set -eu
. "$(dirname "$0")/../test/helpers.sh"

# This one is run by hand, so it makes its own empty folder, and $PROGRAM may be a relative path.
PROGRAM=$(realpath "$(command -v "$PROGRAM")")
work=$(mktemp -d)
trap 'rm -r "$work"' EXIT
cd "$work"

sh "$examples/play.sh" 6000 > days.rec
expect_exit 0 "$PROGRAM" days.rec "$examples/standard.timing" "$examples/late-sound.timing"
expect_text out 'agree after every frame: 21,600,000 frames'

sh "$examples/play.sh" 60 2 > hour.rec
expect_exit 1 "$PROGRAM" hour.rec "$examples/standard.timing" "$examples/late-timer.timing"
expect_text out 'Shortened from 216,000 frames to 2,413.'

# All 128 mixes agree, so each is played to the end. That takes about 0.3 s of CPU time, and the limit
# is what four cores have in a second.
ulimit -t 4
expect_exit 0 "$PROGRAM" hour.rec "$examples/standard.timing" "$examples/all-different.timing" \
  --causes --cosmetic 0-0xffff
expect_text out 'Put back in B to agree: none'

# The same limit holds for a lead-in of nearly an hour, which is kept, and played with every mix.
printf '215990 -\n10 left\n' > idle.rec
expect_exit 1 "$PROGRAM" idle.rec "$examples/standard.timing" "$examples/all-different.timing" \
  --lead-in 215990 --cosmetic timer --cosmetic sound
test "$(tail -n 1 out)" = '215990 -'
