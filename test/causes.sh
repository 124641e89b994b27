#!/bin/sh
# Runs the built program, $PROGRAM, on an hour of play with all seven settings different, and saves
# to a real disk. It runs in an empty folder.
set -eu
. "$(dirname "$0")/helpers.sh"

sh "$examples/play.sh" 60 2 > hour.rec
: > a.timing
cp "$examples/all-different.timing" b.timing

# The limit on CPU time is what four cores have in a second.
(ulimit -t 4 && expect_exit 1 "$PROGRAM" hour.rec a.timing b.timing --causes)

# At worst, all 128 mixes agree, and each is played to the end. Only an optimized build does that
# within the limit, so slow/long-play.sh is what times it.
expect_exit 0 "$PROGRAM" hour.rec a.timing b.timing --causes --cosmetic 0-0xffff
expect_text out 'Put back in B to agree: none'

expect_exit 1 "$PROGRAM" hour.rec a.timing b.timing --save bugs/today
test "$(grep -c '^# Cause' out)" = 5
test "$(ls -A bugs/today | wc -l)" -eq 11
for cause in 1 2 3 4 5; do
  expect_exit 1 "$PROGRAM" hour.rec a.timing "bugs/today/cause-$cause.timing"
  cmp out "bugs/today/cause-$cause.rec"
done
expect_exit 0 "$PROGRAM" hour.rec a.timing bugs/today/repaired.timing
