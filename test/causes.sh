#!/bin/sh
# Runs the built program, $PROGRAM, on an hour of play with all seven settings different, and saves
# to a real disk. It runs in an empty folder.
set -eu
. "$(dirname "$0")/helpers.sh"

sh "$examples/play.sh" 60 2 > hour.rec
: > a.timing
cp "$examples/all-different.timing" b.timing

# The limit on CPU time is what four cores have in a second.
(ulimit -t 4 && expect_exit 1 "$PROGRAM" hour.rec a.timing b.timing --causes)

# At worst, all 128 mixes agree, and each is played to the end. Only an optimized build does that
# within the limit, so slow/long-play.sh is what times it.
expect_exit 0 "$PROGRAM" hour.rec a.timing b.timing --causes --cosmetic 0-0xffff
expect_text out 'Put back in B to agree: none'

expect_exit 1 "$PROGRAM" hour.rec a.timing b.timing --save bugs/today
test "$(grep -c '^# Cause' out)" = 5
test "$(ls -A bugs/today | wc -l)" -eq 11
for cause in 1 2 3 4 5; do
  expect_exit 1 "$PROGRAM" hour.rec a.timing "bugs/today/cause-$cause.timing"
  cmp out "bugs/today/cause-$cause.rec"
done
expect_exit 0 "$PROGRAM" hour.rec a.timing bugs/today/repaired.timing

# The timer is the cause, and the repair works on the shortened recording too.
sh "$examples/play.sh" 1 12 > minute.rec
printf 'multiply_cycles = 5\ntimer_reload_cycles = 8\n' > two.timing
expect_exit 1 "$PROGRAM" minute.rec a.timing two.timing --save timer
expect_text out 'Put back in B to agree: timer_reload_cycles'
expect_text out 'Shortened from 3,600 frames to 1,409.'
mv out short.rec
expect_exit 0 "$PROGRAM" short.rec a.timing timer/repaired.timing

# It takes both settings to part the machines, on the cause's own recording too.
sh "$examples/play.sh" 1 4006 > minute.rec
printf 'multiply_cycles = 3\ntimer_reload_cycles = 24\n' > two.timing
expect_exit 1 "$PROGRAM" minute.rec a.timing two.timing --save both
expect_exit 1 "$PROGRAM" both/cause-1.rec a.timing both/cause-1.timing --causes
grep -q '^# Cause 1: multiply_cycles .*, timer_reload_cycles' out

mkdir empty
ln -s nowhere broken
for place in bugs/today empty broken hour.rec; do
  expect_exit 2 "$PROGRAM" hour.rec a.timing b.timing --save "$place"
  test ! -s out
  expect_text err exists
done
test ! -e nowhere

# It says so even if an input is a link that leads out of that folder.
ln -s ../../hour.rec bugs/today/linked.rec
expect_exit 2 "$PROGRAM" bugs/today/linked.rec a.timing b.timing --save bugs/today
expect_text err exists

# Wherever `..` follows a folder that's missing, it says only that, and creates nothing.
mkdir -p top/work
cd top/work
for place in new/../x new/../x/y new/in/../../x ../new/../x "$PWD/new/../x" ../../broken/../x; do
  expect_exit 2 "$PROGRAM" ../../hour.rec ../../a.timing ../../b.timing --save "$place"
  test ! -s out
  test "$(cat err)" = "desync: $place: no such file or folder"
  test "$(ls -A ..) $(ls -A | tr '\n' ' ')" = "work err out "
done

mkdir new
expect_exit 1 "$PROGRAM" ../../hour.rec ../../a.timing ../../b.timing --save new/../x/y
test -f x/y/repaired.timing
