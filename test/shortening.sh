#!/bin/sh
# Checks that the built program, $PROGRAM, keeps a desync's cause when it shortens a minute of play.
# It runs in an empty folder.
set -eu
. "$(dirname "$0")/helpers.sh"

: > a.timing

# The timer is the cause, and the repair works on the shortened recording too.
sh "$examples/play.sh" 1 12 > minute.rec
printf 'multiply_cycles = 5\ntimer_reload_cycles = 8\n' > two.timing
expect_exit 1 "$PROGRAM" minute.rec a.timing two.timing --save timer
expect_text out 'Put back in B to agree: timer_reload_cycles'
expect_text out 'Shortened from 3,600 frames to 1,409.'
mv out short.rec
expect_exit 0 "$PROGRAM" short.rec a.timing timer/repaired.timing

# It takes both settings to part the machines, on the cause's own recording too.
sh "$examples/play.sh" 1 4006 > minute.rec
printf 'multiply_cycles = 3\ntimer_reload_cycles = 24\n' > two.timing
expect_exit 1 "$PROGRAM" minute.rec a.timing two.timing --save both
expect_exit 1 "$PROGRAM" both/cause-1.rec a.timing both/cause-1.timing --causes
grep -q '^# Cause 1: multiply_cycles .*, timer_reload_cycles' out
