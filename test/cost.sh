#!/bin/sh
# Checks a day of play with the built program, $PROGRAM, under a limit on CPU time. It takes about
# 0.1 s. Just comparing the two 64 KB memories in each frame would take several seconds.
set -eu
. "$(dirname "$0")/helpers.sh"

# Without --thorough, `stet test --scripts` makes a development build, which is up to 20 times
# slower. Stet puts these words in such a build only, so any other gets the strict limit.
seconds=2
if grep -qF 'this development build' "$PROGRAM"; then seconds=$((20 * seconds)); fi

sh "$examples/play.sh" 1440 11 > day.rec
ulimit -t "$seconds"
expect_exit 0 "$PROGRAM" day.rec "$examples/standard.timing" "$examples/late-sound.timing"
expect_text out 'agree after every frame: 5,184,000 frames'
