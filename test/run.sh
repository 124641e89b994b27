#!/bin/sh
# Tests the output and exit codes of the built program, $PROGRAM. It runs in an empty folder.
set -eu
. "$(dirname "$0")/helpers.sh"

# An hour of play, in which the sound's delay changes only cosmetic memory.
sh "$examples/play.sh" 60 2 > hour.rec
expect_exit 0 "$PROGRAM" hour.rec "$examples/standard.timing" "$examples/late-sound.timing"
expect_text out 'agree after every frame: 216,000 frames, 1:00:00 of play'

# A timer that's one cycle late goes unnoticed for most of it.
expect_exit 1 "$PROGRAM" hour.rec "$examples/standard.timing" "$examples/late-timer.timing" \
  --effort 1000000
expect_text out 'disagree in frame 185,140, 0:51:25 into play'
expect_text out '`load timer_count`'

# The output is a recording of less than half the length, which parts the machines at the same instruction.
mv out short.rec
test "$(awk '!/^#/ { frames += $1 } END { print frames }' short.rec)" -lt 92570
expect_exit 1 "$PROGRAM" short.rec "$examples/standard.timing" "$examples/late-timer.timing" --effort 0
expect_text out '`load timer_count`'

# Nearly an hour of idle frames fits in front of a press, and the output parts the machines after them.
echo 'pad_line = 9' > late-pad.timing
expect_exit 1 "$PROGRAM" hour.rec "$examples/standard.timing" late-pad.timing --lead-in 215999
expect_text out 'Shortened from 216,000 frames to 216,000.'
expect_text out 'The same write parts the machines in frame 215,999,'
mv out led-in.rec
expect_exit 1 "$PROGRAM" led-in.rec "$examples/standard.timing" late-pad.timing --effort 0
expect_text out 'disagree in frame 215,999,'

# A lead-in that the recording has is kept, and the play after it is still shortened.
{ echo '120 -'; cat hour.rec; } > led-in.rec
expect_exit 1 "$PROGRAM" led-in.rec "$examples/standard.timing" "$examples/slow-multiply.timing" \
  --lead-in 120
test "$(awk '!/^#/ { print ($2 == "-" && $1 >= 120); exit }' out)" = 1
test "$(awk '!/^#/ { frames += $1 } END { print frames }' out)" -lt 3600

expect_exit 2 "$PROGRAM" missing hour.rec hour.rec
expect_text err 'no such file or folder'

# A command that fails pipes in nothing.
false | expect_exit 2 "$PROGRAM" /dev/stdin "$examples/standard.timing" late-pad.timing
expect_text err 'desync: /dev/stdin: the recording has no frames'

expect_exit 0 "$PROGRAM" --help
expect_text out usage
expect_text out '--lead-in FRAMES'

# Runs the program with its output on a full disk.
to_full_disk() { "$PROGRAM" "$@" > /dev/full; }

for words in --help -h "hour.rec late-pad.timing late-pad.timing"; do
  expect_exit 2 to_full_disk $words
  test "$(cat err)" = 'desync: the output is incomplete: standard output: the disk is full'
done
