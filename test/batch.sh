#!/bin/sh
# Runs the built program, $PROGRAM, on a day's batch of reports, and checks every byte of its output
# against what the first, untuned version printed. It's also the load to time:
#
#     stet profile tmp/old tmp/main --command 'sh test/batch.sh tmp/batch'
#
# The recordings are kept in the folder that's named, so that only the first run makes them.
set -eu
examples=$(dirname "$0")/../examples
work=${1:-$(mktemp -d)}
[ $# -gt 0 ] || trap 'rm -r "$work"' EXIT

seeds="1 2 3 4 5 6 7 8 9 10"
if [ ! -f "$work/day.rec" ]; then
  mkdir -p "$work"
  for seed in $seeds; do sh "$examples/play.sh" 60 "$seed" > "$work/hour$seed.rec"; done
  sh "$examples/play.sh" 1440 11 > "$work/day.rec"
fi

report() {
  "$PROGRAM" "$work/$1.rec" "$examples/standard.timing" "$examples/$2.timing" || [ $? = 1 ]
}

{
  for timing in late-sound late-timer slow-multiply; do
    for seed in $seeds; do report "hour$seed" "$timing"; done
  done
  report day late-sound
} > "$work/out"

test "$(cksum < "$work/out")" = "2898943897 15049"
