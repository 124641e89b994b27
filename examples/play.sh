#!/bin/sh
# play.sh MINUTES [SEED] prints a recording of a made-up player, who steers and dashes at random.
set -e
awk -v minutes="${1:?usage: play.sh MINUTES [SEED]}" -v seed="${2:-1}" '
  # awk has a rand(), but its numbers depend on the awk.
  function below(n) { seed = seed * 48271 % 2147483647; return seed % n }
  BEGIN {
    split("- - left right left+a right+a", moves, " ")
    for (left = minutes * 3600; left > 0; left -= held) {
      held = 4 + below(28)
      if (held > left) held = left
      print held, moves[1 + below(6)]
    }
  }'
