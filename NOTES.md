# Notes

## Open questions
- **Is a difference that heals within its frame a desync?** The spec compares the machines once a
  frame, so here it isn't: a frame differs if the machines differ when it ends. Two timings often
  part for a few cycles and meet again, and an alarm for each would hide the real disagreement.
- **Which cycle is "first" if the differing frame has such a difference too?** The report gives the
  frame's first differing cycle. If that one heals, it also gives the one that lasts to the end of
  the frame, and counts that write as the responsible one.

## Rules that must always hold
1. A reported difference is real: that byte holds different values in the two machines after that
   cycle, and one cycle earlier the machines matched.
2. It's the first: no earlier frame ended in a difference, and no earlier cycle of its frame had one.
3. Cosmetic memory never raises an alarm by itself.
4. The shortened recording still makes the two machines disagree, and is never longer than mine.
5. I'm never told that the machines agree when they end up different.
6. Restoring a checkpoint brings back every byte, cosmetic or not.
7. Checking a frame costs in proportion to the bytes that changed, and not to the size of memory.
