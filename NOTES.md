# Notes

## Open questions
- **Which write is responsible if a harmless difference overlaps the real one?** The spec wants the
  previous cycle to match, so the report names the write that last parted matching machines, even if
  what it wrote does no harm. Play `46 -` and `1 left`, with `pad_line = 1` in A, and
  `pad_line = 63` and `sound_fade_lines = 10` in B. The pad is blamed, and the shortening keeps that
  write, though the sound alone causes the desync. "When the frame ends" does list the sound's
  bytes. The alternative is to trace those back to a write whose previous cycle may not match.
- **Is a 64-bit checksum enough for "first"?** The spec compares checksums, so the built-in game's
  check would pass over a frame in which several words differ, their hashes cancel, and the machines
  later match again. No such case is known. Ruling it out means comparing the words themselves in
  every frame, which would leave the trees nothing to do.
- **Is a difference that heals within its frame a desync?** The spec compares the machines once a
  frame, so here it isn't: a frame differs if the machines differ when it ends. Two timings often
  part for a few cycles and meet again, and an alarm for each would hide the real disagreement.
- **Which cycle is "first" if the differing frame has such a difference too?** The report gives the
  frame's first differing cycle. If that one heals, it also gives the one that lasts to the end of
  the frame, and counts that write as the responsible one.

## Rules that must always hold
1. A reported difference is real: that byte holds different values in the two machines after that
   cycle, and one cycle earlier the machines matched.
2. It's the first: no earlier frame ended in a difference, and no earlier cycle of its frame had one.
3. Cosmetic memory never raises an alarm by itself.
4. The shortened recording still makes the two machines disagree, and is never longer than mine.
5. I'm never told that the machines agree when they end up different.
6. Restoring a checkpoint brings back every byte, cosmetic or not.
7. Checking a frame costs in proportion to the bytes that changed, and not to the size of memory.

## Other rules
- If several bytes come to differ in one cycle, the reported one is from the earliest turn (pad,
  timer, sound, video, processor), and then has the lowest address.
- A register that's loaded from cosmetic memory isn't cosmetic. It raises an alarm if it, or what the
  game made of it, still differs when the frame ends.
- The shortened recording has the same cause: its lasting difference is in the same byte, by the same
  writer and instruction. It ends with its differing frame, and may be made from any stretch of the
  original, with frames cut out and buttons released. It isn't always the shortest possible.
- The trial that uses up `--effort` is finished, and `--effort 0` only drops the frames after the
  differing one. The same input always gives the same output, on any number of cores.
- A recording may be empty. One of more than 2^48 frames is refused, as is a setting given twice.
- A CR in the middle of a line is refused, even in a comment.
