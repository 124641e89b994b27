# Notes

## Rules that must always hold
1. A reported difference is real: that byte holds different values in the two machines after that
   cycle, and one cycle earlier the machines matched.
2. It's the first: no earlier frame ended in a difference, and no earlier cycle of its frame had one.
3. Cosmetic memory never raises an alarm by itself.
4. The shortened recording still parts A and B by the same write, and is never longer than mine.
   Any mix that agrees on my recording agrees on it.
5. I'm never told that the machines agree when they end up different.
6. Restoring a checkpoint brings back every byte, cosmetic or not.
7. Checking a frame costs in proportion to the bytes that changed, and not to the size of memory.
8. Every cause that I'm given really parts the machines on my recording, no smaller set within it
   does, and no cause is left out.
9. With the repair made, the machines agree on my whole recording, and no smaller repair would do.
10. Saving never changes a file that I already had.
11. A lead-in that I ask for, and that my recording has, is never lost.

## Other rules
**The report**
- A difference that heals within its frame is no desync. If the reported frame's first difference
  heals, the report also gives the one that lasts, and counts that write as the responsible one.
- If several bytes come to differ in one cycle, the reported one is from the earliest turn (pad,
  timer, sound, video, processor), and then has the lowest address.
- A register that's loaded from cosmetic memory isn't cosmetic. It raises an alarm if it, or what the
  game made of it, still differs when the frame ends.
- A frame's number has commas, and a cycle's never does.
- The same input always gives the same output, on any number of cores.

**Shortening**
- The shortened recording may be made from any stretch of the original, with frames cut out and
  buttons released. It isn't always the shortest possible. A mix that parts the machines on my
  recording may agree on it, unless that mix is B.
- It ends with its differing frame, unless it has a lead-in. The machines may part within a lead-in,
  and the "same write" line says where they really do. If my recording has that lead-in, the answer
  is just the lead-in, and a larger `--effort` isn't suggested. If it was added, the frames after it
  are kept.
- Of the reasons to add no lead-in, the first that holds is given: the recording would be longer than
  mine, the machines would agree, another write would part them first, or a mix would part them.
- The trial that uses up `--effort` is finished. `--effort 0` only drops the frames after the
  differing one, apart from any in a lead-in that's kept.

**Causes and saving**
- `--causes` prints its section even if A and B agree. It changes neither the rest of the output nor
  the exit code.
- Causes are listed by their differing frame, and not by its cycle. Ties between causes, or between
  repairs, go to the list that comes first, setting by setting, in the order of README.md's table.
- `--save` refuses a FOLDER that exists, even as a broken link, before it looks at the input.
  It saves before it prints, so a run that can't save prints nothing on standard output.
  The files that it had saved by then stay.

**Trouble**
- These are refused: a recording of more than 2^48 frames, an `--effort` or a `--lead-in` above 2^56,
  a setting that's given twice, and a CR in the middle of a line, even in a comment.
- Output that can't be written, to a full disk or a closed pipe, exits with 2. That goes for `--help`.
