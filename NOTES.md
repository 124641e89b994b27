# Notes

## Open questions
- **Is it all right that package.stet says `may read anything`, and not `may read args`?** To tell
  that `new` is missing in `--save new/../x/y`, Stet has to look at a place that no argument names,
  and under any narrower limit it prints "Limits: denied" for some such paths. The program still
  reads only its three inputs, and may only write in the `--save` folder.

## Rules that must always hold
1. A reported difference is real: that byte holds different values in the two machines after that
   cycle, and one cycle earlier the machines matched.
2. It's the first: no earlier frame ended in a difference, and no earlier cycle of its frame had one.
3. Cosmetic memory never raises an alarm by itself.
4. The shortened recording still parts A and B by the same write, and is never longer than mine.
   Any mix that agrees on my recording agrees on it.
5. I'm never told that the machines agree when they end up different.
6. Restoring a checkpoint brings back every byte, cosmetic or not.
7. Checking a frame costs in proportion to the bytes that changed, and not to the size of memory.
8. Every cause that I'm given really parts the machines on my recording, no smaller set within it
   does, and no cause is left out.
9. With the repair made, the machines agree on my whole recording, and no smaller repair would do.
10. Saving never changes a file that I already had.
11. A lead-in that I ask for, and that my recording has, is never lost.

## Other rules
- A difference that heals within its frame is no desync.
- The report gives the frame's first difference. If that one heals, it also gives the one that lasts
  to the end of the frame, and counts that write as the responsible one.
- If several bytes come to differ in one cycle, the reported one is from the earliest turn (pad,
  timer, sound, video, processor), and then has the lowest address.
- A register that's loaded from cosmetic memory isn't cosmetic. It raises an alarm if it, or what the
  game made of it, still differs when the frame ends.
- The shortened recording has the same cause: its lasting difference is in the same byte, by the same
  writer and instruction. It may be made from any stretch of the original, with frames cut out and
  buttons released. It isn't always the shortest possible. Unless it has a lead-in, it ends with
  its differing frame.
- A mix that parts the machines on my recording may agree on the shortened one, unless it's B.
- If my recording lacks the lead-in, `--lead-in` adds all of the missing idle frames, or none. It
  adds none if the recording would then be longer than mine, or the machines would agree, or another
  write would part them first, or a mix that agrees on mine would part them. The reason that's given
  is the first of those that holds.
- If the machines part within a lead-in that my recording has, the shortened recording is just that
  lead-in, and a larger `--effort` isn't suggested.
- The "same write" line gives the frame and cycle in which the printed recording really parts the
  machines. That may be within the lead-in, and the frames after it are kept.
- `--lead-in` takes the same numbers as `--effort`, so one above 2^56 is refused as too large.
- The trial that uses up `--effort` is finished, and `--effort 0` only drops the frames after the
  differing one, apart from any in a lead-in that's kept. The same input always gives the same
  output, on any number of cores.
- A recording of more than 2^48 frames is refused, as is a setting given twice.
- A CR in the middle of a line is refused, even in a comment.
- Causes are listed by their differing frame, and not by its cycle. Ties between causes, or between
  repairs, go to the list that comes first, setting by setting, in the order of README.md's table.
- A frame's number has commas, and a cycle's never does, in a cause as in the report.
- `--causes` prints its section even if A and B agree. It changes neither the rest of the output nor
  the exit code.
- Output that can't be written, to a full disk or a closed pipe, exits with 2. That goes for `--help`.
- `--save` refuses a FOLDER that exists, even as a broken link, before it looks at the input.
  It saves before it prints, so a run that can't save prints nothing on standard output.
  The files that it had saved by then stay.
