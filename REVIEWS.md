# Reviews

## 2027-01-07, at 945fd25
**No bug found.**

### What I tried
- 18,000 random cases against a plain machine and search that I wrote in C, from src/rules.stet and
  src/game.asm. They had timings at the ends of their ranges, random `--cosmetic` marks, long
  streaks, B held, and up to 160,000 frames. The frame, cycle, byte, writer and "When the frame
  ends" always matched, and each shortened recording parted the machines where it said. So did the
  causes and the repair in 4,000 of them, and the lead-in, or the reason for none, in 3,700.
- 11,000 runs on up to seven hours of play, to trip the program's checks of its own skimming. None
  stopped, and none took over 1.2 s. Nor were a day of play or the largest `--effort` slow.
- 4,900 recordings, most with stray or missing bytes, against a plain reader. Each was read whole,
  or refused at the right line, or as not UTF-8.
- Bad numbers for `--lead-in`, input from pipes and links, the output as input, a full or closed
  standard output, and one, two and four cores.
- `--save` with odd names, through links, with a write that fails, and with three runs racing for one
  folder, 150 times. Just one run saved each time.

### For the owner to decide
1. **`--lead-in 120` seldom gives a lead-in for the desyncs that come late in play.** This is the
   open question in NOTES.md, and it's the usual case for them. The output does say so. On the hours
   from `examples/play.sh 60 SEED`, for seeds 1 to 30, against examples/standard.timing:

   | Timing B | Hours that disagree | "No lead-in was added" |
   |-|-|-|
   | examples/slow-multiply.timing | 30 | 30 |
   | examples/late-timer.timing | 11 | 8 |
   | `pad_line = 9`, or `sound_fade_lines = 60` | 30 each | 0 |

   Seed 2 with the slow multiply prints a recording that begins `25 -`, `2 left`, so a console that's
   slow to start would still lose that press. It happens even if your own recording has the lead-in.
   With `120 -` put above those hours, 29 disagree with the slow multiply, and 27 of them come back
   without one, though just dropping their last frames would have kept it. Should the shortener keep
   the lead-in while it shortens? The ticket says "Shorten it as now", which rules that out.
2. **A file that's already shortened can't be given a lead-in.** `1 -` and `1 right`, with
   `pad_line = 9` in B and `--lead-in 120`, come back as they were, since "the recording would be
   longer than the original". `120 -` and `1 right` would part the machines by the same write.
   Should a lead-in be let off rule 4's "never longer"?
3. **A harmless write can be blamed,** as in README.md's example, where the report names the pad and
   `--causes` names the sound. You've settled this, and it still behaves as README.md says.
