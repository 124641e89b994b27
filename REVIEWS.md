# Reviews

## 2027-01-07, at 945fd25
**No bug found.**

### What I tried
- 18,000 random cases against a plain machine and search that I wrote in C, from src/rules.stet and
  src/game.asm. They had timings at the ends of their ranges, random `--cosmetic` marks, long
  streaks, B held, and up to 160,000 frames. The frame, cycle, byte, writer and "When the frame
  ends" always matched, and each shortened recording parted the machines where it said. So did the
  causes and the repair in 4,000 of them, and the lead-in, or the reason for none, in 3,700.
- 11,000 runs on up to seven hours of play, to trip the program's checks of its own skimming. None
  stopped, and none took over 1.2 s. Nor were a day of play or the largest `--effort` slow.
- 4,900 recordings, most with stray or missing bytes, against a plain reader. Each was read whole,
  or refused at the right line, or as not UTF-8.
- Bad numbers for `--lead-in`, input from pipes and links, the output as input, a full or closed
  standard output, and one, two and four cores.
- `--save` with odd names, through links, with a write that fails, and with three runs racing for one
  folder, 150 times. Just one run saved each time.

### For the owner to decide
1. **`--lead-in 120` seldom gives a lead-in for the desyncs that come late in play.** This is the
   open question in NOTES.md, and it's the usual case for them. The output does say so. On the hours
   from `examples/play.sh 60 SEED`, for seeds 1 to 30, against examples/standard.timing:

   | Timing B | Hours that disagree | "No lead-in was added" |
   |-|-|-|
   | examples/slow-multiply.timing | 30 | 30 |
   | examples/late-timer.timing | 11 | 8 |
   | `pad_line = 9`, or `sound_fade_lines = 60` | 30 each | 0 |

   Seed 2 with the slow multiply prints a recording that begins `25 -`, `2 left`, so a console that's
   slow to start would still lose that press. It happens even if your own recording has the lead-in.
   With `120 -` put above those hours, 29 disagree with the slow multiply, and 27 of them come back
   without one, though just dropping their last frames would have kept it. Should the shortener keep
   the lead-in while it shortens? The ticket says "Shorten it as now", which rules that out.
2. **A file that's already shortened can't be given a lead-in.** `1 -` and `1 right`, with
   `pad_line = 9` in B and `--lead-in 120`, come back as they were, since "the recording would be
   longer than the original". `120 -` and `1 right` would part the machines by the same write.
   Should a lead-in be let off rule 4's "never longer"?
3. **A harmless write can be blamed,** as in README.md's example, where the report names the pad and
   `--causes` names the sound. You've settled this, and it still behaves as README.md says.

## 2027-01-07, a second look, at cededa5
**No bug found.** I looked where the review above didn't.

### What I tried
- Skimming against running each frame, in 420,000 games and 2.7 billion frames, with a player that
  chases the stars, to streaks of 255. They always ended with the same bytes. I also shortened
  95,000 of those games, and none tripped the program's checks.
- A copy with an edited game, which makes the interpreter do all of the work. An instruction that's
  never reached changed no byte of the output in 3,000 random runs, not even the "Checked" line.
- 5,000 random cases, each held against other runs. Swapping A and B only mirrors the output. The
  output, given back as input, blames the same write. Each of 6,000 saved `cause-N.rec` files is what
  the command prints, and each `repaired.timing` agrees. In 3,500 short results that didn't ask for
  more effort, no single frame could be cut or released.
- 6,000 timing files, about half of them damaged so as to be invalid, against a plain reader. Each
  was read rightly, or refused with nothing saved. If a file has two mistakes, a stray CR is named
  before an earlier one.
- 400 recordings of up to 30,000 runs in mixed spellings, from a file and through a pipe in odd pieces.
- Paths with `..`, `/./` and links, named pipes, repeated options, odd `--cosmetic` values, and
  signals during a check or a read.

### For the owner to decide
1. **The shortened recording can show another desync than yours, caused by a setting that the same
   output calls harmless.** You settled that a harmless write may be blamed. But the shortener keeps
   only that write, so it can lose the real cause, and nothing says so. Play `examples/play.sh 1 12`
   with a standard A, and `multiply_cycles = 5` and `timer_reload_cycles = 8` in B:

   | Recording | Cause | Harmless | With only the timer put back |
   |-|-|-|-|
   | The original, of 3,600 frames | `timer_reload_cycles` | `multiply_cycles` | They agree |
   | The shortened one, of 406 | `multiply_cycles` | `timer_reload_cycles` | They part in frame 405 |

   So someone who tests the right repair on the shortened recording would think that it had failed.
   With those two settings different and one of them harmless, this happened in 37 of 1,303 cases.
   The `cause-1.rec` from `--save` is right here, since its mix has just the one setting. But **a
   cause of two settings wasn't a cause on its own `cause-N.rec` in 7 cases of 7.** With
   `examples/play.sh 1 4006`, and `multiply_cycles = 3` and `timer_reload_cycles = 24` in B, it takes
   both to part the machines, while the multiply alone parts them on `cause-1.rec`. All of this meets
   NOTES.md's "same cause". Should a shortened recording keep the settings that cause the desync too,
   or say when it hasn't?
2. **A larger `--effort` can give a longer recording,** just after the output has suggested one.
   README.md's first example gives 2,413 frames, and 3,919 with `--effort 10000000`.
   `examples/play.sh 60 26` with the slow multiply gives 189 frames with `--effort 1000000`, and 399
   with the default or the largest effort. No rule forbids it. Should README.md warn of it?
3. **A failed command that's piped in reads as agreement.** In
   `tmp/main missing.rec A B | tmp/main /dev/stdin A B`, the second run says "The machines agree after
   every frame: 0 frames" and exits with 0. A recording whose copying failed at 0 bytes does the same.
   NOTES.md allows an empty recording, but a script that looks only at the exit code would pass it.
   Should one with no frames exit with 2?
