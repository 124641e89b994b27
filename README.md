# desync

Plays an input recording on two copies of a toy machine with different timings, and narrows their
disagreement to a cycle, a part and a byte. It prints the write that caused it, and a shorter
recording that causes it again.

    stet build
    examples/play.sh 60 2 > tmp/hour.rec    # an hour of made-up play
    tmp/main tmp/hour.rec examples/standard.timing examples/late-timer.timing

```
# The machines disagree in frame 185,140, 0:51:25 into play.
#
# First difference: cycle 36, on line 1
#   part    processor
#   byte    0x0000 cpu_a
#   before  0x0f in both, and every other compared byte matches
#   after   0x05 in A, 0x00 in B
#   writer  `load timer_count` at game.asm:111, in new_star
#
# When the frame ends:
#   0x0413 sprite_x+3         0x1c in A, 0x17 in B
...
# Shortened from 216,000 frames to 2,413.
# The same write parts the machines in frame 2,412, cycle 36.
# A larger --effort may shorten it further.
42 -
14 right+a
...
```

The report is made of comments, so the whole output is a recording that you can save and run again.
Frames, lines and cycles count from 0. The exit code is 0 if the machines agree, 1 if they don't,
and 2 for trouble. On four cores, checking an hour takes about 2 ms, and shortening it up to 4 ms
more. Checking 24 hours takes 18 ms, in about 3 MB.

- `--cosmetic BYTES` leaves more memory out of the comparison: a part (`sound`), a register or a
  variable (`score`), an address, or a range (`0x1000-0x100f`). It can be repeated. With
  `--cosmetic processor`, the report names the first store that differs, and not the load behind it.
- `--effort FRAMES` is how many frames the shortening may replay. The default is 5,000,000.

## The input
In both kinds of file, `#` begins a comment. A **recording** has a line for each run of frames, such
as `12 left+a`, or `30 -` for no buttons. The buttons are `left`, `right`, `a` and `b`. A **timing**
has lines such as `multiply_cycles = 5`, and a setting that's left out is standard.

| Setting | Range | Standard | What it is |
|-|-|-|-|
| `multiply_cycles` | 1 to 16 | 4 | How long a multiply takes. Other instructions take one cycle |
| `pad_line` | 0 to 63 | 0 | The line on which the buttons are read |
| `timer_reload_cycles` | 0 to 32 | 4 | How long the timer reads as 0 after it overflows |
| `timer_rest_lines` | 0 to 63 | 0 | Lines at the start of a frame on which the timer doesn't count |
| `video_lock_cycles` | 0 to 32 | 8 | How long the processor can't reach the sprites on each drawn line |
| `sound_fade_lines` | 1 to 255 | 64 | Lines between steps down in a note's volume |
| `sound_delay_lines` | 0 to 63 | 0 | How late the samples come out. It changes only cosmetic memory |

## How it works
The machine has an 8-bit processor, a pad, a timer, sound and video, and runs the game in
src/game.asm. A second has 60 frames, of 64 lines, of 32 cycles. All of its state, registers
included, is 64 KB of memory, which src/layout.stet maps. The screen, the sound's samples and the
game's `meter` are cosmetic.

The game is translated by hand, along with the devices, to run on just the 45 bytes that it depends
on (src/state.stet and its parts). That leaves out the screen, the meter and most of the samples,
which are cosmetic and never read. An interpreter runs the real instructions, a cycle at a time.

- **Checking.** Each machine has a checksum tree, which takes in the words that change, and the two
  roots are compared for every frame. When they differ, the machines go back to a checkpoint, and
  the interpreter steps through that frame. A long recording is checked on every core, in legs.
- **Shortening.** A trial skims from one landing of a star to the next, and compares actual bytes.
  It's charged for every frame all the same, so `--effort` means what it would without skimming.
- **If you edit the game,** the interpreter does all of the work, with a tree over all 64 KB.
  It's hundreds of times slower, so a test fails until the translation follows the edit.

## How sure it is
**Proved**
- The shortened recording is never longer than the original.
- In the interpreter, restoring a checkpoint brings back every byte.
- A translated machine's tree holds the checksums of the bytes that it last took in. That it's given
  the right bytes for each frame is only tested.
- If the interpreter does the search, which it does only for an edited game or after a missed
  difference:
  - The root that's kept up to date equals the checksum of the present bytes, worked out from
    nothing.
  - A frame raises an alarm only if a byte that isn't cosmetic really differs.
  - A replay that ends with no alarm is accepted only if the machines end with the same bytes, and
    one with an alarm only if they matched before that frame. Cosmetic bytes are left out of both.

**Checked on every run.** The program stops if one of these fails.
- A reported byte differs in the interpreter and isn't cosmetic, and the machines matched at the
  checkpoint before it. That comparison is proved right. That this checkpoint is the previous cycle
  is only tested.
- The shortened recording, played again from power-on, parts the machines at the same write.
- Each leg begins with the bytes that the one before it ended with.

**Only tested**
- That the translation does what the instructions do, and that skimming ends where running each
  frame does. Both are tried at random timings, in play and from states that play seldom reaches.
- That the translated search gives the interpreter's answer, including that each frame's root is
  the checksum of its bytes, and that cosmetic bytes raise no alarm.
- That the frame and cycle are the first, and the list of bytes that differ at the end, against a
  plain machine and a search that compares every byte. They run the game and random programs.
- That the shortener gives the answer of a plain one, which searches each trial whole.
- The machine itself, naming the writer, reading the files, and printing the report and recording.
- The count of changed bytes that the checksums take in.

Two machines that differ could have the same checksum, though that's very unlikely. So their
actual bytes are compared too, before an alarm's frame or at the end. If those differ, the
interpreter starts again without checksums. A difference that has healed by then may be missed.
