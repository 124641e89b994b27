# desync

Plays an input recording on two copies of a toy machine with different timings, and narrows their
disagreement to a cycle, a part and a byte. It prints the write that caused it, and a shorter
recording that causes it again.

    stet build
    examples/play.sh 60 2 > tmp/hour.rec    # an hour of made-up play
    tmp/main tmp/hour.rec examples/standard.timing examples/late-timer.timing

```
# The machines disagree in frame 185,140, 0:51:25 into play.
#
# First difference: cycle 36, on line 1
#   part    processor
#   byte    0x0000 cpu_a
#   before  0x0f in both, and every other compared byte matches
#   after   0x05 in A, 0x00 in B
#   writer  `load timer_count` at game.asm:111, in new_star
#
# When the frame ends:
#   0x0413 sprite_x+3         0x1c in A, 0x17 in B
...
# Shortened from 216,000 frames to 2,413.
# The same write parts the machines in frame 2,412, cycle 36.
# A larger --effort may shorten it further.
42 -
14 right+a
...
```

The report is made of comments, so the whole output is a recording that you can save and run again.
Frames, lines and cycles count from 0. The exit code is 0 if the machines agree, 1 if they don't,
and 2 for trouble. Checking an hour takes about 0.6 s, and shortening it about 13 s more.

- `--cosmetic BYTES` leaves more memory out of the comparison: a part (`sound`), a register or a
  variable (`score`), an address, or a range (`0x1000-0x100f`). It can be repeated. With
  `--cosmetic processor`, the report names the first store that differs, and not the load behind it.
- `--effort FRAMES` is how many frames the shortening may replay. The default is 5,000,000.

## The input
In both kinds of file, `#` begins a comment. A **recording** has a line for each run of frames, such
as `12 left+a`, or `30 -` for no buttons. The buttons are `left`, `right`, `a` and `b`. A **timing**
has lines such as `multiply_cycles = 5`, and a setting that's left out is standard.

| Setting | Range | Standard | What it is |
|-|-|-|-|
| `multiply_cycles` | 1 to 16 | 4 | How long a multiply takes. Other instructions take one cycle |
| `pad_line` | 0 to 63 | 0 | The line on which the buttons are read |
| `timer_reload_cycles` | 0 to 32 | 4 | How long the timer reads as 0 after it overflows |
| `timer_rest_lines` | 0 to 63 | 0 | Lines at the start of a frame on which the timer doesn't count |
| `video_lock_cycles` | 0 to 32 | 8 | How long the processor can't reach the sprites on each drawn line |
| `sound_fade_lines` | 1 to 255 | 64 | Lines between steps down in a note's volume |
| `sound_delay_lines` | 0 to 63 | 0 | How late the samples come out. It changes only cosmetic memory |

## How it works
The machine has an 8-bit processor, a pad, a timer, sound and video, and runs the game in
src/game.asm. A second has 60 frames, of 64 lines, of 32 cycles. All of its state, registers
included, is 64 KB of memory, which src/layout.stet maps. The screen, the sound's samples and the
game's `meter` are cosmetic.

Memory lists the bytes that change. After each frame, just those go into each machine's checksum
tree, and the two roots are compared. The same list is the checkpoint: when the roots differ, the
frame is undone, and stepped through a cycle at a time. Whole memories are compared only to confirm
an answer.

## How sure it is
**Proved**
- Restoring a checkpoint brings back every byte.
- The root that's kept up to date equals the checksum of the present bytes, worked out from nothing.
- A frame raises an alarm only if a byte that isn't cosmetic really differs.
- A replay that ends with no alarm is accepted only if the machines end with the same bytes, and one
  with an alarm only if they matched before that frame. Cosmetic bytes are left out of both.
- The shortened recording is never longer than the original.

**Checked on every run.** The program stops if one of these fails.
- A reported byte differs and isn't cosmetic, and the machines matched at the checkpoint before it.
  That comparison is proved right. That this checkpoint is the previous cycle is only tested.
- The shortened recording, played again from power-on, parts the machines at the same write.

**Only tested**
- That the frame and cycle are the first, and the list of bytes that differ at the end, against a
  plain machine and a search that compares every byte. They run the game and random programs.
- The machine itself, naming the writer, reading the files, and printing the report and recording.
- That the checksums take in only changed bytes, by counting them.

Two memories that differ have about one chance in 500 billion of the same checksum. If the difference
lasts, the bytes show it, and the search starts again without checksums. If it heals, it's missed.
