# desync

Plays an input recording on two copies of a toy machine with different timings, and narrows their
disagreement to a cycle, a part and a byte. It prints the write that caused it, and a shorter
recording that causes it again. Any mix of the two timings that agrees on your recording agrees on
the shorter one too, so a repair that works on yours works there.

    stet build
    examples/play.sh 60 2 > tmp/hour.rec    # an hour of made-up play
    tmp/main tmp/hour.rec examples/standard.timing examples/late-timer.timing

```
# The machines disagree in frame 185,140, 0:51:25 into play.
#
# First difference: cycle 36, on line 1
#   part    processor
#   byte    0x0000 cpu_a
#   before  0x0f in both, and every other compared byte matches
#   after   0x05 in A, 0x00 in B
#   writer  `load timer_count` at game.asm:111, in new_star
#
# When the frame ends:
#   0x0413 sprite_x+3         0x1c in A, 0x17 in B
...
# Shortened from 216,000 frames to 2,413.
# The same write parts the machines in frame 2,412, cycle 36.
# A larger --effort may shorten it further.
42 -
14 right+a
...
```

The report is made of comments, so the whole output is a recording that you can save and run again.
Frames, lines and cycles count from 0. The exit code is 0 if the machines agree, 1 if they don't,
and 2 for trouble. On four cores, checking an hour takes about 2 ms, and shortening it up to 4 ms
more. Checking 24 hours takes 18 ms, in about 3 MB. With all seven settings different, `--causes`
takes from 10 ms to 0.2 s for an hour. When several settings differ, shortening plays their mixes
too, and the slowest hour that was tried took 0.6 s in all.

- `--cosmetic BYTES` leaves more memory out of the comparison: a part (`sound`), a register or a
  variable (`score`), an address, or a range (`0x1000-0x100f`). It can be repeated. With
  `--cosmetic processor`, the report names the first store that differs, and not the load behind it.
- `--effort FRAMES` is how many frames the shortening may replay. The default is 5,000,000. A larger
  effort can give a longer recording: the hour above comes to 2,413 frames, but to 3,919 with
  `--effort 10000000`. Playing the other mixes uses none of it, and if one of them makes the
  shortening begin again, that has the whole effort again.
- `--lead-in FRAMES` begins the shortened recording with at least that many frames of no buttons, for
  a console whose playback is slow to start. The default is 0. Those frames use none of the effort,
  and the "Shortened from" and "same write" lines count them.
  - If your recording begins with that many, they're always kept, and what follows is shortened.
  - If it doesn't, the missing frames are added after shortening. The game goes on during them, so
    they can spoil the desync. If the machines would then agree, or another write would part them
    first, or the recording would be longer than yours, or a mix that agrees on yours would part
    them, none are added, and a line that begins "No lead-in was added" says why.
- `--causes` says which settings matter, after the report and before the shortening.
- `--save FOLDER` does that too, and writes each cause and the repair to a new folder.

## Which settings matter
A *mix* is timing A with some of the differing settings taken from B. `--causes` plays every mix as
machine B against A, on the whole recording and with the same cosmetic memory.

```
# Settings that differ: multiply_cycles, timer_reload_cycles, sound_delay_lines
# Cause 1: multiply_cycles (4 in A, 3 in B), timer_reload_cycles (4 in A, 24 in B)
#   when    frame 906, cycle 44
#   byte    0x0004 cpu_stall
#   writer  `mul #5` at game.asm:99, in caught
# Harmless on this recording: sound_delay_lines
# Put back in B to agree: multiply_cycles
```

- A *cause* is a set of settings whose mix disagrees with A, while the mix of every smaller set
  within it agrees. Its three lines give the difference that lasts. The earliest frame comes first.
- A differing setting that's in no cause is *harmless*.
- The *repair* is the fewest settings to put back to A's values in B, so that the machines agree
  after every frame. Settings can cancel out, so it may leave a cause in place.

`--save` creates its folder and any above it. It exits with 2 if anything is there already, if `..`
follows a folder that's missing, or if a file can't be written.

| File | What it holds |
|-|-|
| `cause-N.timing` | That cause's mix, with all seven settings |
| `cause-N.rec` | What the command prints for your recording, A and that mix, with your `--cosmetic` and `--lead-in`, and the whole `--effort` |
| `repaired.timing` | B with the repair made, even if that changes nothing |

## The input
In both kinds of file, lines end with LF or CR LF, and `#` begins a comment. A **recording** has a
line for each run of frames, such as `12 left+a`, or `30 -` for no buttons. The buttons are `left`,
`right`, `a` and `b`. One with no frames is refused. A **timing** has lines such as
`multiply_cycles = 5`, and a setting that's left out is standard.

| Setting | Range | Standard | What it is |
|-|-|-|-|
| `multiply_cycles` | 1 to 16 | 4 | How long a multiply takes. Other instructions take one cycle |
| `pad_line` | 0 to 63 | 0 | The line on which the buttons are read |
| `timer_reload_cycles` | 0 to 32 | 4 | How long the timer reads as 0 after it overflows |
| `timer_rest_lines` | 0 to 63 | 0 | Lines at the start of a frame on which the timer doesn't count |
| `video_lock_cycles` | 0 to 32 | 8 | How long the processor can't reach the sprites on each drawn line |
| `sound_fade_lines` | 1 to 255 | 64 | Lines between steps down in a note's volume |
| `sound_delay_lines` | 0 to 63 | 0 | How late the samples come out. It changes only cosmetic memory |

## How it works
The machine has an 8-bit processor, a pad, a timer, sound and video, and runs the game in
src/game.asm. A second has 60 frames, of 64 lines, of 32 cycles. All of its state, registers
included, is 64 KB of memory, which src/layout.stet maps. The screen, the sound's samples and the
game's `meter` are cosmetic.

The game is translated by hand, along with the devices, to run on just the 45 bytes that it depends
on (src/translation). That leaves out the screen, the meter and most of the samples,
which are cosmetic and never read. An interpreter runs the real instructions, a cycle at a time.

- **Checking.** Each machine has a checksum tree, which takes in the words that change, and the two
  roots are compared for every frame. When they differ, the interpreter runs the frame before that
  one, which gives a checkpoint with all 64 KB, and steps through the differing frame from there.
  A long recording is checked on every core, in legs.
- **Shortening.** A trial skims from one landing of a star to the next, and compares actual bytes.
  It's charged for every frame all the same, so `--effort` means what it would without skimming.
  The answer is then played with each mix. If one parts the machines there, but not on your
  recording, the trials begin again, and keep only the edits on which that mix agrees.
- **If you edit the game,** the interpreter does all of the work, with a tree over all 64 KB.
  If the roots are the same, it also compares the bytes that the frame changed. It's hundreds of
  times slower, so a test fails until the translation follows the edit. The proofs in
  src/translation/proofs/game have to follow it too.

## How sure it is
The proofs speak of two machines that run every cycle from power-on, by the rules in src/rules.stet.
"Match" means that every byte is the same in both, or is cosmetic. The main claim is on `search`,
in src/search.stet.

**Proved,** for every recording, pair of timings and choice of cosmetic memory
- The machines are said to agree only if they match when the whole recording has been played.
- No report is made, and no causes are found or saved, for a recording that has no frames.
- An alarm is never false, and never for cosmetic bytes alone. The machines match when the
  reported frame begins, and don't when it ends.
- No earlier frame ends with different checksums, and nor does any frame of machines that are said
  to agree. If you've edited the game, the bytes themselves match after each of those frames.
- The reported byte isn't cosmetic, and has the reported values before its cycle and after it. The
  machines match just before that cycle. For the "First difference", they also match after every
  earlier cycle of the frame.
- If a difference is said to be gone after a cycle, that's when the machines next match. After the
  difference that lasts, they don't match again in that frame, though it may be other bytes that
  keep them apart.
- "When the frame ends" lists just the bytes that differ then and aren't cosmetic.
- Restoring a checkpoint brings back every byte. The reported frame is stepped from one that has
  all 64 KB of each machine, cosmetic or not.
- The interpreter follows the rules, whether it runs a frame or steps it.
- After every frame, the translated game has the bytes that the real instructions lead to, and the
  rest of memory is 0 or cosmetic. That holds even where the check works out many frames at once,
  as it does while no star lands.
- Each frame's checksum is the one that you'd get by summing its bytes afresh. In the built-in game,
  machines that differ in a single byte never have the same checksum. Nor do ones that differ in
  just one of the six 8-byte words that hold the translation's bytes.
- In an edited game, the checksum tree takes in only the bytes that the memory lists as changed.
- The shortened recording is never longer than the original, even with a lead-in.
- Each cause's mix really parts the machines, in the frame, cycle and byte that it gives, and the mix
  of every smaller set within it agrees. No cause is left out. The harmless settings are just the
  differing ones that are in no cause.
- With the repair made, the machines agree. With any fewer settings put back, they really part.
- The program writes only by making folders and saving new files, and only after it has found
  nothing at the `--save` folder's name. So no file that you had is changed, given that Stet's
  `io.save_new` refuses a name that's taken.
- The only files that it reads are the recording and the two timings.

**Where the proofs stop**
- In the built-in game, two machines that differ could have the same 64-bit checksum, though that's
  very unlikely. So their actual bytes are compared too, before an alarm's frame or at the end. If
  those differ, the interpreter starts again. A difference that has healed by then may be missed.
  That goes for a mix or a repair that's said to agree, too.
- The write that's blamed is the one that last parted matching machines, even if it's harmless. That
  happens if a second difference begins before a harmless one has healed. Play `46 -` and `1 left`,
  with `pad_line = 1` in A, and `pad_line = 63` and `sound_fade_lines = 10` in B. The pad is blamed,
  and the shortening keeps that write, though the sound alone causes the desync. `--causes` names
  the sound, and calls the pad harmless.
- The proofs are about runs that finish. A single frame of the translated game is proved not to
  crash. That the rest of the program doesn't is only tested.
- They begin once the files and the options have been read, and end before anything is printed or
  saved.

**Checked on every run.** The program stops if one of these fails.
- The shortened recording still parts the machines at the same write, which means the same byte,
  writer and instruction. It's searched again from power-on, so what's proved of a report holds for
  the frame and cycle in the "same write" line. If it's only an added lead-in that fails this check,
  the program leaves that out, and goes on.
- Every mix that agrees on your recording agrees on the shortened one, with its lead-in. Each is
  searched from power-on, and it's proved that no recording is returned without passing this check.
  If one fails it, the program first shortens again, or leaves an added lead-in out.
- A lead-in that you ask for, and that your recording has, is still there.
- Each leg of a long recording begins just where the one before it ended, with the same bytes.
  Machines are only said to agree once the last frame has been checked.

So skimming, which only proposes where legs begin and which cuts to keep, needs no proof. A mistake
in it could stop the program, or leave a recording longer than it need be. It can't make a report
false.

**Only tested**
- That the rules are the machine that's meant, against a plain machine that's written separately.
- Every "writer" line, in the report or in a cause, and which byte is reported when several part in
  one cycle. They're compared with a plain search that looks at every byte. It runs the game and
  random programs, with random cosmetic memory.
- That the checksums tell machines apart when several words differ.
- That skimming ends where running each frame does, at random timings, in play and from states that
  play seldom reaches. That the shortener gives the answer of a plain one, with or without a kept
  lead-in, and that with enough effort no single frame can be cut.
- That a lead-in adds just the missing idle frames, and is left out only for the reason that's given,
  against a list of frames and a plain search.
- The order of the causes, and which of several equally small repairs is given, against a plain
  version of the rules. It's tried on real mixes, and on made-up ones that tie and cancel out.
- Assembling the game, reading the files and the options, and which bytes a `--cosmetic` name stands
  for. Printing the report and the recording, and the exit code.
- Which files are saved, and what's in them. That of two runs that save to one folder, only one does.
- What checking costs. Tests limit the work of a search, and the CPU time for a day of play, to less
  than looking through memory in each frame would take. They also check the count of changed bytes.
