# desync

Two linked consoles that get the same buttons should play the same game. If their hardware is timed
a little differently, they may drift apart, perhaps after an hour of play. That's called a *desync*.

This command is for the support engineer who gets such a report. It plays the recorded buttons on
two copies of a toy console, machines A and B, and tells you where they first disagree. It can tell
you which hardware setting to change so that they agree, and it gives you a much shorter recording
that shows the same fault.

## From a recording to a repair
You need three files. The *recording* lists the buttons that were held in each frame. Each machine
has a *timing*, which lists its hardware settings, such as how long a multiply takes. This example
makes up an hour of play, and compares the standard console with a port that differs in two settings.

    stet build
    examples/play.sh 60 2 > tmp/hour.rec
    tmp/main tmp/hour.rec examples/standard.timing examples/port.timing --save tmp/found

The output has three parts. The first says where the machines disagree. A second of play has 60
frames, a frame has 64 lines, and a line has 32 cycles. They all count from 0.

```
# The machines disagree in frame 185,140, 0:51:25 into play.
#
# First difference: cycle 36, on line 1
#   part    processor
#   byte    0x0000 cpu_a
#   before  0x0f in both, and every other compared byte matches
#   after   0x05 in A, 0x00 in B
#   writer  `load timer_count` at game.asm:111, in new_star
#
# When the frame ends:
#   0x0413 sprite_x+3         0x1c in A, 0x17 in B
#   0x0417 sprite_y+3         0x04 in A, 0x07 in B
#   0x1005 star_x+3           0x1c in A, 0x17 in B
#   0x1009 star_y+3           0x04 in A, 0x07 in B
#   0x100e seed               0x1c in A, 0x17 in B
#
# Checked 185,141 frames. A checksum tree took in 6.6 of 65,536 bytes a frame, on average.
```

Here the game read the timer, got 5 in one machine and 0 in the other, and so put a star in
different places. The second part says which setting is to blame, and what to put back.

```
# Settings that differ: timer_reload_cycles, sound_delay_lines
# Cause 1: timer_reload_cycles (4 in A, 5 in B)
#   when    frame 185,140, cycle 36
#   byte    0x0000 cpu_a
#   writer  `load timer_count` at game.asm:111, in new_star
# Harmless on this recording: sound_delay_lines
# Put back in B to agree: timer_reload_cycles
```

The third part is a recording of 40 seconds that shows the same fault. It begins like this.

```
# Shortened from 216,000 frames to 2,413.
# The same write parts the machines in frame 2,412, cycle 36.
# A larger --effort may shorten it further.
42 -
14 right+a
```

The new folder tmp/found has timing B with that setting put back. Try it in place of B:

    tmp/main tmp/hour.rec examples/standard.timing tmp/found/repaired.timing

```
# The machines agree after every frame: 216,000 frames, 1:00:00 of play.
#
# Checked 216,000 frames. A checksum tree took in 6.6 of 65,536 bytes a frame, on average.
```

The exit code is 0 if the machines agree, 1 if they don't, and 2 for trouble. Lines that begin with
`#` are comments, so you can save a whole report of a desync, and run it again as a recording.

## The input files
In both kinds of file, lines end with LF or CR LF, and `#` begins a comment. Up to two byte order
marks are skipped at the start.

A **recording** has a line for each run of frames, such as `12 left+a`, or `30 -` for no buttons.
The buttons are `left`, `right`, `a` and `b`. A recording with no frames is refused.

A **timing** has lines such as `multiply_cycles = 5`. A setting that's left out is standard.

| Setting | Range | Standard | What it is |
|-|-|-|-|
| `multiply_cycles` | 1 to 16 | 4 | How long a multiply takes. Other instructions take one cycle |
| `pad_line` | 0 to 63 | 0 | The line on which the buttons are read |
| `timer_reload_cycles` | 0 to 32 | 4 | How long the timer reads as 0 after it overflows |
| `timer_rest_lines` | 0 to 63 | 0 | Lines at the start of a frame on which the timer doesn't count |
| `video_lock_cycles` | 0 to 32 | 8 | How long the processor can't reach the sprites on each drawn line |
| `sound_fade_lines` | 1 to 255 | 64 | Lines between steps down in a note's volume |
| `sound_delay_lines` | 0 to 63 | 0 | How late the samples come out. It changes only cosmetic memory |

## The options
With no options, the command says where the machines disagree, and prints the shortened recording.

### Finding the settings that matter: `--causes` and `--save FOLDER`
`--causes` adds the part about settings. To work it out, the command tries every *mix*, which is
timing A with some of the differing settings taken from B. It plays each mix against A, on your
whole recording.

- A *cause* is a set of settings whose mix disagrees with A, while the mix of every smaller set
  within it agrees. Its three lines give the difference that lasts to the end of its frame. The
  cause with the earliest frame comes first.
- A differing setting that's in no cause is *harmless*.
- The *repair* is the fewest settings to put back to A's values in B, so that the machines agree
  after every frame. Settings can cancel out, so it may leave a cause in place.

`--save` prints the same, and also creates a folder, and any above it, with these files. It exits
with 2 if anything is there already, if `..` follows a folder that's missing, or if a file can't be
written.

| File | What it holds |
|-|-|
| `cause-N.timing` | That cause's mix, with all seven settings |
| `cause-N.rec` | What the command prints for your recording, A and that mix, with your `--cosmetic` and `--lead-in`, and the whole `--effort` |
| `repaired.timing` | B with the repair made, even if that changes nothing |

### Ignoring memory: `--cosmetic BYTES`
*Cosmetic* memory is only for show, and is left out of every comparison. The screen, the sound's
samples and the game's `meter` are always cosmetic. This option adds a part (`sound`), a register or
a variable (`score`), an address, or a range (`0x1000-0x100f`), and you can repeat it. With
`--cosmetic processor`, the report names the first store that differs, and not the load behind it.

### Shortening: `--effort FRAMES` and `--lead-in FRAMES`
The command shortens a recording by trial and error. It keeps a cut if the *same write* still parts
the machines, which means the same byte, writer and instruction. Any mix that agrees on your
recording also agrees on the shortened one, so a repair that works on yours works there.

`--effort` is how many frames the trials may replay, and the default is 5,000,000. Playing the other
mixes uses none of it. If one of them makes the shortening begin again, that has the whole effort
again.

`--lead-in` begins the shortened recording with at least that many frames of no buttons, for a
console whose playback is slow to start. The default is 0. Those frames use none of the effort, and
the "Shortened from" and "same write" lines count them.

- If your recording begins with that many, they're always kept, and what follows is shortened.
- If it doesn't, the missing frames are added after shortening. The game goes on during them, so
  they can spoil the desync. None are added if the recording would then be longer than yours, or the
  machines would agree, or another write would part them first, or a mix that agrees on yours would
  part them. A line that begins "No lead-in was added" then says why.

## What to watch out for
- **A harmless write can be blamed.** Some differences *heal*, which means that they're soon gone
  again. The report names the write that last parted matching machines, and a second difference may
  begin before a harmless one has healed. To see it, play `46 -` and `1 left`, with `pad_line = 1` in
  A, and `pad_line = 63` and `sound_fade_lines = 10` in B. The pad is blamed, and the shortening
  keeps that write, though the sound alone causes the desync. `--causes` names the sound, and calls
  the pad harmless.
- **A larger effort can give a longer recording.** The hour above comes to 2,413 frames, but to
  3,919 with `--effort 10000000`.
- **A difference that heals could be missed, though that's very unlikely.** After each frame, the
  command compares a 64-bit checksum of each machine, and two that differ could have the same one.
  So it also compares their actual bytes, before the frame that it reports or at the end, and if
  those differ it starts again in a slower way. A difference that has healed by then may go unseen.
  That goes for a mix or a repair that's said to agree, too.

On four cores, checking an hour takes about 2 ms, and shortening it up to 4 ms more. Checking 24
hours takes 18 ms, in about 3 MB. With all seven settings different, `--causes` takes from 10 ms to
0.2 s for an hour. Shortening takes longer when several settings differ, and the slowest hour that
was tried took 0.6 s in all.

## What is proved, and what is only tested
The proofs hold for every recording, pair of timings and choice of cosmetic memory. They compare the
command's answers with two machines that run every cycle from power-on, by the rules in
src/rules.stet. Machines *match* if every byte is the same in both, or is cosmetic.

### Proved
- **A reported desync is real.** The machines match when the reported frame begins, and don't when
  it ends. Cosmetic bytes alone never cause a report.
- **It's the first, as far as checksums can tell.** No earlier frame ends with different checksums.
  Machines that fail to match in just one byte never have the same checksum.
- **The cycle and the byte are right.** The byte isn't cosmetic, and has the reported values before
  its cycle and after it. The machines match just before that cycle, and for the "First difference"
  they match after every earlier cycle of the frame.
- **So is the rest of that frame.** If a difference is said to be gone after a cycle, that's when the
  machines next match. After the difference that lasts, they don't match again in that frame, though
  it may be other bytes that keep them apart. "When the frame ends" lists just the bytes that differ
  then and aren't cosmetic.
- **Machines that are said to agree match at the end of the recording,** and have the same checksum
  after every frame. A recording with no frames gets no report, and nothing is saved for it.
- **The causes are right.** Each cause's mix really parts the machines, in the frame, cycle and byte
  that it gives, and the mix of every smaller set within it agrees. No cause is left out. The
  harmless settings are just the differing ones that are in no cause.
- **The repair works.** With it, the machines agree. With any fewer settings put back, they part.
- **The shortened recording is never longer than yours,** even with a lead-in.
- **Your files are safe.** The command reads only the recording and the two timings. It writes only
  by making folders and saving new files, and only after it has found nothing at the `--save`
  folder's name. That relies on Stet's `io.save_new` to refuse a name that's taken.

The proofs begin once the files and the options have been read, and end before anything is printed
or saved. They're about runs that finish, so that the command doesn't crash is only tested.

### Checked on every run
The command stops if one of these fails, and so never gives an answer that breaks it.

- The same write parts the machines on the shortened recording. That recording is played again from
  power-on, so what's proved of a report holds for the frame and cycle in the "same write" line. If
  only an added lead-in fails this check, the command leaves it out, and goes on.
- Every mix that agrees on your recording agrees on the shortened one. If one doesn't, the command
  first shortens again, or leaves an added lead-in out.
- A lead-in that you ask for, and that your recording has, is still there.
- A long recording is checked in pieces, on several cores. Each piece has to begin with just the
  bytes that the one before it ended with, and machines are only said to agree once the last frame
  has been checked.

### Only tested
Most of these are compared with a slow and plain version that was written separately.

- The rules describe the machine that was meant.
- Each "writer" line is right, and so is the choice of byte when several part in one cycle.
- The checksums tell machines apart when several bytes differ.
- Shortening makes the cuts that it should, and with enough effort no single frame can be cut. A
  mistake here could stop the command, or leave a recording longer than it need be. It can't make a
  report false.
- A lead-in adds just the missing frames, and is left out only for the reason that's given.
- The causes come in the right order, and the right one of several equally small repairs is given.
- The game is assembled rightly, the files and the options are read rightly, and a `--cosmetic` name
  stands for the right bytes. The report, the recording and the exit code say what was found.
- The right files are saved, with the right contents. Of two runs that save to one folder, only one
  does.
- Checking costs less than looking through memory in each frame would, and counts the bytes that
  changed rightly.

## For programmers
The machine has an 8-bit processor, a pad, a timer, sound and video, and runs the game in
src/game.asm. All of its state, registers included, is 64 KB of memory, which src/layout.stet maps.
Two engines can run it. Each keeps a *checksum tree*, a tree of sums that takes in only what has
changed, so that comparing two machines is comparing two roots.

| Where | What's there |
|-|-|
| src/main.stet, src/investigation.stet | The command's flow. src/report.stet has its words, and src/saving.stet its files |
| src/search.stet | Finding the first desync with either engine. The main claim is on `search` |
| src/causes.stet | The causes and the repair |
| src/shorten.stet, src/trial.stet | Shortening |
| src/interpreter/ | The engine that runs any program's real instructions, and can stop between cycles |
| src/translation/ | The fast engine. It's the game and the devices, translated by hand to run whole frames on just the 45 bytes that the game depends on |
| src/command_tests/, test/ | Tests of the whole command, on a simulated machine and on a real one |
| src/plain.tests | The slow and plain machine and search that tests compare with |

The translation checks the recording. When the roots differ, the interpreter runs the frame before
that one, which gives a checkpoint with all 64 KB, and steps through the differing frame from there.

The translation can also *skim*, which is to jump from one landing of a star to the next. Skimming
only proposes which cuts to keep, and where the pieces of a long recording begin, so it has no proof.
Tests compare it with running each frame. A trial is charged for every frame all the same, so
`--effort` means what it would without skimming.

These are proved of the engines:
- The interpreter follows the rules, whether it runs a frame or steps it. Its tree takes in only the
  bytes that the memory lists as changed.
- After every frame, the translation has the bytes that the real instructions lead to, and the rest
  of memory is 0 or cosmetic. That holds even where the check works out many frames at once. A single
  translated frame doesn't crash.
- Each frame's checksum is the one that you'd get by summing its bytes afresh. The translation keeps
  its bytes in six 8-byte words, and machines that differ in just one word never have the same one.
- Restoring a checkpoint brings back every byte. The reported frame is stepped from one that has all
  64 KB of each machine, cosmetic or not.

**If you edit the game,** the interpreter does all of the work. It compares the bytes that a frame
changed as well as the roots, so it's proved that the bytes themselves match after each frame that
passes. But it's hundreds of times slower, so a test fails until the translation follows the edit.
The proofs in src/translation/proofs/game have to follow it too.

After a change, run `stet prove --thorough` and `stet test --thorough --scripts`. To try the longest
recordings, run `stet build` and `PROGRAM=tmp/main slow/long-play.sh`. NOTES.md has the rules that
must always hold.
