# The machines disagree in frame 51, 0:00:00 into play.
#
# First difference: cycle 1, on line 0
#   part    processor
#   byte    0x0000 cpu_a
#   before  0x1c in both, and every other compared byte matches
#   after   0x0b in A, 0x00 in B
#   writer  `load samples+32` at game.asm:42, in frame
#
# That one is gone after cycle 3.
# The difference that lasts: cycle 17, on line 0
#   part    processor
#   byte    0x0000 cpu_a
#   before  0x08 in both, and every other compared byte matches
#   after   0x0b in A, 0x00 in B
#   writer  `load samples+8` at game.asm:74, in shake
#
# When the frame ends:
#   0x0411 sprite_x+1         0x3d in A, 0x32 in B
#   0x1003 star_x+1           0x3d in A, 0x32 in B
#
# Checked 52 frames. A checksum tree took in 6.2 of 65,536 bytes a frame, on average.
#
# Shortened from 59 frames to 48.
# The same write parts the machines in frame 47, cycle 17.
47 -
1 b
