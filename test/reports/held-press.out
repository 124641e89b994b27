# The machines disagree in frame 3, 0:00:00 into play.
#
# First difference: cycle 0, on line 0
#   part    pad
#   byte    0x0100 buttons
#   before  0x00 in both, and every other compared byte matches
#   after   0x01 in A, 0x00 in B
#   writer  the pad hardware
#
# When the frame ends:
#   0x0000 cpu_a              0x1b in A, 0x1c in B
#   0x0410 sprite_x+0         0x1b in A, 0x1c in B
#   0x1000 paddle_x           0x1b in A, 0x1c in B
#
# Checked 4 frames. A checksum tree took in 12.4 of 65,536 bytes a frame, on average.
