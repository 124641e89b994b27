# The machines disagree in frame 48, 0:00:00 into play.
#
# First difference: cycle 0, on line 0
#   part    pad
#   byte    0x0100 buttons
#   before  0x00 in both, and every other compared byte matches
#   after   0x08 in A, 0x00 in B
#   writer  the pad hardware
#
# When the frame ends:
#   0x0411 sprite_x+1         0x00 in A, 0x32 in B
#   0x1003 star_x+1           0x00 in A, 0x32 in B
#
# Checked 49 frames. A checksum tree took in 6.1 of 65,536 bytes a frame, on average.
