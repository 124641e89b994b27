# The machines disagree in frame 906, 0:00:15 into play.
#
# First difference: cycle 44, on line 1
#   part    processor
#   byte    0x0004 cpu_stall
#   before  0x00 in both, and every other compared byte matches
#   after   0x02 in A, 0x03 in B
#   writer  `mul #5` at game.asm:99, in caught
#
# When the frame ends:
#   0x0411 sprite_x+1         0x39 in A, 0x36 in B
#   0x0415 sprite_y+1         0x01 in A, 0x06 in B
#   0x1003 star_x+1           0x39 in A, 0x36 in B
#   0x1007 star_y+1           0x01 in A, 0x06 in B
#   0x100e seed               0xb9 in A, 0xb6 in B
#
# Checked 907 frames. A checksum tree took in 5.3 of 65,536 bytes a frame, on average.
