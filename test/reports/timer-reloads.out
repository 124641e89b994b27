# The machines disagree in frame 906, 0:00:15 into play.
#
# First difference: cycle 56, on line 1
#   part    processor
#   byte    0x0000 cpu_a
#   before  0x0f in both, and every other compared byte matches
#   after   0x05 in A, 0x00 in B
#   writer  `load timer_count` at game.asm:111, in new_star
#
# When the frame ends:
#   0x0411 sprite_x+1         0x36 in A, 0x39 in B
#   0x0415 sprite_y+1         0x06 in A, 0x01 in B
#   0x1003 star_x+1           0x36 in A, 0x39 in B
#   0x1007 star_y+1           0x06 in A, 0x01 in B
#   0x100e seed               0xb6 in A, 0xb9 in B
#
# Checked 907 frames. A checksum tree took in 5.2 of 65,536 bytes a frame, on average.
#
# Shortened from 967 frames to 907.
# The same write parts the machines in frame 906, cycle 56.
# A larger --effort may shorten it further.
15 left
30 -
10 left
852 -
