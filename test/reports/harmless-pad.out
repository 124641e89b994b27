# The machines disagree in frame 46, 0:00:00 into play.
#
# First difference: cycle 32, on line 1
#   part    pad
#   byte    0x0100 buttons
#   before  0x00 in both, and every other compared byte matches
#   after   0x01 in A, 0x00 in B
#   writer  the pad hardware
#
# When the frame ends:
#   0x0301 sound_volume       0x0f in A, 0x09 in B
#   0x0303 sound_fade         0x3e in A, 0x02 in B
#
# Checked 47 frames. A checksum tree took in 6.0 of 65,536 bytes a frame, on average.
#
# Shortened from 47 frames to 47.
# The same write parts the machines in frame 46, cycle 32.
46 -
1 left
