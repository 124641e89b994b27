# The machines disagree in frame 0, 0:00:00 into play.
#
# First difference: cycle 1280, on line 40
#   part    timer
#   byte    0x0200 timer_count
#   before  0x00 in both, and every other compared byte matches
#   after   0x01 in A, 0x00 in B
#   writer  the timer hardware
#
# When the frame ends:
#   0x0200 timer_count        0x18 in A, 0x02 in B
#
# Checked 1 frame. A checksum tree took in 20.0 of 65,536 bytes a frame, on average.
#
# Shortened from 10 frames to 1.
# The same write parts the machines in frame 0, cycle 1280.
1 -
