# The machines disagree in frame 47, 0:00:00 into play.
#
# First difference: cycle 0, on line 0
#   part    sound
#   byte    0x0301 sound_volume
#   before  0x0f in both, and every other compared byte matches
#   after   0x0f in A, 0x0e in B
#   writer  the sound hardware
#
# When the frame ends:
#   0x0301 sound_volume       0x0e in A, 0x0d in B
#   0x0303 sound_fade         0x3e in A, 0x00 in B
#
# Checked 48 frames. A checksum tree took in 6.1 of 65,536 bytes a frame, on average.
