# The machines disagree in frame 46, 0:00:00 into play.
#
# First difference: cycle 39, on line 1
#   part    ram
#   byte    0x100c score+0
#   before  0x00 in both, and every other compared byte matches
#   after   0x05 in A, 0x00 in B
#   writer  in A, `store score` at game.asm:101, in caught; in B, `add score` at game.asm:100, in caught
#
# That one is gone after cycle 40.
# The difference that lasts: cycle 352, on line 11
#   part    sound
#   byte    0x0301 sound_volume
#   before  0x0f in both, and every other compared byte matches
#   after   0x0f in A, 0x0e in B
#   writer  the sound hardware
#
# When the frame ends:
#   0x0301 sound_volume       0x0f in A, 0x09 in B
#   0x0303 sound_fade         0x3e in A, 0x02 in B
#
# Checked 47 frames. A checksum tree took in 5.7 of 65,536 bytes a frame, on average.
#
# Shortened from 60 frames to 47.
# The same write parts the machines in frame 46, cycle 352.
# A larger --effort may shorten it further.
47 -
