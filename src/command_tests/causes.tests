// --causes, which says which settings matter.
import server/scenarios { CommandResult }
import ../main {
  desync, disagreement, late_pad, late_sound, long_play, quiet_play, shake_play, standard,
  three_settings, with_input,
}

test "--causes lists each cause that isn't cosmetic, earliest first" with scenarios {
  with_input(long_play, standard, three_settings, () => {
    expect desync("--causes") == disagreement("chime-fades", causes: """
      # Settings that differ: timer_reload_cycles, sound_fade_lines, sound_delay_lines
      # Cause 1: sound_fade_lines (64 in A, 63 in B)
      #   when    frame 469, cycle 0
      #   byte    0x0301 sound_volume
      #   writer  the sound hardware
      # Cause 2: timer_reload_cycles (4 in A, 32 in B)
      #   when    frame 906, cycle 56
      #   byte    0x0000 cpu_a
      #   writer  `load timer_count` at game.asm:111, in new_star
      # Harmless on this recording: sound_delay_lines
      # Put back in B to agree: timer_reload_cycles, sound_fade_lines
      """)

    expect desync("--causes --cosmetic sound --effort 0")
      == disagreement("timer-reloads", causes: """
        # Settings that differ: timer_reload_cycles, sound_fade_lines, sound_delay_lines
        # Cause 1: timer_reload_cycles (4 in A, 32 in B)
        #   when    frame 906, cycle 56
        #   byte    0x0000 cpu_a
        #   writer  `load timer_count` at game.asm:111, in new_star
        # Harmless on this recording: sound_fade_lines, sound_delay_lines
        # Put back in B to agree: timer_reload_cycles
        """)
  })
}

test "--causes clears a harmless write that the report blames" with scenarios {
  with_input("46 -\n1 left\n", "pad_line = 1\n", "pad_line = 63\nsound_fade_lines = 10\n", () => {
    expect desync("--causes") == disagreement("harmless-pad", causes: """
      # Settings that differ: pad_line, sound_fade_lines
      # Cause 1: sound_fade_lines (64 in A, 10 in B)
      #   when    frame 46, cycle 352
      #   byte    0x0301 sound_volume
      #   writer  the sound hardware
      # Harmless on this recording: pad_line
      # Put back in B to agree: sound_fade_lines
      """)
  })
}

test "two settings may be a cause only together" with scenarios {
  with_input(long_play, standard, "multiply_cycles = 3\ntimer_reload_cycles = 24\n", () => {
    expect desync("--causes --effort 0") == disagreement("two-settings", causes: """
      # Settings that differ: multiply_cycles, timer_reload_cycles
      # Cause 1: multiply_cycles (4 in A, 3 in B), timer_reload_cycles (4 in A, 24 in B)
      #   when    frame 906, cycle 44
      #   byte    0x0004 cpu_stall
      #   writer  `mul #5` at game.asm:99, in caught
      # Harmless on this recording: none
      # Put back in B to agree: multiply_cycles
      """)
  })
}

test "--causes prints its section even if the timings are the same" with scenarios {
  with_input(quiet_play, late_pad, late_pad, () => {
    expect desync("--causes") == CommandResult {
      stdout: desync().stdout + """
        #
        # Settings that differ: none
        # Harmless on this recording: none
        # Put back in B to agree: none

        """,
    }
  })
}

test "a cause gives the difference that lasts, and not one that heals" with scenarios {
  with_input(shake_play, standard, late_sound, () => {
    expect desync("--causes") == disagreement("shake", causes: """
      # Settings that differ: sound_delay_lines
      # Cause 1: sound_delay_lines (0 in A, 3 in B)
      #   when    frame 51, cycle 18
      #   byte    0x0000 cpu_a
      #   writer  `load samples+8` at game.asm:74, in shake
      # Harmless on this recording: none
      # Put back in B to agree: sound_delay_lines
      """)
  })
}

test "a cause's cycle is written as the report's is" with scenarios {
  with_input("10 -\n", "timer_rest_lines = 40\n", "timer_rest_lines = 62\n", () => {
    expect desync("--lead-in 0 --causes") == disagreement("timer-rests", causes: """
      # Settings that differ: timer_rest_lines
      # Cause 1: timer_rest_lines (40 in A, 62 in B)
      #   when    frame 0, cycle 1280
      #   byte    0x0200 timer_count
      #   writer  the timer hardware
      # Harmless on this recording: none
      # Put back in B to agree: timer_rest_lines
      """)
  })
}
