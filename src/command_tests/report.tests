// The report on a desync, and the shortened recording below it.
import server/scenarios { CommandResult, run_command, write_file }
import ../main {
  desync, disagreement, late_pad, late_sound, quiet_play, shake_play, standard, with_input,
}

test "machines that differ only in cosmetic memory agree" with scenarios {
  with_input(quiet_play, standard, late_sound, () => {
    expect desync() == CommandResult {
      stdout: """
        # The machines agree after every frame: 120 frames, 0:00:02 of play.
        #
        # Checked 120 frames. A checksum tree took in 5.7 of 65,536 bytes a frame, on average.

        """,
    }
  })
}

test "reports a device's write" with scenarios {
  with_input(shake_play, standard, late_pad, () => {
    result = desync()
    expect result.exit_code == 1
    expect result.stdout.starts_with("""
      # The machines disagree in frame 20, 0:00:00 into play.
      #
      # First difference: cycle 0, on line 0
      #   part    pad
      #   byte    0x0100 buttons
      #   before  0x00 in both, and every other compared byte matches
      #   after   0x01 in A, 0x00 in B
      #   writer  the pad hardware
      #
      # When the frame ends:
      """)
  })
}

test "reports a difference that heals, and then the one that lasts" with scenarios {
  (recording, name) = each((shake_play, "shake"), ("50 -\n9 b\n", "held-shake"))
  with_input(recording, standard, late_sound, () => { expect desync() == disagreement(name) })
}

test "--cosmetic leaves more bytes out" with scenarios {
  with_input(shake_play, standard, late_sound, () => {
    report = desync("--cosmetic processor").stdout
    expect report.contains("byte    0x1003 star_x+1") and report.contains("`store star_x+1`")

    write_file("b.timing", late_pad)
    expect desync("--cosmetic 0-0xfff --cosmetic ram").exit_code == 0
  })
}

test "reads files as other editors write them, and cosmetic bytes by their addresses"
    with scenarios {
  recording = "\u{feff}# From the console.\r\n40 -\r\n0 b\r\n 5\ta+left # a dash\r\n\r\n75 -"
  with_input(recording, standard, "# A port.\r\n sound_fade_lines=63 # early\r\n", () => {
    expect desync("--cosmetic 0x300-0x303 --cosmetic 4106") == CommandResult {
      stdout: """
        # The machines agree after every frame: 120 frames, 0:00:02 of play.
        #
        # Checked 120 frames. A checksum tree took in 4.6 of 65,536 bytes a frame, on average.

        """,
    }
  })
}

test "each difference has its own part and writer, and each machine its instruction"
    with scenarios {
  with_input(quiet_play, standard, "multiply_cycles = 5\nsound_fade_lines = 10\n", () => {
    expect desync("--cosmetic processor").stdout.starts_with("""
      # The machines disagree in frame 46, 0:00:00 into play.
      #
      # First difference: cycle 39, on line 1
      #   part    ram
      #   byte    0x100c score+0
      #   before  0x00 in both, and every other compared byte matches
      #   after   0x05 in A, 0x00 in B
      #   writer  in A, `store score` at game.asm:101, in caught; in B, `add score` at game.asm:100, in caught
      #
      # That one is gone after cycle 40.
      # The difference that lasts: cycle 352, on line 11
      #   part    sound
      #   byte    0x0301 sound_volume
      #   before  0x0f in both, and every other compared byte matches
      #   after   0x0f in A, 0x0e in B
      #   writer  the sound hardware
      #
      """)

    write_file("play.rec", "60 -\n")
    expect desync("--cosmetic processor --effort 0") == disagreement("score-heals")
  })
}

test "the output is a recording, which parts the machines again" with scenarios {
  with_input(shake_play, standard, late_pad, () => {
    write_file("short.rec", desync().stdout)
    again = run_command("short.rec a.timing b.timing --effort 0")
    expect again.exit_code == 1 and again.stdout.starts_with("# The machines disagree in frame 1,")
    expect again.stdout.ends_with("# A larger --effort may shorten it further.\n1 -\n1 left\n")
  })
}

test "shortening doesn't let a harmless setting part the machines" with scenarios {
  with_input("48 -\n1 b\n2 -\n", standard, late_pad + late_sound, () => {
    shortening = """
      # Shortened from 51 frames to 49.
      # The same write parts the machines in frame 48, cycle 0.
      48 -
      1 b
      """
    expect desync() == disagreement("one-shake", shortening: shortening)

    causes = """
      # Settings that differ: pad_line, sound_delay_lines
      # Cause 1: pad_line (0 in A, 9 in B)
      #   when    frame 48, cycle 0
      #   byte    0x0100 buttons
      #   writer  the pad hardware
      # Harmless on this recording: sound_delay_lines
      # Put back in B to agree: pad_line
      """
    expect desync("--save out") == disagreement("one-shake", causes, shortening)
  })
}
