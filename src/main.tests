// These tests run the real main on a simulated machine.
import server/scenarios { CommandResult, run_command, write_file }

fn with_tool(scene: fn()) {
  files: List<(Str, [u8])> = [
    ("shake.rec", "# Shakes the sky while a chime sounds.\n20 -\n3 left\n3 right\n24 -\n90 b+a\n"),
    ("quiet.rec", "120 -\n"),
    ("standard", ""),
    ("late-sound", "sound_delay_lines = 3\n"),
    ("late-pad", "pad_line = 9\n"),
  ]
  scenarios.run(main, autostart: false, files: files, scene)
}

test "machines that differ only in cosmetic memory agree" with scenarios {
  with_tool(() => {
    expect run_command("quiet.rec standard late-sound") == CommandResult {
      stdout: """
        # The machines agree after every frame: 120 frames, 0:00:02 of play.
        #
        # Checked 120 frames. A checksum tree took in 5.7 of 65,536 bytes a frame, on average.

        """,
    }
  })
}

test "reports a device's write" with scenarios {
  with_tool(() => {
    result = run_command("shake.rec standard late-pad")
    expect result.exit_code == 1
    expect result.stdout.starts_with("""
      # The machines disagree in frame 20, 0:00:00 into play.
      #
      # First difference: cycle 0, on line 0
      #   part    pad
      #   byte    0x0100 buttons
      #   before  0x00 in both, and every other compared byte matches
      #   after   0x01 in A, 0x00 in B
      #   writer  the pad hardware
      #
      # When the frame ends:
      """)
  })
}

const shake_report: Str = embed "../test/shake.out"

test "reports a difference that heals, and then the one that lasts" with scenarios {
  with_tool(() => {
    expect run_command("shake.rec standard late-sound")
      == CommandResult { exit_code: 1, stdout: shake_report }
  })
}

test "the output is a recording, which parts the machines again" with scenarios {
  with_tool(() => {
    write_file("short.rec", run_command("shake.rec standard late-pad").stdout)
    again = run_command("short.rec standard late-pad --effort 0")
    expect again.exit_code == 1 and again.stdout.starts_with("# The machines disagree in frame 1,")
    expect again.stdout.ends_with("# A larger --effort may shorten it further.\n1 -\n1 left\n")
  })
}

test "--cosmetic leaves more bytes out" with scenarios {
  with_tool(() => {
    report = run_command("shake.rec standard late-sound --cosmetic processor").stdout
    expect report.contains("byte    0x1003 star_x+1") and report.contains("`store star_x+1`")
    expect run_command("shake.rec standard late-pad --cosmetic 0-0xfff --cosmetic ram").exit_code
      == 0
  })
}

test "each difference has its own part and writer, and each machine its instruction"
    with scenarios {
  with_tool(() => {
    write_file("slow", "multiply_cycles = 5\nsound_fade_lines = 10\n")
    expect run_command("quiet.rec standard slow --cosmetic processor").stdout.starts_with("""
      # The machines disagree in frame 46, 0:00:00 into play.
      #
      # First difference: cycle 39, on line 1
      #   part    ram
      #   byte    0x100c score+0
      #   before  0x00 in both, and every other compared byte matches
      #   after   0x05 in A, 0x00 in B
      #   writer  in A, `store score` at game.asm:101, in caught; in B, `add score` at game.asm:100, in caught
      #
      # That one is gone after cycle 40.
      # The difference that lasts: cycle 352, on line 11
      #   part    sound
      #   byte    0x0301 sound_volume
      #   before  0x0f in both, and every other compared byte matches
      #   after   0x0f in A, 0x0e in B
      #   writer  the sound hardware
      #
      """)
  })
}

fn trouble(message: Str) -> CommandResult {
  CommandResult { exit_code: 2, stderr: "desync: {message}\n" }
}

test "says what's wrong with its input" with scenarios {
  with_tool(() => {
    write_file("bad", "\n1 up")
    expect run_command("bad standard standard")
      == trouble("bad:2: there's no button `up`, only left, right, a and b")
    expect run_command("quiet.rec standard bad") == trouble("bad:2: expected NAME = NUMBER")
    write_file("binary", concat(["1 up\n# ", [0xff]]))
    expect run_command("binary standard standard") == trouble("binary: it isn't UTF-8 text")
    expect run_command("quiet.rec x standard") == trouble("x: no such file or folder")
    expect run_command("quiet.rec standard standard --cosmetic sky")
      == trouble("--cosmetic: `sky` isn't a part, a name, an address or FIRST-LAST")
    expect run_command("quiet.rec standard").exit_code == 2
  })
}

test "a comment doesn't swallow lines that end with CR alone" with scenarios {
  with_tool(() => {
    problem = "a line has to end with LF or CR LF, and not CR alone"
    write_file("cr.rec", "# From an old editor.\r20 -\r3 left\r")
    expect run_command("cr.rec standard late-pad") == trouble("cr.rec:1: {problem}")
    write_file("cr.timing", "# The pad is late.\rpad_line = 9\r")
    expect run_command("shake.rec standard cr.timing") == trouble("cr.timing:1: {problem}")
  })
}
