// --lead-in: when it's kept, when it's added, and when it's left out.
import server/scenarios { CommandResult, run_command, write_file }
import ../main { desync, disagreement, late_pad, late_sound, quick_fade, standard, with_input }

test "--lead-in does nothing if the machines agree" with scenarios {
  with_input("20 right+a\n200 -\n", standard, late_sound, () => {
    expect desync("--lead-in 60") == CommandResult {
      stdout: """
        # The machines agree after every frame: 220 frames, 0:00:03 of play.
        #
        # Checked 220 frames. A checksum tree took in 5.6 of 65,536 bytes a frame, on average.

        """,
    }
  })
}

test "--lead-in joins an idle first line, and its frames are counted" with scenarios {
  with_input("1500 -\n20 right\n40 -\n", standard, late_pad, () => {
    expect desync("--lead-in 1200") == disagreement("late-press", shortening: """
      # Shortened from 1,560 frames to 1,201.
      # The same write parts the machines in frame 1,200, cycle 0.
      1200 -
      1 right
      """)
  })
}

test "--lead-in keeps the idle frames that my recording begins with" with scenarios {
  with_input("50 -\n1 b\n2 -\n", standard, late_pad, () => {
    expect desync("--lead-in 50") == disagreement("shake-ends", shortening: """
      # Shortened from 53 frames to 52.
      # The same write parts the machines in frame 51, cycle 0.
      50 -
      1 b
      1 -
      """)
  })
}

test "if the machines part within a lead-in that's kept, nothing follows it" with scenarios {
  with_input("200 -\n", standard, quick_fade, () => {
    expect desync("--lead-in 120") == disagreement("idle-chime", shortening: """
      # Shortened from 200 frames to 120.
      # The same write parts the machines in frame 47, cycle 0.
      120 -
      """)
  })
}

test "--lead-in leaves a recording that has enough idle frames" with scenarios {
  with_input("20 right+a\n200 -\n", standard, quick_fade, () => {
    expect desync("--lead-in 3") == disagreement("dash", shortening: """
      # Shortened from 220 frames to 14.
      # The same write parts the machines in frame 13, cycle 0.
      4 -
      8 right+a
      2 -
      """)
  })
}

test "--lead-in goes before a first press, and needs no effort" with scenarios {
  with_input("3 a\n1 left\n200 -\n", standard, late_pad, () => {
    expect desync("--effort 0 --cosmetic speed --lead-in 10")
      == disagreement("early-press", shortening: """
        # Shortened from 204 frames to 14.
        # The same write parts the machines in frame 13, cycle 0.
        # A larger --effort may shorten it further.
        10 -
        3 a
        1 left
        """)
  })
}

test "says why a lead-in is left out, and changes nothing else" with scenarios {
  (recording, lead_in, reason) = each(
    ("3 -\n1 left\n", 4, "the recording would be longer than the original"),
    ("3 -\n200 left\n", 120, "another write would part the machines first"),
  )
  with_input(recording, standard, late_pad + quick_fade, () => {
    without = desync().stdout
    expect desync("--lead-in {lead_in}") == CommandResult {
      exit_code: 1,
      stdout: without.replace("\n1 -\n", "\n# No lead-in was added, since {reason}.\n1 -\n"),
    }
  })
}

test "a lead-in that I didn't have still never makes the recording longer" with scenarios {
  with_input("1 -\n1 right\n", standard, late_pad, () => {
    expect desync("--lead-in 120") == disagreement("one-press", shortening: """
      # Shortened from 2 frames to 2.
      # The same write parts the machines in frame 1, cycle 0.
      # No lead-in was added, since the recording would be longer than the original.
      1 -
      1 right
      """)
  })
}

test "a lead-in is left out if another write would part the machines first" with scenarios {
  with_input("3 -\n200 left\n", standard, late_pad + quick_fade, () => {
    expect desync("--lead-in 120") == disagreement("held-press", shortening: """
      # Shortened from 203 frames to 2.
      # The same write parts the machines in frame 1, cycle 0.
      # No lead-in was added, since another write would part the machines first.
      1 -
      1 left
      """)
  })
}

test "the output still parts the machines if they'd agree with the lead-in" with scenarios {
  with_input("20 right+a\n200 -\n", standard, quick_fade, () => {
    result = desync("--lead-in 20")
    expect result == disagreement("dash", shortening: """
      # Shortened from 220 frames to 14.
      # The same write parts the machines in frame 13, cycle 0.
      # No lead-in was added, since the machines would agree.
      4 -
      8 right+a
      2 -
      """)
    write_file("short.rec", result.stdout)
    expect run_command("short.rec a.timing b.timing").exit_code == 1
  })
}

test "a lead-in is left out if a harmless setting would part the machines" with scenarios {
  with_input("1 b\n47 -\n1 b\n10 -\n", standard, late_pad + late_sound, () => {
    expect desync("--effort 0 --lead-in 3") == disagreement("two-shakes", shortening: """
      # Shortened from 59 frames to 49.
      # The same write parts the machines in frame 48, cycle 0.
      # A larger --effort may shorten it further.
      # No lead-in was added, since other settings would part the machines.
      1 b
      47 -
      1 b
      """)
  })
}
