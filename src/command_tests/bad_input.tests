// Input that's refused, with exit code 2.
import server/scenarios { CommandResult, run_command, write_file }
import ../main {
  desync, disk_snapshot, late_pad, quiet_play, shake_play, standard, trouble, with_input,
}

test "says what's wrong with its input" with scenarios {
  with_input(quiet_play, standard, standard, () => {
    write_file("bad", "\n1 up")
    expect run_command("bad a.timing b.timing")
      == trouble("bad:2: there's no button `up`, only left, right, a and b")
    expect run_command("play.rec a.timing bad") == trouble("bad:2: expected NAME = NUMBER")
    write_file("binary", concat(["1 up\n# ", [0xff]]))
    expect run_command("binary a.timing b.timing") == trouble("binary: it isn't UTF-8 text")
    expect run_command("play.rec x b.timing") == trouble("x: no such file or folder")
    expect desync("--cosmetic sky")
      == trouble("--cosmetic: `sky` isn't a part, a name, an address or FIRST-LAST")
    expect run_command("play.rec a.timing").exit_code == 2
  })
}

test "refuses a recording that has no frames, and saves nothing" with scenarios {
  recording =
    each("", "# The machines agree after every frame: 220 frames, 0:00:03 of play.\n\n0 left\n")
  options = each("", "--causes", "--save new/out")
  with_input(recording, standard, late_pad, () => {
    before = disk_snapshot()
    expect desync(options) == trouble("play.rec: the recording has no frames")
    expect disk_snapshot() == before
  })
}

test "a comment doesn't swallow lines that end with CR alone" with scenarios {
  with_input(shake_play, standard, late_pad, () => {
    problem = "a line has to end with LF or CR LF, and not CR alone"
    write_file("cr.rec", "# From an old editor.\r20 -\r3 left\r")
    expect run_command("cr.rec a.timing b.timing") == trouble("cr.rec:1: {problem}")
    write_file("cr.timing", "# The pad is late.\rpad_line = 9\r")
    expect run_command("play.rec a.timing cr.timing") == trouble("cr.timing:1: {problem}")
    write_file("play.rec", "5 -\n# An old editor.\r3 left\n")
    expect desync() == trouble("play.rec:2: {problem}")
  })
}

test "refuses a setting that's given twice, even with the same value" with scenarios {
  with_input("5 -\n", standard, "pad_line = 9\n\npad_line = 9\n", () => {
    expect desync() == trouble("b.timing:3: pad_line is set twice")
  })
}

test "a bad --lead-in is refused as a bad --effort is" with scenarios {
  value = each("soon", "-1", "1.5", "1,200", "9".repeat(17), "9".repeat(20))
  with_input("3 -\n1 left\n", standard, late_pad, () => {
    refusal = desync("--effort {value}").stderr
    expect refusal.contains("--effort")
    expect desync("--lead-in {value}")
      == CommandResult { exit_code: 2, stderr: refusal.replace("--effort", "--lead-in") }
  })
}

test "bad input creates nothing" with scenarios {
  with_input(shake_play, standard, late_pad, () => {
    write_file("bad", "1 up")
    before = disk_snapshot()
    for input in [
      "bad a.timing b.timing",
      "play.rec bad b.timing",
      "play.rec a.timing missing",
      "play.rec a.timing b.timing --cosmetic sky",
      "play.rec a.timing b.timing --effort x",
      "play.rec a.timing b.timing --lead-in x",
    ] {
      expect run_command("{input} --save new/out").exit_code == 2
    }

    expect disk_snapshot() == before
  })
}
