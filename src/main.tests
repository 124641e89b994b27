// These tests run the real main on a simulated machine.
import server/scenarios {
  CommandResult, check_concurrent, main_host, read_file, run_command, write_file,
}

const quiet_play = "120 -\n"
const shake_play = "# Shakes the sky while a chime sounds.\n20 -\n3 left\n3 right\n24 -\n90 b+a\n"
const long_play = "15 left\n30 -\n10 left\n852 -\n60 -\n"

const standard = ""
const late_pad = "pad_line = 9\n"
const late_sound = "sound_delay_lines = 3\n"
const quick_fade = "sound_fade_lines = 63\n"
const three_settings = "timer_reload_cycles = 32\n" + quick_fade + late_sound

// Runs a scene on a disk that has play.rec, a.timing and b.timing.
fn with_input(recording: Str, timing_a: Str, timing_b: Str, scene: fn()) {
  files: List<(Str, [u8])> = [
    ("play.rec", recording),
    ("a.timing", timing_a),
    ("b.timing", timing_b),
  ]
  scenarios.run(main, autostart: false, files: files, scene)
}

// Runs the command on those three files.
fn desync(options: Str = "") -> CommandResult {
  run_command("play.rec a.timing b.timing {options}")
}

const reports = embed "../test/reports/"

// The whole result of a run in which the machines disagree. A test gives the sections that it's
// about, and all the rest of the output is in test/reports/NAME.out.
fn disagreement(name: Str, causes: Str = "", shortening: Str = "") -> CommandResult {
  file = reports.first_where(file => file.0 == "{name}.out") else panic("no such report")
  rest = file.1.utf8() else panic("the report isn't text")
  at = rest.find_bytes("#\n# Shortened") else rest.size
  CommandResult {
    exit_code: 1,
    stdout: "{rest[..at]}{as_section(causes)}{rest[at..]}{as_section(shortening)}",
  }
}

fn as_section(lines: Str) -> Text {
  if lines.is_empty() { "" } else { "#\n{lines}\n" }
}

test "machines that differ only in cosmetic memory agree" with scenarios {
  with_input(quiet_play, standard, late_sound, () => {
    expect desync() == CommandResult {
      stdout: """
        # The machines agree after every frame: 120 frames, 0:00:02 of play.
        #
        # Checked 120 frames. A checksum tree took in 5.7 of 65,536 bytes a frame, on average.

        """,
    }
  })
}

test "reports a device's write" with scenarios {
  with_input(shake_play, standard, late_pad, () => {
    result = desync()
    expect result.exit_code == 1
    expect result.stdout.starts_with("""
      # The machines disagree in frame 20, 0:00:00 into play.
      #
      # First difference: cycle 0, on line 0
      #   part    pad
      #   byte    0x0100 buttons
      #   before  0x00 in both, and every other compared byte matches
      #   after   0x01 in A, 0x00 in B
      #   writer  the pad hardware
      #
      # When the frame ends:
      """)
  })
}

test "reports a difference that heals, and then the one that lasts" with scenarios {
  with_input(shake_play, standard, late_sound, () => { expect desync() == disagreement("shake") })
}

test "the output is a recording, which parts the machines again" with scenarios {
  with_input(shake_play, standard, late_pad, () => {
    write_file("short.rec", desync().stdout)
    again = run_command("short.rec a.timing b.timing --effort 0")
    expect again.exit_code == 1 and again.stdout.starts_with("# The machines disagree in frame 1,")
    expect again.stdout.ends_with("# A larger --effort may shorten it further.\n1 -\n1 left\n")
  })
}

test "--cosmetic leaves more bytes out" with scenarios {
  with_input(shake_play, standard, late_sound, () => {
    report = desync("--cosmetic processor").stdout
    expect report.contains("byte    0x1003 star_x+1") and report.contains("`store star_x+1`")

    write_file("b.timing", late_pad)
    expect desync("--cosmetic 0-0xfff --cosmetic ram").exit_code == 0
  })
}

test "each difference has its own part and writer, and each machine its instruction"
    with scenarios {
  with_input(quiet_play, standard, "multiply_cycles = 5\nsound_fade_lines = 10\n", () => {
    expect desync("--cosmetic processor").stdout.starts_with("""
      # The machines disagree in frame 46, 0:00:00 into play.
      #
      # First difference: cycle 39, on line 1
      #   part    ram
      #   byte    0x100c score+0
      #   before  0x00 in both, and every other compared byte matches
      #   after   0x05 in A, 0x00 in B
      #   writer  in A, `store score` at game.asm:101, in caught; in B, `add score` at game.asm:100, in caught
      #
      # That one is gone after cycle 40.
      # The difference that lasts: cycle 352, on line 11
      #   part    sound
      #   byte    0x0301 sound_volume
      #   before  0x0f in both, and every other compared byte matches
      #   after   0x0f in A, 0x0e in B
      #   writer  the sound hardware
      #
      """)
  })
}

fn trouble(message: Str) -> CommandResult {
  CommandResult { exit_code: 2, stderr: "desync: {message}\n" }
}

test "says what's wrong with its input" with scenarios {
  with_input(quiet_play, standard, standard, () => {
    write_file("bad", "\n1 up")
    expect run_command("bad a.timing b.timing")
      == trouble("bad:2: there's no button `up`, only left, right, a and b")
    expect run_command("play.rec a.timing bad") == trouble("bad:2: expected NAME = NUMBER")
    write_file("binary", concat(["1 up\n# ", [0xff]]))
    expect run_command("binary a.timing b.timing") == trouble("binary: it isn't UTF-8 text")
    expect run_command("play.rec x b.timing") == trouble("x: no such file or folder")
    expect desync("--cosmetic sky")
      == trouble("--cosmetic: `sky` isn't a part, a name, an address or FIRST-LAST")
    expect run_command("play.rec a.timing").exit_code == 2
  })
}

test "refuses a recording that has no frames, and saves nothing" with scenarios {
  recording =
    each("", "# The machines agree after every frame: 220 frames, 0:00:03 of play.\n\n0 left\n")
  options = each("", "--causes", "--save new/out")
  with_input(recording, standard, late_pad, () => {
    before = disk_snapshot()
    expect desync("{options}") == trouble("play.rec: the recording has no frames")
    expect disk_snapshot() == before
  })
}

test "a comment doesn't swallow lines that end with CR alone" with scenarios {
  with_input(shake_play, standard, late_pad, () => {
    problem = "a line has to end with LF or CR LF, and not CR alone"
    write_file("cr.rec", "# From an old editor.\r20 -\r3 left\r")
    expect run_command("cr.rec a.timing b.timing") == trouble("cr.rec:1: {problem}")
    write_file("cr.timing", "# The pad is late.\rpad_line = 9\r")
    expect run_command("play.rec a.timing cr.timing") == trouble("cr.timing:1: {problem}")
  })
}

test "--causes lists each cause that isn't cosmetic, earliest first" with scenarios {
  with_input(long_play, standard, three_settings, () => {
    expect desync("--causes") == disagreement("chime-fades", causes: """
      # Settings that differ: timer_reload_cycles, sound_fade_lines, sound_delay_lines
      # Cause 1: sound_fade_lines (64 in A, 63 in B)
      #   when    frame 469, cycle 0
      #   byte    0x0301 sound_volume
      #   writer  the sound hardware
      # Cause 2: timer_reload_cycles (4 in A, 32 in B)
      #   when    frame 906, cycle 56
      #   byte    0x0000 cpu_a
      #   writer  `load timer_count` at game.asm:111, in new_star
      # Harmless on this recording: sound_delay_lines
      # Put back in B to agree: timer_reload_cycles, sound_fade_lines
      """)

    expect desync("--causes --cosmetic sound --effort 0")
      == disagreement("timer-reloads", causes: """
        # Settings that differ: timer_reload_cycles, sound_fade_lines, sound_delay_lines
        # Cause 1: timer_reload_cycles (4 in A, 32 in B)
        #   when    frame 906, cycle 56
        #   byte    0x0000 cpu_a
        #   writer  `load timer_count` at game.asm:111, in new_star
        # Harmless on this recording: sound_fade_lines, sound_delay_lines
        # Put back in B to agree: timer_reload_cycles
        """)
  })
}

test "--causes clears a harmless write that the report blames" with scenarios {
  with_input("46 -\n1 left\n", "pad_line = 1\n", "pad_line = 63\nsound_fade_lines = 10\n", () => {
    expect desync("--causes") == disagreement("harmless-pad", causes: """
      # Settings that differ: pad_line, sound_fade_lines
      # Cause 1: sound_fade_lines (64 in A, 10 in B)
      #   when    frame 46, cycle 352
      #   byte    0x0301 sound_volume
      #   writer  the sound hardware
      # Harmless on this recording: pad_line
      # Put back in B to agree: sound_fade_lines
      """)
  })
}

test "two settings may be a cause only together" with scenarios {
  with_input(long_play, standard, "multiply_cycles = 3\ntimer_reload_cycles = 24\n", () => {
    expect desync("--causes --effort 0") == disagreement("two-settings", causes: """
      # Settings that differ: multiply_cycles, timer_reload_cycles
      # Cause 1: multiply_cycles (4 in A, 3 in B), timer_reload_cycles (4 in A, 24 in B)
      #   when    frame 906, cycle 44
      #   byte    0x0004 cpu_stall
      #   writer  `mul #5` at game.asm:99, in caught
      # Harmless on this recording: none
      # Put back in B to agree: multiply_cycles
      """)
  })
}

test "--causes prints its section even if the timings are the same" with scenarios {
  with_input(quiet_play, late_pad, late_pad, () => {
    expect desync("--causes") == CommandResult {
      stdout: desync().stdout + """
        #
        # Settings that differ: none
        # Harmless on this recording: none
        # Put back in B to agree: none

        """,
    }
  })
}

test "a cause gives the difference that lasts, and not one that heals" with scenarios {
  with_input(shake_play, standard, late_sound, () => {
    expect desync("--causes") == disagreement("shake", causes: """
      # Settings that differ: sound_delay_lines
      # Cause 1: sound_delay_lines (0 in A, 3 in B)
      #   when    frame 51, cycle 18
      #   byte    0x0000 cpu_a
      #   writer  `load samples+8` at game.asm:74, in shake
      # Harmless on this recording: none
      # Put back in B to agree: sound_delay_lines
      """)
  })
}

test "--save writes files that repeat a cause and make the repair" with scenarios {
  with_input(
    long_play,
    "multiply_cycles = 3\ntimer_reload_cycles = 24\n",
    "timer_reload_cycles = 25\nsound_fade_lines = 63\n",
    () => {
      expect desync("--save out --effort 0") == disagreement("chime-fades-no-effort", causes: """
        # Settings that differ: multiply_cycles, timer_reload_cycles, sound_fade_lines
        # Cause 1: sound_fade_lines (64 in A, 63 in B)
        #   when    frame 469, cycle 0
        #   byte    0x0301 sound_volume
        #   writer  the sound hardware
        # Cause 2: multiply_cycles (3 in A, 4 in B)
        #   when    frame 906, cycle 44
        #   byte    0x0004 cpu_stall
        #   writer  `mul #5` at game.asm:99, in caught
        # Harmless on this recording: timer_reload_cycles
        # Put back in B to agree: sound_fade_lines
        """)

      expect run_command("out/cause-2.rec a.timing out/cause-2.timing --effort 0")
        == disagreement("saved-cause", shortening: """
          # Shortened from 907 frames to 907.
          # The same write parts the machines in frame 906, cycle 44.
          # A larger --effort may shorten it further.
          15 left
          30 -
          10 left
          852 -
          """)

      expect run_command("play.rec a.timing out/repaired.timing --causes") == CommandResult {
        stdout: """
          # The machines agree after every frame: 967 frames, 0:00:16 of play.
          #
          # Checked 967 frames. A checksum tree took in 5.3 of 65,536 bytes a frame, on average.
          #
          # Settings that differ: multiply_cycles, timer_reload_cycles
          # Cause 1: multiply_cycles (3 in A, 4 in B)
          #   when    frame 906, cycle 44
          #   byte    0x0004 cpu_stall
          #   writer  `mul #5` at game.asm:99, in caught
          # Harmless on this recording: timer_reload_cycles
          # Put back in B to agree: none

          """,
      }

      expect desync("--save out") == trouble("out: it already exists")
    },
  )
}

data DiskSnapshot { files: Map<Text, List<u8>>, folders: Map<Text, Bool> }

fn disk_snapshot() -> DiskSnapshot {
  main_host().edit_disk(disk => DiskSnapshot { files: disk.files, folders: disk.folders })
}

fn names_in(folder: Str) -> List<Text> {
  disk_snapshot().files
    .keys()
    .filter_map(path => path.strip_prefix(folder).map(name => "{name}"))
    .sorted()
}

fn timing_text(reload: Int, fade: Int, delay: Int) -> Text {
  """
    multiply_cycles = 4
    pad_line = 0
    timer_reload_cycles = {reload}
    timer_rest_lines = 0
    video_lock_cycles = 8
    sound_fade_lines = {fade}
    sound_delay_lines = {delay}

    """
}

test "--save writes each mix and the repair in full, and nothing else" with scenarios {
  with_input(long_play, standard, three_settings, () => {
    expect desync("--save bugs/new/out") == desync("--causes")
    expect names_in("bugs/new/out/")
      == ["cause-1.rec", "cause-1.timing", "cause-2.rec", "cause-2.timing", "repaired.timing"]
    expect read_file("bugs/new/out/cause-1.timing") == timing_text(4, 63, 0)
    expect read_file("bugs/new/out/cause-2.timing") == timing_text(32, 64, 0)
    expect read_file("bugs/new/out/repaired.timing") == timing_text(4, 64, 3)
  })
}

test "a saved recording is what the command prints for its mix" with scenarios {
  options = each(
    "",
    "--effort 0",
    "--effort 3000",
    "--cosmetic processor --cosmetic 0x301",
    "--lead-in 60",
    "--effort 0 --lead-in 100",
  )
  with_input(long_play, standard, three_settings, () => {
    expect desync("--causes --save out {options}").exit_code == 1
    for cause in ["out/cause-1", "out/cause-2"] {
      expect read_file("{cause}.rec")
        == run_command("play.rec a.timing {cause}.timing {options}").stdout
    }
  })
}

test "the repaired timing is saved even if there's nothing to repair" with scenarios {
  with_input(quiet_play, standard, late_sound, () => {
    expect desync("--save out").exit_code == 0
    expect names_in("out/") == ["repaired.timing"]
    expect read_file("out/repaired.timing") == timing_text(4, 64, 3)
  })
}

test "--save refuses a file or a folder that's there, and changes nothing" with scenarios {
  with_input(shake_play, standard, late_pad, () => {
    write_file("mine/repaired.timing", "pad_line = 1\n")
    before = disk_snapshot()
    for place in ["mine", "mine/", "mine/repaired.timing", "play.rec", "."] {
      expect desync("--save {place}") == trouble("{place}: it already exists")
    }

    expect disk_snapshot() == before
  })
}

test "--save says that a folder before `..` is missing" with scenarios {
  with_input("1 -\n1 right\n", standard, late_pad, () => {
    expect desync("--save new/../x") == trouble("new/../x: no such file or folder")
  })
}

// Where the system ends up if it follows a path.
type Destination = existing_folder | new_folder(Text) | nowhere

// Follows names from `old/old/old`, on a disk where just the folders named `old` are there.
fn destination_of(names: [Str]) -> Destination {
  var folders: List<Str> = ["old", "old", "old"]
  for name in names {
    match name {
      "." => {}
      ".." => if folders.pop() != "old" { return :nowhere }
      else => folders.push(name)
    }
  }

  if folders.all(name => name == "old") { :existing_folder } else { :new_folder(folders.join("/")) }
}

fn expect_refusal_to_save(path: Str, problem: Str) {
  before = disk_snapshot()
  shown = path.replace("/./", "/").replace("/./", "/")  // As in every message about a path.
  expect desync("--save {path}") == trouble("{shown}: {problem}")
  expect disk_snapshot() == before
}

test "--save follows any path as the system does" with scenarios {
  set_time_limit(120s)
  var names = List<Str>()
  for _ in 0..each(1..4) { names.push(each("new", "..", ".")) }
  if each(false, true) { names.extend(["x", "y"]) }
  path = "old/old/old/{names.join("/")}"

  with_input("1 -\n1 right\n", standard, late_pad, () => {
    write_file("old/old/old/file", "")
    match destination_of(names) {
      :existing_folder => expect_refusal_to_save(path, "it already exists")
      :nowhere => expect_refusal_to_save(path, "no such file or folder")
      :new_folder(folder) => {
        expect desync("--save {path}") == desync("--causes")
        expect names_in("{folder}/") == ["cause-1.rec", "cause-1.timing", "repaired.timing"]
      }
    }
  })
}

test "bad input creates nothing" with scenarios {
  with_input(shake_play, standard, late_pad, () => {
    write_file("bad", "1 up")
    before = disk_snapshot()
    for input in [
      "bad a.timing b.timing",
      "play.rec bad b.timing",
      "play.rec a.timing missing",
      "play.rec a.timing b.timing --cosmetic sky",
      "play.rec a.timing b.timing --effort x",
      "play.rec a.timing b.timing --lead-in x",
    ] {
      expect run_command("{input} --save new/out").exit_code == 2
    }

    expect disk_snapshot() == before
  })
}

test "names a file that can't be written" with scenarios {
  name = each("out/repaired.timing", "out/cause-1.timing", "out/cause-1.rec")
  with_input(shake_play, standard, late_pad, () => {
    main_host().edit_disk(disk => { disk.denied = [name] })
    expect desync("--save out") == trouble("{name}: access is denied")
  })
}

test "of two runs that save to one folder at once, only one does" with scenarios {
  with_input(shake_play, standard, late_pad, () => {
    write_file("quiet.rec", quiet_play)
    write_file("late-sound.timing", late_sound)
    check_concurrent(
      "play.rec a.timing b.timing --save new/out",
      "quiet.rec a.timing late-sound.timing --save new/out",
    )
  })
}

test "--lead-in joins an idle first line, and its frames are counted" with scenarios {
  with_input("1500 -\n20 right\n40 -\n", standard, late_pad, () => {
    expect desync("--lead-in 1200") == disagreement("late-press", shortening: """
      # Shortened from 1,560 frames to 1,201.
      # The same write parts the machines in frame 1,200, cycle 0.
      1200 -
      1 right
      """)
  })
}

test "--lead-in goes before a first press, and needs no effort" with scenarios {
  with_input("3 a\n1 left\n200 -\n", standard, late_pad, () => {
    expect desync("--effort 0 --cosmetic speed --lead-in 10")
      == disagreement("early-press", shortening: """
        # Shortened from 204 frames to 14.
        # The same write parts the machines in frame 13, cycle 0.
        # A larger --effort may shorten it further.
        10 -
        3 a
        1 left
        """)
  })
}

test "--lead-in leaves a recording that has enough idle frames" with scenarios {
  with_input("20 right+a\n200 -\n", standard, quick_fade, () => {
    expect desync("--lead-in 3") == disagreement("dash", shortening: """
      # Shortened from 220 frames to 14.
      # The same write parts the machines in frame 13, cycle 0.
      4 -
      8 right+a
      2 -
      """)
  })
}

test "--lead-in does nothing if the machines agree" with scenarios {
  with_input("20 right+a\n200 -\n", standard, late_sound, () => {
    expect desync("--lead-in 60") == CommandResult {
      stdout: """
        # The machines agree after every frame: 220 frames, 0:00:03 of play.
        #
        # Checked 220 frames. A checksum tree took in 5.6 of 65,536 bytes a frame, on average.

        """,
    }
  })
}

test "--save gives each cause's recording the lead-in" with scenarios {
  with_input("20 right+a\n200 -\n", standard, quick_fade + late_sound, () => {
    expect desync("--lead-in 6 --save out")
      == disagreement(
        "dash",
        causes: """
          # Settings that differ: sound_fade_lines, sound_delay_lines
          # Cause 1: sound_fade_lines (64 in A, 63 in B)
          #   when    frame 13, cycle 0
          #   byte    0x0301 sound_volume
          #   writer  the sound hardware
          # Harmless on this recording: sound_delay_lines
          # Put back in B to agree: sound_fade_lines
          """,
        shortening: """
          # Shortened from 220 frames to 16.
          # The same write parts the machines in frame 15, cycle 0.
          6 -
          8 right+a
          2 -
          """,
      )

    expect run_command("out/cause-1.rec a.timing out/cause-1.timing --effort 0")
      == disagreement("dash-after-lead-in", shortening: """
        # Shortened from 16 frames to 16.
        # The same write parts the machines in frame 15, cycle 0.
        # A larger --effort may shorten it further.
        6 -
        8 right+a
        2 -
        """)
  })
}

test "a cause's cycle is written as the report's is" with scenarios {
  with_input("10 -\n", "timer_rest_lines = 40\n", "timer_rest_lines = 62\n", () => {
    expect desync("--lead-in 0 --causes") == disagreement("timer-rests", causes: """
      # Settings that differ: timer_rest_lines
      # Cause 1: timer_rest_lines (40 in A, 62 in B)
      #   when    frame 0, cycle 1280
      #   byte    0x0200 timer_count
      #   writer  the timer hardware
      # Harmless on this recording: none
      # Put back in B to agree: timer_rest_lines
      """)
  })
}

test "a bad --lead-in is refused as a bad --effort is" with scenarios {
  value = each("soon", "-1", "1.5", "1,200", "9".repeat(17), "9".repeat(20))
  with_input("3 -\n1 left\n", standard, late_pad, () => {
    refusal = desync("--effort {value}").stderr
    expect refusal.contains("--effort")
    expect desync("--lead-in {value}")
      == CommandResult { exit_code: 2, stderr: refusal.replace("--effort", "--lead-in") }
  })
}

test "says why a lead-in is left out, and changes nothing else" with scenarios {
  (recording, lead_in, reason) = each(
    ("3 -\n1 left\n", 4, "the recording would be longer than the original"),
    ("3 -\n200 left\n", 120, "another write would part the machines first"),
  )
  with_input(recording, standard, late_pad + quick_fade, () => {
    without = desync().stdout
    expect desync("--lead-in {lead_in}") == CommandResult {
      exit_code: 1,
      stdout: without.replace("\n1 -\n", "\n# No lead-in was added, since {reason}.\n1 -\n"),
    }
  })
}

test "the output still parts the machines if they'd agree with the lead-in" with scenarios {
  with_input("20 right+a\n200 -\n", standard, quick_fade, () => {
    output = desync("--lead-in 20").stdout
    expect output.ends_with("""
      # Shortened from 220 frames to 14.
      # The same write parts the machines in frame 13, cycle 0.
      # No lead-in was added, since the machines would agree.
      4 -
      8 right+a
      2 -

      """)
    write_file("short.rec", output)
    expect run_command("short.rec a.timing b.timing").exit_code == 1
  })
}

test "shortening doesn't let a harmless setting part the machines" with scenarios {
  with_input("48 -\n1 b\n2 -\n", standard, late_pad + late_sound, () => {
    shortening = """
      # Shortened from 51 frames to 49.
      # The same write parts the machines in frame 48, cycle 0.
      48 -
      1 b
      """
    expect desync() == disagreement("one-shake", shortening: shortening)

    causes = """
      # Settings that differ: pad_line, sound_delay_lines
      # Cause 1: pad_line (0 in A, 9 in B)
      #   when    frame 48, cycle 0
      #   byte    0x0100 buttons
      #   writer  the pad hardware
      # Harmless on this recording: sound_delay_lines
      # Put back in B to agree: pad_line
      """
    expect desync("--save out") == disagreement("one-shake", causes, shortening)
  })
}

test "a lead-in is left out if a harmless setting would part the machines" with scenarios {
  with_input("1 b\n47 -\n1 b\n10 -\n", standard, late_pad + late_sound, () => {
    expect desync("--effort 0 --lead-in 3") == disagreement("two-shakes", shortening: """
      # Shortened from 59 frames to 49.
      # The same write parts the machines in frame 48, cycle 0.
      # A larger --effort may shorten it further.
      # No lead-in was added, since other settings would part the machines.
      1 b
      47 -
      1 b
      """)
  })
}

test "--lead-in keeps the idle frames that my recording begins with" with scenarios {
  with_input("50 -\n1 b\n2 -\n", standard, late_pad, () => {
    expect desync("--lead-in 50") == disagreement("shake-ends", shortening: """
      # Shortened from 53 frames to 52.
      # The same write parts the machines in frame 51, cycle 0.
      50 -
      1 b
      1 -
      """)
  })
}

test "a lead-in that I didn't have still never makes the recording longer" with scenarios {
  with_input("1 -\n1 right\n", standard, late_pad, () => {
    expect desync("--lead-in 120") == disagreement("one-press", shortening: """
      # Shortened from 2 frames to 2.
      # The same write parts the machines in frame 1, cycle 0.
      # No lead-in was added, since the recording would be longer than the original.
      1 -
      1 right
      """)
  })
}
