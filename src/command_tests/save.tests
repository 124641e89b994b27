// --save: what's in the files, and then where they may go.
import server/scenarios {
  CommandResult, check_concurrent, main_host, read_file, run_command, write_file,
}
import ../main {
  desync, disagreement, disk_snapshot, late_pad, late_sound, long_play, quick_fade, quiet_play,
  shake_play, standard, three_settings, trouble, with_input,
}

fn names_in(folder: Str) -> List<Text> {
  disk_snapshot().files
    .keys()
    .filter_map(path => path.strip_prefix(folder).map(name => "{name}"))
    .sorted()
}

fn timing_text(reload: Int, fade: Int, delay: Int) -> Text {
  """
    multiply_cycles = 4
    pad_line = 0
    timer_reload_cycles = {reload}
    timer_rest_lines = 0
    video_lock_cycles = 8
    sound_fade_lines = {fade}
    sound_delay_lines = {delay}

    """
}

test "--save writes files that repeat a cause and make the repair" with scenarios {
  with_input(
    long_play,
    "multiply_cycles = 3\ntimer_reload_cycles = 24\n",
    "timer_reload_cycles = 25\nsound_fade_lines = 63\n",
    () => {
      expect desync("--save out --effort 0") == disagreement("chime-fades-no-effort", causes: """
        # Settings that differ: multiply_cycles, timer_reload_cycles, sound_fade_lines
        # Cause 1: sound_fade_lines (64 in A, 63 in B)
        #   when    frame 469, cycle 0
        #   byte    0x0301 sound_volume
        #   writer  the sound hardware
        # Cause 2: multiply_cycles (3 in A, 4 in B)
        #   when    frame 906, cycle 44
        #   byte    0x0004 cpu_stall
        #   writer  `mul #5` at game.asm:99, in caught
        # Harmless on this recording: timer_reload_cycles
        # Put back in B to agree: sound_fade_lines
        """)

      expect run_command("out/cause-2.rec a.timing out/cause-2.timing --effort 0")
        == disagreement("saved-cause", shortening: """
          # Shortened from 907 frames to 907.
          # The same write parts the machines in frame 906, cycle 44.
          # A larger --effort may shorten it further.
          15 left
          30 -
          10 left
          852 -
          """)

      expect run_command("play.rec a.timing out/repaired.timing --causes") == CommandResult {
        stdout: """
          # The machines agree after every frame: 967 frames, 0:00:16 of play.
          #
          # Checked 967 frames. A checksum tree took in 5.3 of 65,536 bytes a frame, on average.
          #
          # Settings that differ: multiply_cycles, timer_reload_cycles
          # Cause 1: multiply_cycles (3 in A, 4 in B)
          #   when    frame 906, cycle 44
          #   byte    0x0004 cpu_stall
          #   writer  `mul #5` at game.asm:99, in caught
          # Harmless on this recording: timer_reload_cycles
          # Put back in B to agree: none

          """,
      }

      expect desync("--save out") == trouble("out: it already exists")
    },
  )
}

test "--save writes each mix and the repair in full, and nothing else" with scenarios {
  with_input(long_play, standard, three_settings, () => {
    expect desync("--save bugs/new/out") == desync("--causes")
    expect names_in("bugs/new/out/")
      == ["cause-1.rec", "cause-1.timing", "cause-2.rec", "cause-2.timing", "repaired.timing"]
    expect read_file("bugs/new/out/cause-1.timing") == timing_text(4, 63, 0)
    expect read_file("bugs/new/out/cause-2.timing") == timing_text(32, 64, 0)
    expect read_file("bugs/new/out/repaired.timing") == timing_text(4, 64, 3)
  })
}

test "a saved recording is what the command prints for its mix" with scenarios {
  options = each(
    "",
    "--effort 0",
    "--effort 3000",
    "--cosmetic processor --cosmetic 0x301",
    "--lead-in 60",
    "--effort 0 --lead-in 100",
  )
  with_input(long_play, standard, three_settings, () => {
    expect desync("--causes --save out {options}").exit_code == 1
    for cause in ["out/cause-1", "out/cause-2"] {
      expect read_file("{cause}.rec")
        == run_command("play.rec a.timing {cause}.timing {options}").stdout
    }
  })
}

test "the repaired timing is saved even if there's nothing to repair" with scenarios {
  with_input(quiet_play, standard, late_sound, () => {
    expect desync("--save out").exit_code == 0
    expect names_in("out/") == ["repaired.timing"]
    expect read_file("out/repaired.timing") == timing_text(4, 64, 3)
  })
}

test "--save gives each cause's recording the lead-in" with scenarios {
  with_input("20 right+a\n200 -\n", standard, quick_fade + late_sound, () => {
    expect desync("--lead-in 6 --save out")
      == disagreement(
        "dash",
        causes: """
          # Settings that differ: sound_fade_lines, sound_delay_lines
          # Cause 1: sound_fade_lines (64 in A, 63 in B)
          #   when    frame 13, cycle 0
          #   byte    0x0301 sound_volume
          #   writer  the sound hardware
          # Harmless on this recording: sound_delay_lines
          # Put back in B to agree: sound_fade_lines
          """,
        shortening: """
          # Shortened from 220 frames to 16.
          # The same write parts the machines in frame 15, cycle 0.
          6 -
          8 right+a
          2 -
          """,
      )

    expect run_command("out/cause-1.rec a.timing out/cause-1.timing --effort 0")
      == disagreement("dash-after-lead-in", shortening: """
        # Shortened from 16 frames to 16.
        # The same write parts the machines in frame 15, cycle 0.
        # A larger --effort may shorten it further.
        6 -
        8 right+a
        2 -
        """)
  })
}

test "--save refuses a file or a folder that's there, and changes nothing" with scenarios {
  with_input(shake_play, standard, late_pad, () => {
    write_file("mine/repaired.timing", "pad_line = 1\n")
    before = disk_snapshot()
    for place in ["mine", "mine/", "mine/repaired.timing", "play.rec", "."] {
      expect desync("--save {place}") == trouble("{place}: it already exists")
    }

    expect disk_snapshot() == before
  })
}

test "--save says that a folder before `..` is missing" with scenarios {
  with_input("1 -\n1 right\n", standard, late_pad, () => {
    expect desync("--save new/../x") == trouble("new/../x: no such file or folder")
  })
}

// Where the system ends up if it follows a path.
type Destination = existing_folder | new_folder(Text) | nowhere

// Follows names from `old/old/old`, on a disk where just the folders named `old` are there.
fn destination_of(names: [Str]) -> Destination {
  var folders: List<Str> = ["old", "old", "old"]
  for name in names {
    match name {
      "." => {}
      ".." => if folders.pop() != "old" { return :nowhere }
      else => folders.push(name)
    }
  }

  if folders.all(name => name == "old") { :existing_folder } else { :new_folder(folders.join("/")) }
}

fn expect_refusal_to_save(path: Str, problem: Str) {
  before = disk_snapshot()
  shown = path.replace("/./", "/").replace("/./", "/")  // As in every message about a path.
  expect desync("--save {path}") == trouble("{shown}: {problem}")
  expect disk_snapshot() == before
}

test "--save follows any path as the system does" with scenarios {
  set_time_limit(120s)
  var names = List<Str>()
  for _ in 0..each(1..4) { names.push(each("new", "..", ".")) }
  if each(false, true) { names.extend(["x", "y"]) }
  path = "old/old/old/{names.join("/")}"

  with_input("1 -\n1 right\n", standard, late_pad, () => {
    write_file("old/old/old/file", "")
    match destination_of(names) {
      :existing_folder => expect_refusal_to_save(path, "it already exists")
      :nowhere => expect_refusal_to_save(path, "no such file or folder")
      :new_folder(folder) => {
        expect desync("--save {path}") == desync("--causes")
        expect names_in("{folder}/") == ["cause-1.rec", "cause-1.timing", "repaired.timing"]
      }
    }
  })
}

test "names a file that can't be written" with scenarios {
  name = each("out/repaired.timing", "out/cause-1.timing", "out/cause-1.rec")
  with_input(shake_play, standard, late_pad, () => {
    main_host().edit_disk(disk => { disk.denied = [name] })
    expect desync("--save out") == trouble("{name}: access is denied")
  })
}

test "of two runs that save to one folder at once, only one does" with scenarios {
  with_input(shake_play, standard, late_pad, () => {
    write_file("quiet.rec", quiet_play)
    write_file("late-sound.timing", late_sound)
    check_concurrent(
      "play.rec a.timing b.timing --save new/out",
      "quiet.rec a.timing late-sound.timing --save new/out",
    )
  })
}
