// Helpers for the tests in command_tests/, which run the real main on a simulated machine.
import server/scenarios { CommandResult, main_host, run_command }

pub const quiet_play = "120 -\n"

pub const shake_play =
  "# Shakes the sky while a chime sounds.\n20 -\n3 left\n3 right\n24 -\n90 b+a\n"

pub const long_play = "15 left\n30 -\n10 left\n852 -\n60 -\n"

pub const standard = ""
pub const late_pad = "pad_line = 9\n"
pub const late_sound = "sound_delay_lines = 3\n"
pub const quick_fade = "sound_fade_lines = 63\n"
pub const three_settings = "timer_reload_cycles = 32\n" + quick_fade + late_sound

// Runs a scene on a disk that has play.rec, a.timing and b.timing.
pub fn with_input(recording: Str, timing_a: Str, timing_b: Str, scene: fn()) {
  files: List<(Str, [u8])> = [
    ("play.rec", recording),
    ("a.timing", timing_a),
    ("b.timing", timing_b),
  ]
  scenarios.run(main, autostart: false, files: files, scene)
}

// Runs the command on those three files.
pub fn desync(options: Str = "") -> CommandResult {
  run_command("play.rec a.timing b.timing {options}")
}

const reports = embed "../test/reports/"

// The whole result of a run in which the machines disagree. A test gives the sections that it's
// about, and all the rest of the output is in test/reports/NAME.out.
pub fn disagreement(name: Str, causes: Str = "", shortening: Str = "") -> CommandResult {
  file = reports.first_where(file => file.0 == "{name}.out") else panic("no such report")
  rest = file.1.utf8() else panic("the report isn't text")
  at = rest.find_bytes("#\n# Shortened") else rest.size
  CommandResult {
    exit_code: 1,
    stdout: "{rest[..at]}{as_section(causes)}{rest[at..]}{as_section(shortening)}",
  }
}

fn as_section(lines: Str) -> Text {
  if lines.is_empty() { "" } else { "#\n{lines}\n" }
}

pub fn trouble(message: Str) -> CommandResult {
  CommandResult { exit_code: 2, stderr: "desync: {message}\n" }
}

pub data DiskSnapshot { files: Map<Text, List<u8>>, folders: Map<Text, Bool> }

pub fn disk_snapshot() -> DiskSnapshot {
  main_host().edit_disk(disk => DiskSnapshot { files: disk.files, folders: disk.folders })
}
