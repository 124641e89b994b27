// desync RECORDING TIMING_A TIMING_B [--cosmetic BYTES]... [--effort FRAMES] [--lead-in FRAMES]
// [--causes] [--save FOLDER]
//
// Like cmp, it exits with 0 if the machines agree, 1 if they don't, and 2 if it couldn't tell.
import cli
import io
import system
import ./causes { Diagnosis, diagnose }
import ./game { game }
import ./investigation { investigate }
import ./lines { BadLine }
import ./recording { Parser, Recording }
import ./saving
import ./setup { Setup }
import ./shorten { ShortenOptions }
import ./timing { Timing }

// No file that the user had is ever changed. The program only adds folders and new files, and only
// once it has seen that there's nothing at the folder's name.
claim never uses files except [
  io.open,
  io.File.read_with,
  io.read_text,
  io.exists,
  io.make_folders,
  io.save_new,
]

claim before io.make_folders(folder, _) { io.exists(folder) returned false }
claim before io.save_new(_, _, _) { io.make_folders returned _ }

// The only files that are read are the three inputs.
claim before io.open(path) {
  any cli.read<Options>(_, _, _, _, _) returned options { path == options.recording.path() }
}

claim before io.read_text(path, _) {
  any cli.read<Options>(_, _, _, _, _) returned options {
    path == options.timing_a.path() or path == options.timing_b.path()
  }
}

// All of the output goes through `print`, which handles a failure to write it. std/cli would print
// the help by itself, and so it's never left to.
claim never uses Stdout except [print, cli.read, cli.report]
claim before cli.read<Options>(_, _, _, _, prints_help) { not prints_help }
claim before cli.report(stop) { stop.reason is not :help }

// No verdict is printed or saved for a recording that has no frames, since it would be a pass.
claim before investigate(_, played, _, _, _) { played.frames > 0 }
claim before diagnose(_, played) { played.frames > 0 }
claim before saving.save(_, _, played, _, _) { played.frames > 0 }

claim before saving.create_folder(_) {
  any read_recording(_) returned played { played.frames > 0 }
}

// Plays a recording on two copies of a toy machine, and finds the first cycle at which they differ.
data Options {
  recording: cli.File,       // lines such as `12 left+a`: a number of frames, and the buttons held
  timing_a: cli.File,        // lines such as `multiply_cycles = 5`, for machine A
  timing_b: cli.File,        // the same, for machine B
  cosmetic: List<Text>,      // ignore these too: a part, a name, an address, or FIRST-LAST
  effort: Size = 5_000_000,  // how many frames to replay while shortening the recording
  lead_in: Size = 0,         // begin the shortened recording with at least this many idle frames
  causes: Bool,              // say which settings cause a desync, and which to put back in B
  save: cli.File?,           // do that too, and write each cause and the repair to this new folder
}

Options is cli.Cli {
  recording as "RECORDING",
  timing_a as "TIMING_A",
  timing_b as "TIMING_B",
  cosmetic as "--cosmetic BYTES",
  effort as "--effort FRAMES",
  lead_in as "--lead-in FRAMES",
  causes as "--causes",
  save as "--save FOLDER"
}

fn Options.for_shortening(self) -> ShortenOptions {
  ShortenOptions { effort: @effort, lead_in: @lead_in }
}

// Something that stops a run, in words for the user. An io.Error has words of its own.
type Trouble { message: Text }

fn Trouble.at(path: Path, mistake: BadLine) -> Trouble {
  Trouble { message: "{path}:{mistake.number}: {mistake.problem}" }
}

// The text of a long recording is several times its size in memory, so it's never read whole.
fn read_recording(path: Path) -> Recording {
  var parser = Parser()
  io.open(path).read_with(chunk => parser.add(chunk))
  parsed = parser.finish() catch e { fail Trouble.at(path, e) }
  recording = parsed else fail io.error(path, :not_utf8)
  if recording.frames == 0 {
    fail Trouble { message: "{path}: the recording has no frames" }
  }

  recording
}

fn read_timing(path: Path) -> Timing {
  text = io.read_text(path)
  Timing.parse(text) catch e { fail Trouble.at(path, e) }
}

fn read_input(options: Options) -> (Setup, Recording) {
  more_cosmetic = options.cosmetic.map(bytes => game.span_of(bytes) else fail Trouble {
    message: "--cosmetic: `{bytes}` isn't a part, a name, an address or FIRST-LAST",
  })

  recording = read_recording(options.recording.path())
  timing_a = read_timing(options.timing_a.path())
  timing_b = read_timing(options.timing_b.path())
  (Setup(game, timing_a, timing_b, more_cosmetic), recording)
}

fn run(options: Options) -> u8 {
  if options.save is some(folder) { return run_and_save(options, folder.path()) }

  (setup, recording) = read_input(options)
  diagnosis = if options.causes { some(diagnose(setup, recording)) } else { none }
  print_report(setup, recording, options.for_shortening(), diagnosis)
}

fn run_and_save(options: Options, folder: Path) -> u8 {
  // A folder that exists is refused whatever is wrong with the input, and bad input creates none.
  saving.check_is_free(folder)
  (setup, recording) = read_input(options)
  saving.create_folder(folder)

  // The files are saved first, so that they don't depend on anyone reading all of the output.
  diagnosis = diagnose(setup, recording)
  saving.save(folder, setup, recording, diagnosis, options.for_shortening())
  print_report(setup, recording, options.for_shortening(), diagnosis)
}

// Returns the exit code.
fn print_report(
  setup: Setup,
  recording: Recording,
  options: ShortenOptions,
  diagnosis: Diagnosis?,
) -> u8 {
  disagree = investigate(setup, recording, options, diagnosis, text => print(text))
  if disagree { 1 } else { 0 }
}

fn print(text: Str) {
  io.write_stdout(text) catch e {
    fail Trouble { message: "the output is incomplete: {e.unquoted()}" }
  }
}

fn follow_command_line() -> u8 {
  options = cli.read<Options>("desync", prints_help: false) catch e {
    if e.reason is not :help { return cli.report(e) }
    print(e.help.map(line => "{line}\n").join(""))
    return 0
  }

  run(options)
}

fn main() -> u8 {
  follow_command_line() catch e {
    message = match e {
      Trouble(trouble) => trouble.message
      io.Error(error) => error.unquoted()
    }

    io.report(2, "desync: {system.unquoted_line(message)}")
  }
}
