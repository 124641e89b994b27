// desync RECORDING TIMING_A TIMING_B [--cosmetic BYTES]... [--effort FRAMES]
//
// Like cmp, it exits with 0 if the machines agree, 1 if they don't, and 2 if it couldn't tell.
import cli
import io
import system
import ./game { game }
import ./lines { BadLine }
import ./recording { Recording }
import ./report
import ./search { search }
import ./shorten { shorten }
import ./stepping { Setup }
import ./timing { Timing }

// Plays a recording on two copies of a toy machine, and finds the first cycle at which they differ.
data Options {
  recording: cli.File,       // lines such as `12 left+a`: a number of frames, and the buttons held
  timing_a: cli.File,        // lines such as `multiply_cycles = 5`, for machine A
  timing_b: cli.File,        // the same, for machine B
  cosmetic: List<Text>,      // ignore these too: a part, a name, an address, or FIRST-LAST
  effort: Size = 5_000_000,  // how many frames to replay while shortening the recording
}

Options is cli.Cli {
  recording as "RECORDING",
  timing_a as "TIMING_A",
  timing_b as "TIMING_B",
  cosmetic as "--cosmetic BYTES",
  effort as "--effort FRAMES"
}

// Something that stops a run, in words for the user.
type Trouble { message: Text }

fn read_file<T: Owned>(path: Path, parse: fn(Str) -> T fails BadLine) -> T {
  text = io.read_text(path) catch e { fail Trouble { message: e.unquoted() } }
  parse(text) catch e { fail Trouble { message: "{path}:{e.number}: {e.problem}" } }
}

fn run(options: Options) -> u8 {
  more_cosmetic = options.cosmetic.map(bytes => game.span_of(bytes) else fail Trouble {
    message: "--cosmetic: `{bytes}` isn't a part, a name, an address or FIRST-LAST",
  })

  recording = read_file(options.recording.path(), text => Recording.parse(text))
  timing_a = read_file(options.timing_a.path(), text => Timing.parse(text))
  timing_b = read_file(options.timing_b.path(), text => Timing.parse(text))

  setup = Setup(game, timing_a, timing_b, more_cosmetic)
  outcome = search(setup, recording)
  print(report.describe(game, outcome))
  desync = outcome.desync else return 0

  // Shortening takes longer, so the finding has been printed first.
  print(report.describe_shortened(recording, shorten(setup, recording, desync, options.effort)))
  1
}

fn print(text: Str) {
  io.write_stdout(text) catch e {
    fail Trouble { message: "the output is incomplete: {e.unquoted()}" }
  }
}

fn main() -> u8 {
  options = cli.read<Options>("desync") catch e { return cli.report(e) }
  run(options) catch e { io.report(2, "desync: {system.unquoted_line(e.message)}") }
}
