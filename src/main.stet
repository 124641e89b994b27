// desync RECORDING
import cli
import io
import system
import ./lines
import ./recording { Recording }

// Reads an input recording.
data Options { recording: cli.File }

Options is cli.Cli { recording as "RECORDING" }

// Something that stops a run, in words for the user.
type Trouble { message: Text }

fn read_file<T: Owned>(path: Path, parse: fn(Str) -> T fails lines.BadLine) -> T {
  text = io.read_text(path) catch e { fail Trouble { message: e.unquoted() } }
  parse(text) catch e { fail Trouble { message: "{path}:{e.number}: {e.problem}" } }
}

fn run(options: Options) -> u8 {
  recording = read_file(options.recording.path(), text => Recording.parse(text))
  Console.print("{recording.frames} frames")
  0
}

fn main() -> u8 {
  options = cli.read<Options>("desync") catch e { return cli.report(e) }
  run(options) catch e { io.report(2, "desync: {system.unquoted_line(e.message)}") }
}
