// An input recording: which buttons were held in each frame. Its text has a line for each run of
// frames, such as `12 left+a`, or `30 -` for no buttons.
import ./lines { Line, content_lines }

pub const frames_per_second = 60

// This only keeps sums of frames from overflowing. It's 148,000 years of play.
const max_frames = 1 << 48

// One bit for each button that's held.
pub type Buttons = u8

pub table Button | bit: Buttons {
  left           | 1
  right          | 2
  a              | 4
  b              | 8
}

pub data Run { frames: Size, buttons: Buttons }

// No run is empty, and neighbors have different buttons.
pub type Recording { pub readonly runs: List<Run> = [], pub readonly frames: Size = 0 }

pub fn Recording.new() -> Recording { Recording {} }

pub fn Recording.add(edit self, run: Run) {
  if run.frames == 0 { return }
  @frames += run.frames
  if edit @runs.last() is some(last) and last.buttons == run.buttons {
    last.frames += run.frames
  } else {
    @runs.push(run)
  }
}

// Returns the frames from `start` up to `end`.
pub fn Recording.slice(self, start: Size, end: Size) -> Recording {
  claim result.frames <= end - start and end <= @frames

  var sliced = Recording()
  sliced.add_frames(self, start, end)
  sliced
}

// Returns this recording with `run` in place of the frames from `start` up to `end`.
pub fn Recording.spliced(self, start: Size, end: Size, run: Run) -> Recording {
  claim result.frames <= @frames - (end - start) + run.frames

  var edited = @slice(0, start)
  edited.add(run)
  edited.add_frames(self, end, @frames)
  edited
}

fn Recording.add_frames(edit self, from: Recording, start: Size, end: Size) {
  require start <= end <= from.frames
  claim @frames <= old @frames + end - start

  var at = 0
  for run in from.runs {
    overlap = min(at + run.frames, end) - max(at, start)
    if overlap > 0 { @add(Run { ..run, frames: overlap }) }
    at += run.frames
  }
}

pub fn Recording.parse(text: Str) -> Recording {
  var recording = Recording()
  for line in content_lines(text, "#") {
    [count, buttons] = line.text.words().list() else fail line.mistake(
      "expected a number of frames and the buttons, as in `12 left+a` or `30 -`"
    )

    frames = count.parse_digits(10) else fail line.mistake("{count} isn't a number of frames")
    if frames > max_frames - recording.frames { fail line.mistake("too many frames to count") }
    recording.add(Run { frames, buttons: parse_buttons(buttons, line) })
  }

  recording
}

fn parse_buttons(names: Str, line: Line) -> Buttons {
  if names == "-" { return 0 }
  var buttons: Buttons = 0
  for name in names.split('+') {
    button = Button.from_name(name)
      else fail line.mistake("there's no button `{name}`, only left, right, a and b")

    buttons |= button.bit
  }

  buttons
}

pub fn Recording.to_text(self) -> Text {
  var text = ""
  for run in @runs {
    names = Button.all.filter(button => run.buttons & button.bit != 0).map(button => button.name)
    text.add("{run.frames} {if names.is_empty() { "-" } else { names.join("+") }}\n")
  }

  text
}
