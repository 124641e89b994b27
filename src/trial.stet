// Finds out only what the shortener needs to know of a recording: whether the machines part, in
// which frame, and by which write.
import ./pair { Pair }
import ./recording { Buttons, Cursor, Recording }
import ./search { search }
import ./stepping { Setup, Split }

// The first frame that the machines end differently.
pub type Parting { pub readonly frame: Size, clue: Clue }

type Clue = lasting(Split) | checkpoint(Pair, Buttons)

// Some frames that recordings begin with, and in which the machines don't part.
pub type Opening { played: Pair = Pair {} }

pub fn Opening.new() -> Opening { Opening {} }

// Becomes the recording's frames up to `end`. The two have to begin alike, as far as both go.
pub fn Opening.move_to(edit self, setup: Setup, recording: Recording, end: Size) {
  if not setup.is_translated or end == @played.frames { return }
  if end < @played.frames { @played = Pair {} }
  var cursor = Cursor()
  recording.skip(edit cursor, @played.frames)
  if @played.play(setup, recording, edit cursor, end) is not none {
    panic("the opening has a desync")
  }
}

// Plays the frames from `start` up to `end` from power-on. They have to begin with the opening.
pub fn find_parting(
  setup: Setup,
  recording: Recording,
  start: Cursor,
  end: Size,
  opening: Opening = Opening(),
) -> Parting? {
  if not setup.is_translated {
    desync = try search(setup, recording.slice(start.frame, end)).desync
    return Parting { frame: desync.frame, clue: :lasting(desync.lasting) }
  }

  var pair = opening.played, cursor = start
  recording.skip(edit cursor, start.frame + pair.frames)
  buttons = try pair.play(setup, recording, edit cursor, end)
  Parting { frame: pair.frames, clue: :checkpoint(pair, buttons) }
}

pub fn Parting.lasting_split(self, setup: Setup) -> Split {
  match @clue {
    :lasting(split) => split
    :checkpoint(pair, buttons) => pair.step(setup, buttons).1
  }
}
