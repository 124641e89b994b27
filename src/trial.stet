// Finds out only what the shortener needs to know of a recording: whether the machines part, in
// which frame, and by which write.
import ./pair { Pair }
import ./recording { Buttons, Cursor, Recording }
import ./search { search }
import ./stepping { Setup, Split }

// The first frame that the machines end differently.
pub type Parting { pub readonly frame: Size, clue: Clue }

type Clue = lasting(Split) | checkpoint(Pair, Buttons)

// Some frames that recordings begin with, and in which the machines don't part. They're played
// after a lead-in of idle frames, which isn't in those recordings, and isn't counted in their
// frames.
pub type Opening { pub readonly lead_in: Size, led_in: Pair, played: Pair }

// A new one has just the lead-in.
pub fn Opening.new(setup: Setup, lead_in: Size) -> Opening {
  var pair = Pair {}
  if setup.is_translated {
    play_opening(edit pair, setup, Recording().after_idling(lead_in), lead_in)
  }

  pair.frames = 0
  Opening { lead_in, led_in: pair, played: pair }
}

// Becomes the recording's frames up to `end`. The two have to begin alike, as far as both go.
pub fn Opening.move_to(edit self, setup: Setup, recording: Recording, end: Size) {
  if not setup.is_translated or end == @played.frames { return }
  if end < @played.frames { @played = @led_in }
  play_opening(edit @played, setup, recording, end)
}

fn play_opening(edit pair: Pair, setup: Setup, recording: Recording, end: Size) {
  var cursor = Cursor()
  recording.skip(edit cursor, pair.frames)
  if pair.play(setup, recording, edit cursor, end) is not none { panic("the opening has a desync") }
}

// Plays the frames from `start` up to `end` after the lead-in. They have to begin with the opening.
pub fn find_parting(
  setup: Setup,
  recording: Recording,
  start: Cursor,
  end: Size,
  opening: Opening,
) -> Parting? {
  if not setup.is_translated {
    desync =
      try search(setup, recording.slice(start.frame, end).after_idling(opening.lead_in)).desync
    return Parting { frame: desync.frame - opening.lead_in, clue: :lasting(desync.lasting) }
  }

  var pair = opening.played, cursor = start
  recording.skip(edit cursor, start.frame + pair.frames)
  buttons = try pair.play(setup, recording, edit cursor, end)
  Parting { frame: pair.frames, clue: :checkpoint(pair, buttons) }
}

pub fn Parting.lasting_split(self, setup: Setup) -> Split {
  match @clue {
    :lasting(split) => split
    :checkpoint(pair, buttons) => pair.step(setup, buttons).1
  }
}
