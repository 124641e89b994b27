// Finds out only what the shortener needs to know of a recording: whether the machines part, in
// which frame, and by which write. Frames count from power-on.
import ./interpreter/stepping { Split }
import ./recording { Buttons, Cursor, Recording }
import ./search { search }
import ./setup { Setup }
import ./translation/pair { Pair }

// The first frame that the machines end differently.
pub type Parting { pub readonly frame: Size, clue: Clue }

type Clue = lasting(Split) | checkpoint(Pair, Buttons)

// Frames that trials begin with, and in which the machines don't part, so that they needn't be
// played again. It always has the kept lead-in. In an edited game it has no more than that, and
// its pairs are unused, since the interpreter plays each trial from power-on.
pub type Opening { pub readonly kept_lead_in: Size, after_lead_in: Pair, played: Pair }

// A new one has just the lead-in.
pub fn Opening.new(setup: Setup, kept_lead_in: Size) -> Opening {
  var pair = Pair {}
  if setup.is_translated {
    play_opening(edit pair, setup, Recording().after_idling(kept_lead_in), kept_lead_in)
  }

  Opening { kept_lead_in, after_lead_in: pair, played: pair }
}

// Becomes the recording's frames up to `end`. The two have to begin alike, as far as both go.
pub fn Opening.move_to(edit self, setup: Setup, recording: Recording, end: Size) {
  if not setup.is_translated or end == @played.frames { return }
  if end < @played.frames { @played = @after_lead_in }
  play_opening(edit @played, setup, recording, end)
}

fn play_opening(edit pair: Pair, setup: Setup, recording: Recording, end: Size) {
  var cursor = Cursor()
  recording.skip(edit cursor, pair.frames)
  if pair.play(setup, recording, edit cursor, end) is not none { panic("the opening has a desync") }
}

// Plays a recording that begins with the opening.
pub fn find_parting(setup: Setup, opening: Opening, recording: Recording) -> Parting? {
  if not setup.is_translated { return search_for_parting(setup, recording) }

  var cursor = Cursor()
  recording.skip(edit cursor, opening.played.frames)
  skim_to_parting(setup, opening.played, recording, cursor, recording.frames)
}

// Plays the opening's lead-in, and then the recording's frames from `start` up to `end`.
pub fn find_parting_in_excerpt(
  setup: Setup,
  opening: Opening,
  recording: Recording,
  start: Cursor,
  end: Size,
) -> Parting? {
  if setup.is_translated {
    return skim_to_parting(setup, opening.after_lead_in, recording, start, end)
  }

  search_for_parting(setup, recording.slice(start.frame, end).after_idling(opening.kept_lead_in))
}

fn skim_to_parting(
  setup: Setup,
  from: Pair,
  recording: Recording,
  start: Cursor,
  end: Size,
) -> Parting? {
  var pair = from, cursor = start
  buttons = try pair.play(setup, recording, edit cursor, end)
  Parting { frame: pair.frames, clue: :checkpoint(pair, buttons) }
}

fn search_for_parting(setup: Setup, recording: Recording) -> Parting? {
  desync = try search(setup, recording).desync
  Parting { frame: desync.frame, clue: :lasting(desync.lasting) }
}

pub fn Parting.lasting_split(self, setup: Setup) -> Split {
  match @clue {
    :lasting(split) => split
    :checkpoint(pair, buttons) => pair.lasting_split(setup, buttons)
  }
}
