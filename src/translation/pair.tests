import random
import ../generators { random_recording_up_to, random_setup }
import ../plain { frames_of }

// Runs every frame, one at a time.
fn Pair.plain_play(edit self, setup: Setup, recording: Recording) -> Buttons? {
  for buttons in frames_of(recording) {
    var next = Pair { ..self, frames: @frames + 1 }
    next.a.run_frame(setup.a.timing, buttons)
    next.b.run_frame(setup.b.timing, buttons)
    if not next.a.matches(next.b, setup.compared) { return buttons }
    self = next
  }

  none
}

test "skipping ends where running every frame does, wherever it pauses" (seed: u32) {
  var rng = random.new(seed)
  setup = random_setup(edit rng)
  recording = random_recording_up_to(edit rng, 6000)
  longest = [3, 100, 6000][rng.below(3)]
  var pair = Pair {}, model = Pair {}, cursor = Cursor()
  while cursor.frame < recording.frames {
    end = min(cursor.frame + rng.below(longest), recording.frames)
    frames = recording.slice(cursor.frame, end)
    parted = pair.play(setup, recording, edit cursor, end)
    expect parted == model.plain_play(setup, frames)
    expect pair == model
    if parted is not none { return }
  }
}
