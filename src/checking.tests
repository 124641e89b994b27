import random
import ./plain { random_session, random_setup }

test "any pace gives what one leg does" (seed: u32) {
  var rng = random.new(seed)
  setup = random_setup(edit rng)
  recording = random_session(edit rng, 3000)
  pace = Pace { leg_frames: 20 + rng.below(1200), legs_per_round: 1 + rng.below(4) }
  whole = Leg { from: Pair {}, start: Cursor(), end: recording.frames }
  expect check(setup, recording, pace) == check_leg(setup, recording, whole)
}
