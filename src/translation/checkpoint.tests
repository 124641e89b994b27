import random
import ../generators { random_recording_up_to, random_setup }
import ../plain { PlainMachine, frames_of }
import ../timing { Timing }
import ./checking { Pace, check }

fn expect_every_byte(setup: Setup, recording: Recording, pace: Pace) {
  checked = check(setup, recording, pace)
  var a = PlainMachine(game, setup.a.timing), b = PlainMachine(game, setup.b.timing)
  for buttons in frames_of(recording.slice(0, checked.pair.frames)) {
    a.run_frame(buttons)
    b.run_frame(buttons)
  }

  restored = whole_memories(setup, checked)
  expect restored.0.bytes == a.bytes and restored.0.checkpoint == a.bytes
  expect restored.1.bytes == b.bytes and restored.1.checkpoint == b.bytes
}

test "a checkpoint has all 64 KB of a machine that ran from power-on" (seed: u32) {
  var rng = random.new(seed)
  pace = Pace { leg_frames: 1 + rng.below(60), legs_per_round: 1 + rng.below(3) }
  expect_every_byte(random_setup(edit rng), random_recording_up_to(edit rng, 150), pace)
}

// Before frame 51, a chime is in the samples and on the meter.
test "so it does wherever in a leg the alarm is" {
  (timing, text, frame) = each(
    ("timer_rest_lines = 1", "9 -", 0),
    ("pad_line = 1", "1 -\n9 left", 1),
    ("sound_delay_lines = 3", "51 -\n9 b", 51),
  )
  setup = Setup(game, Timing.parse(""), Timing.parse(timing))
  pace = Pace { leg_frames: each(1, 17, 50, 52, 4096), legs_per_round: 2 }
  expect check(setup, Recording.parse(text), pace).pair.frames == frame
  expect_every_byte(setup, Recording.parse(text), pace)
}
