import random
import sim
import tasks
import ../game { game }
import ../generators { random_recording_up_to, random_setup }
import ../plain { frames_of }
import ./state { rare_state }

test "any pace gives what one leg does" (seed: u32) {
  var rng = random.new(seed)
  setup = random_setup(edit rng)
  recording = random_recording_up_to(edit rng, 3000)
  pace = Pace { leg_frames: 20 + rng.below(1200), legs_per_round: 1 + rng.below(4) }
  whole = Leg { from: Pair {}, start: Cursor(), end: recording.frames }
  expect check(setup, recording, pace) == check_leg(setup, recording, whole)
}

fn bytes_changed(before: State, after: State, compared: State) -> Int {
  Cell.all.sum(cell => {
    var count = 0
    for at in 0..cell.size {
      count += Int((before.byte(cell, at) ^ after.byte(cell, at)) & compared.byte(cell, at) != 0)
    }

    count
  })
}

test "from rare states, a leg finds and counts what comparing each frame's bytes does" (seed: u32) {
  var rng = random.new(seed)
  setup = random_setup(edit rng)
  recording = random_recording_up_to(edit rng, 300)

  // A note's place in its fade has to suit both timings.
  var state = rare_state(edit rng, setup.a.timing)
  state.set(:sound_fade, 0)
  var pair = Pair { a: state, b: state }, previous: Pair? = none, summed = 0, parts = false
  checked = check_leg(setup, recording, Leg { from: pair, start: Cursor(), end: recording.frames })
  for buttons in frames_of(recording) {
    var next = Pair { ..pair, frames: pair.frames + 1 }
    next.a.run_frame(setup.a.timing, buttons)
    next.b.run_frame(setup.b.timing, buttons)
    summed += bytes_changed(pair.a, next.a, setup.compared)
      + bytes_changed(pair.b, next.b, setup.compared)
    parts = not next.a.matches(next.b, setup.compared)
    if parts { break }
    (previous, pair) = (pair, next)
  }

  expect (checked.pair, checked.bytes_summed, checked.alarm is not none) == (pair, summed, parts)
  expect checked.previous == previous
}

test "a leg is refused unless it began with every byte that the last one ended with" {
  setup = Setup(game, Timing.parse(""), Timing.parse(""))
  recording = Recording.parse("30 left\n30 right")
  so_far = check_leg(setup, recording, Leg { from: Pair {}, start: Cursor(), end: 20 })
  honest = Leg { from: so_far.pair, start: so_far.cursor, end: 60 }
  part = check_leg(setup, recording, honest)
  expect accepts(so_far, honest, part)

  sim.allow_panics(2 * Cell.all.size + 1)

  // The samples are cosmetic, but the game reads them.
  for cell in Cell.all {
    var in_a = copy honest, in_b = copy honest
    in_a.from.a.set(cell, honest.from.a.get(cell) ^ 1)
    in_b.from.b.set(cell, honest.from.b.get(cell) ^ 1)
    expect not accepts(so_far, in_a, part) and not accepts(so_far, in_b, part)
  }

  expect not accepts(so_far, Leg { ..honest, start: Cursor() }, part)
}

fn accepts(total: Checked, leg: Leg, part: Checked) -> Bool {
  _ = tasks.isolated(() => {
    var longer = copy total
    longer.add(leg, part)
    longer
  }) catch _ {
    return false
  }

  true
}
