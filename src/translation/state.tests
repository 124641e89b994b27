import random
import ../generators { close_timings, random_busy_recording, random_recording_up_to, random_timing }
import ../interpreter/machine { Machine }
import ../interpreter/memory { Memory }
import ../layout { Span }
import ../plain { PlainMachine, frames_of }
import ../program { assemble }
import ../timing { cycles_per_frame }

const source: Str = embed "../game.asm"
const meter = Span { first: meter_address, last: meter_address }
const samples = Span { first: 0x340, last: 0x37f }
const screen = Span { first: 0x500, last: 0x6df }

fn State.each_byte(self, visit: fn(Address, u8)) {
  for cell in Cell.all {
    for at in 0..cell.size { visit(Address(cell.address + at), @byte(cell, at)) }
  }
}

test "cells don't overlap, in the words or in memory" {
  var taken = State {}, addresses = Set<Address>()
  for cell in Cell.all {
    expect taken.get(cell) == 0
    taken.set(cell, -1)
  }

  taken.each_byte((address, _) => addresses.add(address))
  expect addresses.size == Cell.all.sum(cell => cell.size)
}

test "the built-in game is the one that was translated, and an edited one isn't" {
  expect fingerprint(game) == rom_fingerprint
  cosmetic = Cosmetic([meter, samples, screen])
  expect is_translated(game, cosmetic)
  expect not is_translated(
    game,
    Cosmetic(each([meter, samples], [meter, screen], [samples, screen])),
  )
  expect not is_translated(assemble(source.replace("add #77", "add #78")), cosmetic)
}

// Clears what a State leaves out, and expects all the rest of memory to be in it.
fn expect_same(state: State, take bytes: List<u8>) {
  expect state == State.of(address => bytes[address])
  state.each_byte((address, _) => { bytes[address] = 0 })
  bytes[0x340..0x380].fill(0)
  bytes[0x500..0x6e0].fill(0)
  bytes[meter_address] = 0
  expect bytes == List.filled(bytes.size, u8(0))
}

test "the game runs as it does on the plain machine" (seed: u32) {
  var rng = random.new(seed)
  timing = random_timing(edit rng)
  var state = State {}, model = PlainMachine(game, timing)
  for buttons in frames_of(random_busy_recording(edit rng, 60)) {
    state.run_frame(timing, buttons)
    model.run_frame(buttons)
    expect_same(state, model.bytes)
  }
}

// Play seldom reaches a long streak, or several stars that land together while the timer reloads.
pub fn rare_state(edit rng: random.Rng, timing: Timing) -> State {
  var state = State {}
  state.run_frame(timing, u8(rng.below(16)))
  cells: [Cell] = [:clock, :seed, :sound_pitch, :sound_phase, :shake_sample, :meter_sample]
  for cell in cells { state.set(cell, rng.below(256)) }
  state.set(:score, rng.below(1 << 16))
  state.set(:streak, rng.below([3, 14, 256][rng.below(3)]))
  state.set(:timer_count, 255 - rng.below([5, 256][rng.below(2)]))
  state.set(:paddle_x, rng.below(rightmost_paddle + 1))
  state.set(:sound_volume, rng.below(3))
  if state.get(:sound_volume) > 0 {
    state.set(:sound_fade, rng.below(timing.get(:sound_fade_lines)))
  }

  for star in 0..3 {
    state.set_star(:stars_x, star, (state.get(:paddle_x) + rng.between(-3, 9)) & 63)
    state.set_star(:stars_y, star, rng.between(54, 59))
    state.set_star(:stars_hit, star, rng.below(2))
  }

  state
}

test "rare states run as they do in the interpreter" (seed: u32) {
  var rng = random.new(seed), memory = Memory()
  for _ in 0..20 {
    machine = Machine { program: game, timing: random_timing(edit rng) }
    var state = rare_state(edit rng, machine.timing)
    state.copy_to(edit memory)
    for _ in 0..4 {
      buttons = u8(rng.below(16))
      state.run_frame(machine.timing, buttons)
      machine.run(edit memory, buttons, 0, cycles_per_frame)
      expect_same(state, memory.bytes)
    }
  }
}

fn State.run_frames(edit self, timing: Timing, course: Course, start: Int, end: Int) {
  for frame in start..end { @run_frame(timing, course.buttons_in(frame)) }
}

fn random_course(edit rng: random.Rng, state: State, timing: Timing) -> Course {
  recording = random_recording_up_to(edit rng, 300)
  var course = Course(), cursor = Cursor()
  course.lay_out(state, timing, recording, edit cursor, recording.frames)
  course
}

test "from rare states, gliding ends where running each frame does" (seed: u32) {
  var rng = random.new(seed)
  for _ in 0..10 {
    timing = random_timing(edit rng)
    var state = rare_state(edit rng, timing), at = 0
    course = random_course(edit rng, state, timing)
    while at < course.frames {
      frames = state.quiet_frames(course, at)
      var glided = copy state
      state.run_frames(timing, course, at, at + max(frames, 1))
      if frames > 0 {
        glided.glide(timing, course, at, frames)
        expect glided == state
      }

      at += max(frames, 1)
    }
  }
}

test "and so does skimming, in both machines" (seed: u32) {
  var rng = random.new(seed)
  for _ in 0..10 {
    timings = close_timings(edit rng)
    var a = rare_state(edit rng, timings.0), b = copy a, at = 0
    course = random_course(edit rng, a, timings.0)
    while at < course.frames and are_in_step(a, b, timings) {
      var skimmed_a = copy a, skimmed_b = copy b
      end = skim(edit skimmed_a, edit skimmed_b, timings, course, at)
      a.run_frames(timings.0, course, at, end)
      b.run_frames(timings.1, course, at, end)
      expect (skimmed_a, skimmed_b) == (a, b)

      at = min(end + 1, course.frames)
      a.run_frames(timings.0, course, end, at)
      b.run_frames(timings.1, course, end, at)
    }
  }
}
