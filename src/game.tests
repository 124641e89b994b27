import random
import ./generators { random_busy_recording, random_timing }
import ./interpreter/machine { Machine }
import ./interpreter/memory { Memory }
import ./plain { PlainMachine, frames_of }
import ./timing { Timing, cycles_per_frame }

fn variable(memory: Memory, name: Str) -> u8 {
  symbol = game.symbols.first_where(symbol => symbol.name == name) else panic("no such variable")
  memory.read(symbol.span.first)
}

fn after(frames: Int, buttons: u8) -> Memory {
  machine = Machine { program: game, timing: Timing.parse("") }
  var memory = Memory()
  for _ in 0..frames { machine.run(edit memory, buttons, 0, cycles_per_frame) }
  memory
}

test "the paddle moves, dashes and stops at the walls" {
  expect variable(after(6, 1), "paddle_x") == 23
  expect variable(after(6, 2 | 4), "paddle_x") == 38
  expect variable(after(40, 1), "paddle_x") == 0
  expect variable(after(40, 2), "paddle_x") == 56
}

test "catching a star scores and chimes" {
  expect variable(after(40, 0), "score") == 0
  memory = after(50, 0)
  expect variable(memory, "score") == 5
    and variable(memory, "bar") == 1
    and memory.get(:sound_volume) > 0
}

test "the game runs as it does on the plain machine" (seed: u32) {
  var rng = random.new(seed)
  timing = random_timing(edit rng)
  machine = Machine { program: game, timing }
  var memory = Memory(), model = PlainMachine(game, timing)
  for buttons in frames_of(random_busy_recording(edit rng, 60)) {
    machine.run(edit memory, buttons, 0, cycles_per_frame)
    model.run_frame(buttons)
    expect memory.bytes == model.bytes
  }
}
