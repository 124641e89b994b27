import random
import ../generators { random_program, random_timing }
import ../plain { PlainMachine }
import ../program { assemble }
import ../timing { cycles_per_frame }

fn memory_after(source: Str, timing: Str = "", cycles: Cycle = cycles_per_frame) -> Memory {
  var memory = Memory()
  machine = Machine {
    program: assemble("var v 2\n" + source.replace(" / ", "\n")),
    timing: Timing.parse(timing),
  }

  machine.run(edit memory, 5, 0, cycles)
  memory
}

// A, and then the zero and carry flags.
fn outcome(source: Str) -> (u8, u8, u8) {
  memory = memory_after(source)
  (memory.get(:cpu_a), memory.get(:cpu_zero), memory.get(:cpu_carry))
}

test outcome {
  "load #0"                                    => (0, 1, 0)
  "load buttons"                               => (5, 0, 0)
  "load #200 / add #55"                        => (255, 0, 0)
  "load #200 / add #56"                        => (0, 1, 1)
  "load #3 / sub #4"                           => (255, 0, 1)
  "load #3 / cmp #3"                           => (3, 1, 0)
  "load #3 / cmp #4"                           => (3, 0, 1)
  "load #20 / mul #13"                         => (4, 0, 0)
  "load #12 / and #10 / or #1 / xor #3"        => (10, 0, 0)
  "ldx #1 / load #7 / store v,x / inc v+1 / load v+1" => (8, 0, 0)
  "dec v / inc v"                              => (0, 1, 0)
  "inc v / dec v"                              => (0, 1, 0)
  "ldx #3 / again: / add #2 / dex / jnz again" => (6, 1, 0)
  "load #0 / jz over / load #1 / over:"        => (0, 1, 0)
  "cmp #1 / jnc over / add #1 / jc over / add #2 / over:" => (3, 0, 0)
  "cmp #1 / jc over / add #1 / over: / jump end / add #2 / end:" => (0, 0, 1)
  "load #7 / store cpu_x / load cpu_x"         => (255, 0, 0)
}

test "a multiply holds up the next instruction" {
  cycles = each(1, 4, 16)
  timing = "multiply_cycles = {cycles}"
  expect memory_after("mul #1 / inc v", timing, cycles).read(0x1000) == 0
  expect memory_after("mul #1 / inc v", timing, cycles + 1).read(0x1000) == 1
}

// Instructions that pass this many cycles.
fn idle(cycles: Int) -> Text { "ldx #0 / ".repeat(cycles) }

test "the timer reads as 0 while it reloads" {
  source = "load #255 / store timer_count / store timer_reload / {idle(33)}load timer_count"
  expect memory_after(source, "timer_reload_cycles = 4").get(:cpu_a) == 255
  expect memory_after(source, "timer_reload_cycles = 5").get(:cpu_a) == 0
}

test "a write to a sprite is lost at the start of a line that's drawn" {
  expect memory_after("load #9 / {idle(126)}store sprite_y", "video_lock_cycles = 32")
      .get(:sprite_y)
    == 9
  expect memory_after("load #9 / {idle(135)}store sprite_y", "video_lock_cycles = 8").get(:sprite_y)
    == 9
  expect memory_after("load #9 / {idle(135)}store sprite_y", "video_lock_cycles = 9").get(:sprite_y)
    == 0
}

test "a halt lasts until the next frame" {
  machine = Machine {
    program: assemble("var v\nagain:\ninc v\nhalt\njump again"),
    timing: Timing.parse(""),
  }

  var memory = Memory()
  for _ in 0..3 { machine.run(edit memory, 0, 0, cycles_per_frame) }
  expect memory.read(0x1000) == 3
}

test "any program, run in pieces of any length, does as it does on the plain machine" (seed: u32) {
  var rng = random.new(seed)
  machine = Machine { program: random_program(edit rng), timing: random_timing(edit rng) }
  var memory = Memory(), model = PlainMachine(machine.program, machine.timing)
  for _ in 0..6 {
    buttons = u8(rng.below(16))
    longest = [1, 50, cycles_per_frame][rng.below(3)]
    var start = 0
    while start < cycles_per_frame {
      end = min(start + 1 + rng.below(longest), cycles_per_frame)
      machine.run(edit memory, buttons, start, end)
      for cycle in start..end { model.step(buttons, cycle) }
      expect memory.bytes == model.bytes
      start = end
    }
  }
}
