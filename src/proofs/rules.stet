// Terms and lemmas for showing that the interpreter follows the rules, though it runs the processor
// for a line at a time, with its registers in locals.
part of rules

pub spec fn after_processor_cycles(machine: Machine, bytes: [u8], start: Int, end: Int) -> [u8] {
  decreases end - start
  claim result.size == bytes.size

  if end <= start { return bytes }
  after_processor(machine, after_processor_cycles(machine, bytes, start, end - 1), end - 1)
}

pub spec fn Cpu.is_in_range(self) -> Bool {
  0 <= @a < 256 and 0 <= @x < 256 and 0 <= @pc < 256 and 0 <= @stall < 256
}

// These registers and this memory are together what the cycles from `start` to `cycle` lead to.
pub spec fn is_in_locals(
  machine: Machine,
  began: [u8],
  start: Int,
  cycle: Int,
  cpu: Cpu,
  bytes: [u8],
) -> Bool {
  bytes.size > Register.cpu_pc.address
    and cpu.is_in_range()
    and if cycle == start {
      bytes == began and cpu == Cpu { ..cpu_in(began), is_halted: false }
    } else {
      with_cpu(bytes, cpu) == after_processor_cycles(machine, began, start, cycle)
    }
}

pub proof fn stores_the_registers(bytes: [u8], cpu: Cpu) {
  require bytes.size > Register.cpu_pc.address, cpu.is_in_range()
  claim cpu_in(with_cpu(bytes, cpu)) == cpu
  claim every at in Register.cpu_pc.address + 1..bytes.size {
    with_cpu(bytes, cpu)[at] == bytes[at]
  }
}

proof fn registers_hide_the_rest(a: [u8], b: [u8], cpu: Cpu) {
  require a.size == b.size, every at in Register.cpu_pc.address + 1..a.size { a[at] == b[at] }
  claim with_cpu(a, cpu) == with_cpu(b, cpu)
}

pub proof fn runs_in_locals(
  machine: Machine,
  began: [u8],
  start: Int,
  cycle: Int,
  cpu: Cpu,
  bytes: [u8],
) {
  require 0 <= start <= cycle, start == 0 or not cpu_in(began).is_halted, not cpu.is_halted
  require is_in_locals(machine, began, start, cycle, cpu, bytes)

  spec next = next_cpu(machine, cpu, bytes, cycle)
  claim after_processor_cycles(machine, began, start, cycle + 1)
    == with_cpu(next_memory(machine, cpu, bytes, cycle), next)
  claim if next.is_halted and next.is_in_range() {
    cpu_in(after_processor_cycles(machine, began, start, cycle + 1)).is_halted
  }

  spec now = after_processor_cycles(machine, began, start, cycle)
  unfold after_processor(machine, now, cycle)
  if cycle > start {
    stores_the_registers(bytes, cpu)
    spec instruction = machine.program.rom[cpu.pc]
    prove operand(machine.timing, instruction, cpu, now, cycle)
      == operand(machine.timing, instruction, cpu, bytes, cycle)
    registers_hide_the_rest(
      next_memory(machine, cpu, now, cycle),
      next_memory(machine, cpu, bytes, cycle),
      next,
    )
  }
}

pub proof fn stays_halted(machine: Machine, began: [u8], start: Int, halted: Int, end: Int) {
  spec bytes = after_processor_cycles(machine, began, start, halted)

  require start <= halted <= end, halted > 0, cpu_in(bytes).is_halted

  claim after_processor_cycles(machine, began, start, end) == bytes

  decreases end - halted

  if end > halted { stays_halted(machine, began, start, halted, end - 1) }
}

// The devices act only on a line's first cycle.
pub proof fn runs_a_line(machine: Machine, began: [u8], buttons: Buttons, start: Int, end: Int) {
  require 0 <= start < end <= start + cycles_per_line, start % cycles_per_line == 0

  spec ticked = after_devices(machine, after_cycles(machine, began, buttons, start), buttons, start)
  claim after_cycles(machine, began, buttons, end)
    == after_processor_cycles(machine, ticked, start, end)

  decreases end - start

  if end > start + 1 { runs_a_line(machine, began, buttons, start, end - 1) }
}

pub proof fn devices_keep_to_themselves(
  machine: Machine,
  bytes: [u8],
  buttons: Buttons,
  cycle: Int,
  at: Int,
) {
  require 0 <= cycle < lines_per_frame * cycles_per_line,
    at < Part.pad.first or at > Part.video.last
  claim peek(after_devices(machine, bytes, buttons, cycle), at) == peek(bytes, at)

  spec line = cycle / cycles_per_line
  spec padded = after_pad(bytes, machine.timing, line, buttons)
  spec timed = after_timer(padded, machine.timing, line)
  spec sounded = after_sound(timed, machine.timing, line)

  prove peek(timed, at) == peek(padded, at)
  video_keeps_to_itself(sounded, line, at)
}

pub proof fn video_keeps_to_itself(bytes: [u8], line: Int, at: Int) {
  require 0 <= line < lines_per_frame, at != Register.video_line.address
  require not Register.sprite_hit.address < at < Register.sprite_hit.address + 4
  require not Register.screen.address <= at < Register.screen.address + Register.screen.size
  claim peek(after_video(bytes, line), at) == peek(bytes, at)
}

pub proof fn notes_only_hits(bytes: [u8], row: Int, sprites: Int, at: Int) {
  require not Register.sprite_hit.address < at < Register.sprite_hit.address + sprites
  claim peek(with_hits(bytes, row, sprites), at) == peek(bytes, at)
}

pub proof fn draws_only_its_row(bytes: [u8], row: Int, pixels: u64, count: Int, at: Int) {
  require not 0 <= at - (Register.screen.address + 8 * row) < 8
  claim peek(with_row(bytes, row, pixels, count), at) == peek(bytes, at)
}

// Once the processor has halted, only the devices' own bytes change, at the start of a line.
pub proof fn idles(
  machine: Machine,
  began: [u8],
  buttons: Buttons,
  halted: Int,
  end: Int,
  at: Int,
) {
  spec then = after_cycles(machine, began, buttons, halted)
  spec now = after_cycles(machine, began, buttons, end)

  require 0 < halted <= end <= lines_per_frame * cycles_per_line, cpu_in(then).is_halted

  claim cpu_in(now).is_halted
  claim if at < Part.pad.first or at > Part.video.last { peek(now, at) == peek(then, at) }
  claim if end <= halted.ceil_div(cycles_per_line) * cycles_per_line { now == then }

  decreases end - halted

  if end > halted {
    spec before = after_cycles(machine, began, buttons, end - 1)
    idles(machine, began, buttons, halted, end - 1, at)
    if at < Part.pad.first or at > Part.video.last {
      devices_keep_to_themselves(machine, before, buttons, end - 1, at)
    }
  }
}
