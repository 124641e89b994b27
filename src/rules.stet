// What one cycle does to a machine's bytes. It never runs: the interpreter is proved to follow it,
// and the claims about which cycle is first are in its terms.
part proofs/rules

import ./interpreter/machine { Machine, Writer }
import ./layout { Part, Register, memory_size }
import ./program { Instruction }
import ./recording { Buttons, Recording }
import ./timing { Timing, blank_lines, cycles_per_frame, cycles_per_line, lines_per_frame }

// The memory after so many of a recording's frames, from power-on.
pub spec fn after_frames(machine: Machine, recording: Recording, frames: Int) -> [u8] {
  opaque

  claim result.size == memory_size

  if frames <= 0 { return repeated_byte(0, memory_size) }
  before = after_frames(machine, recording, frames - 1)
  after_cycles(machine, before, recording.buttons_at(frames - 1), cycles_per_frame)
}

// The memory after so many of a frame's cycles.
pub spec fn after_cycles(machine: Machine, bytes: [u8], buttons: Buttons, cycles: Int) -> [u8] {
  opaque

  claim result.size == bytes.size

  if cycles <= 0 { return bytes }
  after_cycle(machine, after_cycles(machine, bytes, buttons, cycles - 1), buttons, cycles - 1)
}

pub spec fn after_cycle(machine: Machine, bytes: [u8], buttons: Buttons, cycle: Int) -> [u8] {
  claim result.size == bytes.size

  after_turn(machine, :processor, after_devices(machine, bytes, buttons, cycle), buttons, cycle)
}

pub spec fn after_devices(machine: Machine, bytes: [u8], buttons: Buttons, cycle: Int) -> [u8] {
  claim result.size == bytes.size

  var now = after_turn(machine, :pad, bytes, buttons, cycle)
  now = after_turn(machine, :timer, now, buttons, cycle)
  now = after_turn(machine, :sound, now, buttons, cycle)
  after_turn(machine, :video, now, buttons, cycle)
}

pub spec fn after_turn(
  machine: Machine,
  writer: Writer,
  bytes: [u8],
  buttons: Buttons,
  cycle: Int,
) -> [u8] {
  claim result.size == bytes.size

  line = cycle / cycles_per_line
  match writer {
    :processor => after_processor(machine, bytes, cycle)
    _ if cycle % cycles_per_line != 0 => bytes
    :pad => after_pad(bytes, machine.timing, line, buttons)
    :timer => after_timer(bytes, machine.timing, line)
    :sound => after_sound(bytes, machine.timing, line)
    :video => after_video(bytes, line)
  }
}

pub spec fn peek(bytes: [u8], at: Int) -> Int {
  claim 0 <= result < 256

  if 0 <= at < bytes.size { bytes[at] } else { 0 }
}

// Only the value's low byte is kept.
pub spec fn poke(bytes: [u8], at: Int, value: Int) -> [u8] {
  claim result.size == bytes.size

  if 0 <= at < bytes.size { bytes.with_item_at(at, u8(value.floor_mod(256))) } else { bytes }
}

pub spec fn get(bytes: [u8], register: Register) -> Int { peek(bytes, register.address) }

spec fn set(bytes: [u8], register: Register, value: Int) -> [u8] {
  poke(bytes, register.address, value)
}

pub spec fn after_pad(bytes: [u8], timing: Timing, line: Int, buttons: Buttons) -> [u8] {
  opaque

  claim result.size == bytes.size

  if line == timing.get(:pad_line) { set(bytes, :buttons, buttons) } else { bytes }
}

pub spec fn after_timer(bytes: [u8], timing: Timing, line: Int) -> [u8] {
  opaque

  claim result.size == bytes.size

  if line < timing.get(:timer_rest_lines) { return set(bytes, :timer_overflowed, 0) }
  count = get(bytes, :timer_count)
  if count < 255 {
    return set(set(bytes, :timer_overflowed, 0), :timer_count, count + 1)
  }

  set(set(bytes, :timer_overflowed, 1), :timer_count, get(bytes, :timer_reload))
}

pub spec fn after_sound(bytes: [u8], timing: Timing, line: Int) -> [u8] {
  opaque

  claim result.size == bytes.size

  slot = Register.samples.address + (line + timing.get(:sound_delay_lines)) % lines_per_frame
  volume = get(bytes, :sound_volume)
  if volume == 0 { return poke(bytes, slot, 0) }

  phase = (get(bytes, :sound_phase) + get(bytes, :sound_pitch)) % 256
  waited = get(bytes, :sound_fade) + 1
  var now = set(bytes, :sound_phase, phase)
  if waited >= timing.get(:sound_fade_lines) {
    now = set(set(now, :sound_volume, volume - 1), :sound_fade, 0)
  } else {
    now = set(now, :sound_fade, waited)
  }

  poke(now, slot, if phase >= 128 { volume } else { 0 })
}

pub spec fn after_video(bytes: [u8], line: Int) -> [u8] {
  opaque

  claim result.size == bytes.size

  now = set(bytes, :video_line, line)
  if line < blank_lines { return now }
  row = line - blank_lines
  with_row(with_hits(now, row, 4), row, pixels_of(now, row, 4), 8)
}

// Notes each of the first few sprites that's drawn over sprite 0.
pub spec fn with_hits(bytes: [u8], row: Int, sprites: Int) -> [u8] {
  claim result.size == bytes.size

  if sprites <= 1 { return bytes }
  now = with_hits(bytes, row, sprites - 1)
  if pixels_in(bytes, sprites - 1, row) & pixels_in(bytes, 0, row) == 0 { return now }
  poke(now, Register.sprite_hit.address + sprites - 1, 1)
}

// A row of the first few sprites together. The leftmost pixel is the highest bit.
pub spec fn pixels_of(bytes: [u8], row: Int, sprites: Int) -> u64 {
  if sprites <= 0 { return 0 }
  pixels_of(bytes, row, sprites - 1) | pixels_in(bytes, sprites - 1, row)
}

pub spec fn pixels_in(bytes: [u8], sprite: Int, row: Int) -> u64 {
  top = peek(bytes, Register.sprite_y.address + sprite)
  if row != top and row != top + 1 { return 0 }
  shape_at(
    peek(bytes, Register.sprite_shape.address + sprite),
    peek(bytes, Register.sprite_x.address + sprite),
  )
}

pub spec fn shape_at(shape: Int, x: Int) -> u64 {
  if 0 <= shape < 256 and 0 <= x < 64 { (u64(shape) <<% 56) >> x } else { 0 }
}

// Draws the first few bytes of a row.
pub spec fn with_row(bytes: [u8], row: Int, pixels: u64, count: Int) -> [u8] {
  claim result.size == bytes.size

  if not 0 < count <= 8 { return bytes }
  at = Register.screen.address + 8 * row + count - 1
  poke(with_row(bytes, row, pixels, count - 1), at, pixels.be_bytes()[count - 1])
}

pub spec data Cpu { a: Int, x: Int, pc: Int, zero: Bool, carry: Bool, stall: Int, is_halted: Bool }

pub spec fn cpu_in(bytes: [u8]) -> Cpu {
  Cpu {
    a: get(bytes, :cpu_a),
    x: get(bytes, :cpu_x),
    pc: get(bytes, :cpu_pc),
    zero: get(bytes, :cpu_zero) != 0,
    carry: get(bytes, :cpu_carry) != 0,
    stall: get(bytes, :cpu_stall),
    is_halted: get(bytes, :cpu_halted) != 0,
  }
}

pub spec fn with_cpu(bytes: [u8], cpu: Cpu) -> [u8] {
  opaque

  claim result.size == bytes.size

  var now = set(set(bytes, :cpu_a, cpu.a), :cpu_x, cpu.x)
  now = set(set(now, :cpu_zero, Int(cpu.zero)), :cpu_carry, Int(cpu.carry))
  now = set(set(now, :cpu_stall, cpu.stall), :cpu_halted, Int(cpu.is_halted))
  set(now, :cpu_pc, cpu.pc)
}

// A new frame wakes a halted processor.
pub spec fn after_processor(machine: Machine, bytes: [u8], cycle: Int) -> [u8] {
  opaque

  claim result.size == bytes.size

  if cycle > 0 and get(bytes, :cpu_halted) != 0 { return bytes }
  cpu = Cpu { ..cpu_in(bytes), is_halted: false }
  with_cpu(next_memory(machine, cpu, bytes, cycle), next_cpu(machine, cpu, bytes, cycle))
}

pub spec fn next_cpu(machine: Machine, cpu: Cpu, bytes: [u8], cycle: Int) -> Cpu {
  if cpu.stall > 0 { return Cpu { ..cpu, stall: cpu.stall - 1 } }
  instruction = machine.program.rom[cpu.pc.floor_mod(256)]
  cpu.executed(instruction, operand(machine.timing, instruction, cpu, bytes, cycle), machine.timing)
}

pub spec fn next_memory(machine: Machine, cpu: Cpu, bytes: [u8], cycle: Int) -> [u8] {
  claim result.size == bytes.size

  instruction = machine.program.rom[cpu.pc.floor_mod(256)]
  address = cpu.address_of(instruction)
  if cpu.stall > 0 or is_out_of_reach(machine.timing, cycle, address) { return bytes }
  value = cpu.stores(instruction, operand(machine.timing, instruction, cpu, bytes, cycle))
    else return bytes
  poke(bytes, address, value)
}

pub spec fn Cpu.address_of(self, instruction: Instruction) -> Int {
  if instruction.mode is :indexed {
    (instruction.operand + @x) % 65_536
  } else {
    instruction.operand
  }
}

pub spec fn operand(
  timing: Timing,
  instruction: Instruction,
  cpu: Cpu,
  bytes: [u8],
  cycle: Int,
) -> Int {
  claim 0 <= result < 256

  if instruction.mode is :immediate { return instruction.operand % 256 }
  address = cpu.address_of(instruction)
  if is_out_of_reach(timing, cycle, address) { return 255 }
  is_reloading = get(bytes, :timer_overflowed) != 0
    and cycle % cycles_per_line < timing.get(:timer_reload_cycles)
  if address == Register.timer_count.address and is_reloading { 0 } else { peek(bytes, address) }
}

pub spec fn is_out_of_reach(timing: Timing, cycle: Int, address: Int) -> Bool {
  address <= Part.processor.last
    or (Register.sprite_x.address <= address < Register.sprite_shape.address + 4
      and cycle >= blank_lines * cycles_per_line
      and cycle % cycles_per_line < timing.get(:video_lock_cycles))
}

// What an instruction writes to its address, if anything.
pub spec fn Cpu.stores(self, instruction: Instruction, value: Int) -> Int? {
  match instruction.op {
    :store => @a
    :increment => (value + 1) % 256
    :decrement => (value + 255) % 256
    else => none
  }
}

pub spec fn Cpu.executed(self, instruction: Instruction, value: Int, timing: Timing) -> Cpu {
  cpu = Cpu { ..self, pc: (@pc + 1) % 256 }
  jumped = Cpu { ..self, pc: value }
  match instruction.op {
    :load => cpu.with_a(value)
    :store => cpu
    :add => Cpu { ..cpu.with_a((@a + value) % 256), carry: @a + value > 255 }
    :subtract => Cpu { ..cpu.with_a((@a + 256 - value) % 256), carry: @a < value }
    :compare => Cpu { ..cpu, carry: @a < value, zero: @a == value }
    :multiply => Cpu { ..cpu.with_a(@a * value % 256), stall: timing.get(:multiply_cycles) - 1 }
    :bit_and => cpu.with_a(@a & value)
    :bit_or => cpu.with_a(@a | value)
    :bit_xor => cpu.with_a(@a ^ value)
    :increment => Cpu { ..cpu, zero: value == 255 }
    :decrement => Cpu { ..cpu, zero: value == 1 }
    :load_x => Cpu { ..cpu, x: value, zero: value == 0 }
    :decrement_x => Cpu { ..cpu, x: (@x + 255) % 256, zero: @x == 1 }
    :jump => jumped
    :jump_zero => if @zero { jumped } else { cpu }
    :jump_not_zero => if @zero { cpu } else { jumped }
    :jump_carry => if @carry { jumped } else { cpu }
    :jump_no_carry => if @carry { cpu } else { jumped }
    :halt => Cpu { ..cpu, is_halted: true }
  }
}

spec fn Cpu.with_a(self, a: Int) -> Cpu { Cpu { ..self, a, zero: a == 0 } }
