// The processor. An instruction takes one cycle, apart from a multiply.
import ../layout { Address, Part, Register }
import ../program { Instruction, Program }
import ../rules {
  Cpu, after_processor_cycles, cpu_in, is_in_locals, is_out_of_reach, next_cpu, next_memory,
  operand, runs_in_locals, stays_halted, with_cpu,
}
import ../timing { Cycle, Timing, blank_lines, cycles_per_line }
import ./machine { Machine }
import ./memory { Memory }

// What a program reads where nothing answers.
const open_bus: u8 = 0xff

// Runs the cycles from `start` up to `end`, during which no device acts. The registers are kept in
// locals meanwhile, which is safe because a program can't address them.
pub fn run_processor(
  edit memory: Memory,
  program: Program,
  timing: Timing,
  start: Cycle,
  end: Cycle,
) {
  spec machine = Machine { program, timing }
  spec began = old memory.bytes
  spec is_awake = start < end and (start == 0 or not cpu_in(began).is_halted)
  claim if is_awake {
    memory.bytes == after_processor_cycles(machine, began, start, end)
  }

  var a = memory.get(:cpu_a), x = memory.get(:cpu_x), pc = memory.get(:cpu_pc)
  var zero = memory.get(:cpu_zero) != 0, carry = memory.get(:cpu_carry) != 0
  var stall = memory.get(:cpu_stall), is_halted = false
  for cycle in start..end {
    spec cpu = Cpu { a, x, pc, zero, carry, stall, is_halted }

    invariant not is_halted
    invariant if is_awake {
      is_in_locals(machine, began, start, cycle, cpu, memory.bytes)
    }

    spec bytes = memory.bytes
    spec before = cpu
    proof if is_awake { runs_in_locals(machine, began, start, cycle, before, bytes) }
    if stall > 0 {
      stall -= 1
      continue
    }

    instruction = program.rom[pc]
    pc = pc +% 1
    address = if instruction.mode is :indexed {
      instruction.operand +% x
    } else {
      instruction.operand
    }

    value = if instruction.mode is :immediate {
      u8.wrap(address)
    } else {
      load(memory, timing, cycle, address)
    }

    prove value == operand(timing, instruction, before, bytes, cycle)
    match instruction.op {
      :load => (a, zero) = with_zero_flag(value)
      :store => store(edit memory, timing, cycle, address, a)
      :add => {
        carry = value > 255 - a
        (a, zero) = with_zero_flag(a +% value)
      }
      :subtract => {
        carry = a < value
        (a, zero) = with_zero_flag(a -% value)
      }
      :compare => (carry, zero) = (a < value, a == value)
      :multiply => {
        (a, zero) = with_zero_flag(a *% value)
        stall = timing.get(:multiply_cycles) - 1
      }
      :bit_and => (a, zero) = with_zero_flag(a & value)
      :bit_or => (a, zero) = with_zero_flag(a | value)
      :bit_xor => (a, zero) = with_zero_flag(a ^ value)
      :increment => {
        store(edit memory, timing, cycle, address, value +% 1)
        zero = value == 255
      }
      :decrement => {
        store(edit memory, timing, cycle, address, value -% 1)
        zero = value == 1
      }
      :load_x => (x, zero) = with_zero_flag(value)
      :decrement_x => (x, zero) = with_zero_flag(x -% 1)
      :jump => pc = value
      :jump_zero => if zero { pc = value }
      :jump_not_zero => if not zero { pc = value }
      :jump_carry => if carry { pc = value }
      :jump_no_carry => if not carry { pc = value }
      :halt => is_halted = true
    }

    prove Cpu { a, x, pc, zero, carry, stall, is_halted } == next_cpu(machine, before, bytes, cycle)
    if is_halted {
      proof if is_awake { stays_halted(machine, began, start, cycle + 1, end) }
      break
    }
  }

  spec ended = with_cpu(memory.bytes, Cpu { a, x, pc, zero, carry, stall, is_halted })
  prove if is_awake { ended == after_processor_cycles(machine, began, start, end) }
  memory.set(:cpu_a, a)
  memory.set(:cpu_x, x)
  memory.set(:cpu_zero, u8(zero))
  memory.set(:cpu_carry, u8(carry))
  memory.set(:cpu_stall, stall)
  memory.set(:cpu_halted, u8(is_halted))
  memory.set(:cpu_pc, pc)
}

inline fn with_zero_flag(value: u8) -> (u8, Bool) { (value, value == 0) }

inline fn load(memory: Memory, timing: Timing, cycle: Cycle, address: Address) -> u8 {
  if address >= Part.ram.first { return memory.read(address) }
  if is_cut_off(timing, cycle, address) { return open_bus }
  if address == Register.timer_count.address and is_reloading(memory, timing, cycle) { return 0 }
  memory.read(address)
}

inline fn store(edit memory: Memory, timing: Timing, cycle: Cycle, address: Address, value: u8) {
  if not is_cut_off(timing, cycle, address) { memory.write(address, value) }
}

// A program never reaches the processor's registers, and the video has the sprites to itself at the
// start of each line that it draws.
inline fn is_cut_off(timing: Timing, cycle: Cycle, address: Address) -> Bool {
  claim result == is_out_of_reach(timing, cycle, address)

  if address <= Part.processor.last { return true }
  Register.sprite_x.address <= address < Register.sprite_shape.address + Register.sprite_shape.size
    and cycle >= blank_lines * cycles_per_line
    and cycle % cycles_per_line < timing.get(:video_lock_cycles)
}

// For a few cycles after the timer overflows, its new count hasn't reached the bus.
inline fn is_reloading(memory: Memory, timing: Timing, cycle: Cycle) -> Bool {
  memory.get(:timer_overflowed) != 0 and cycle % cycles_per_line < timing.get(:timer_reload_cycles)
}
