// The whole machine. Its state is a Memory, and this is what doesn't change as it runs.
import ../program { Program }
import ../recording { Buttons }
import ../rules { after_cycles, after_processor_cycles, after_turn, runs_a_line, stays_halted }
import ../timing { Cycle, ScanLine, Timing, cycles_per_line }
import ./devices { tick_pad, tick_sound, tick_timer, tick_video }
import ./memory { Memory }
import ./processor { run_processor }

pub data Machine { program: Program, timing: Timing }

// The parts that write to memory, in the order of their turns within a cycle.
pub type Writer = pad | timer | sound | video | processor

// Runs a frame's cycles from `start` up to `end`.
pub fn Machine.run(self, edit memory: Memory, buttons: Buttons, start: Cycle, end: Cycle) {
  claim memory.checkpoint == old memory.checkpoint
  claim if start == 0 {
    memory.bytes == after_cycles(self, old memory.bytes, buttons, end)
  }

  var cycle = start
  while cycle < end {
    stop = min(end, (cycle / cycles_per_line + 1) * cycles_per_line)
    proof if start == 0 { runs_a_line(self, old memory.bytes, buttons, cycle, stop) }
    @take_turn(:pad, edit memory, buttons, cycle, stop)
    @take_turn(:timer, edit memory, buttons, cycle, stop)
    @take_turn(:sound, edit memory, buttons, cycle, stop)
    @take_turn(:video, edit memory, buttons, cycle, stop)
    @take_turn(:processor, edit memory, buttons, cycle, stop)
    cycle = stop
  }
}

// Does one part's work for some cycles of one line.
pub inline fn Machine.take_turn(
  self,
  writer: Writer,
  edit memory: Memory,
  buttons: Buttons,
  start: Cycle,
  end: Cycle,
) {
  spec began = old memory.bytes
  claim memory.checkpoint == old memory.checkpoint
  claim (old memory.touched).is_prefix_of(memory.touched)
  claim if start < end and writer is :processor {
    memory.bytes == after_processor_cycles(self, began, start, end)
  }

  claim if end == start + 1 or writer is not :processor {
    memory.bytes == after_turn(self, writer, began, buttons, start)
  }

  line = ScanLine(start / cycles_per_line)
  begins_line = start % cycles_per_line == 0
  match writer {
    :pad => if begins_line { tick_pad(edit memory, @timing, line, buttons) }
    :timer => if begins_line { tick_timer(edit memory, @timing, line) }
    :sound => if begins_line { tick_sound(edit memory, @timing, line) }
    :video => if begins_line { tick_video(edit memory, line) }
    :processor => if is_awake(memory, start) {
      run_processor(edit memory, @program, @timing, start, end)
    }
  }
}

// Returns where in the ROM the instruction is that this cycle will run, if it will run one.
pub fn next_instruction(memory: Memory, cycle: Cycle) -> u8? {
  if is_awake(memory, cycle) and memory.get(:cpu_stall) == 0 { memory.get(:cpu_pc) } else { none }
}

// A new frame wakes a halted processor.
inline fn is_awake(memory: Memory, cycle: Cycle) -> Bool {
  cycle == 0 or memory.get(:cpu_halted) == 0
}
