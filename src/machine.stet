// The whole machine. Its state is a Memory, and this is what doesn't change as it runs.
import ./devices { tick_pad, tick_sound, tick_timer, tick_video }
import ./layout { Part }
import ./memory { Memory }
import ./processor { run_processor }
import ./program { Program }
import ./recording { Buttons }
import ./timing { Cycle, ScanLine, Timing, cycles_per_line }

pub data Machine { program: Program, timing: Timing }

// Runs a frame's cycles from `start` up to `end`.
pub fn Machine.run(self, edit memory: Memory, buttons: Buttons, start: Cycle, end: Cycle) {
  @run_observed(edit memory, buttons, start, end, (_, _) => {})
}

// The same, calling `observe` each time that a part has had its turn.
pub inline fn Machine.run_observed(
  self,
  edit memory: Memory,
  buttons: Buttons,
  start: Cycle,
  end: Cycle,
  observe: fn(Part, Memory),
) {
  var cycle = start
  while cycle < end {
    line = ScanLine(cycle / cycles_per_line)
    if cycle % cycles_per_line == 0 {
      tick_pad(edit memory, @timing, line, buttons)
      observe(:pad, memory)
      tick_timer(edit memory, @timing, line)
      observe(:timer, memory)
      tick_sound(edit memory, @timing, line)
      observe(:sound, memory)
      tick_video(edit memory, line)
      observe(:video, memory)
    }

    stop = min(end, (line + 1) * cycles_per_line)
    if is_awake(memory, cycle) {
      run_processor(edit memory, @program, @timing, cycle, stop)
      observe(:processor, memory)
    }

    cycle = stop
  }
}

// A new frame wakes a halted processor.
inline fn is_awake(memory: Memory, cycle: Cycle) -> Bool {
  cycle == 0 or memory.get(:cpu_halted) == 0
}
