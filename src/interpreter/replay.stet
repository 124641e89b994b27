// Plays any program on two machines, and compares their checksum trees after each frame.
import ../agreement { bytes_agree_until, frames_join }
import ../cosmetic { Cosmetic }
import ../layout { memory_size }
import ../recording { Buttons, Cursor, Recording }
import ../rules { after_cycles, after_frames }
import ../setup { Setup }
import ../timing { cycles_per_frame }
import ./checksum_tree { InterpreterTree, cosmetic_bytes_raise_no_alarm }
import ./machine { Machine }
import ./memory { Memory }

// One machine's state in the interpreter. Between frames, its checkpoint is the start of the frame
// that has just run.
pub data InterpreterReplica { memory: Memory, tree: InterpreterTree }

fn InterpreterReplica.new() -> InterpreterReplica {
  InterpreterReplica { memory: Memory(), tree: InterpreterTree() }
}

fn InterpreterReplica.run_frame(edit self, machine: Machine, cosmetic: Cosmetic, buttons: Buttons) {
  claim @memory.checkpoint == (old @memory).bytes
  claim @memory.bytes == after_cycles(machine, (old @memory).bytes, buttons, cycles_per_frame)
  claim if (old self).is_summed(cosmetic) { @is_summed(cosmetic) }

  @memory.save()
  machine.run(edit @memory, buttons, 0, cycles_per_frame)
  @tree.catch_up(@memory, cosmetic)
}

spec fn InterpreterReplica.is_summed(self, cosmetic: Cosmetic) -> Bool {
  @tree.covers(@memory.bytes, cosmetic)
}

spec fn InterpreterReplica.matches(self, other: InterpreterReplica, cosmetic: Cosmetic) -> Bool {
  cosmetic.match_below(@memory.bytes, other.memory.bytes, memory_size)
}

// Two machines that have played from power-on, until an alarm or the end of the recording.
pub data Replay {
  a: InterpreterReplica,
  b: InterpreterReplica,
  frames: Size,
  // The buttons of the frame that raised the alarm, if one did.
  alarm: Buttons?,
}

pub spec fn Replay.frames_agreed(self) -> Int {
  if @alarm is none { @frames } else { @frames - 1 }
}

pub spec fn Replay.is_played(self, setup: Setup, recording: Recording) -> Bool {
  @a.memory.bytes == after_frames(setup.a, recording, @frames)
    and @b.memory.bytes == after_frames(setup.b, recording, @frames)
    and match @alarm {
      some(buttons) => 0 < @frames <= recording.frames
        and buttons == recording.buttons_at(@frames - 1)
        and @a.memory.checkpoint == after_frames(setup.a, recording, @frames - 1)
        and @b.memory.checkpoint == after_frames(setup.b, recording, @frames - 1)
      none => @frames == recording.frames
    }
}

spec fn have_played(
  a: InterpreterReplica,
  b: InterpreterReplica,
  setup: Setup,
  recording: Recording,
  frames: Int,
) -> Bool {
  frames <= recording.frames
    and a.is_summed(setup.cosmetic)
    and b.is_summed(setup.cosmetic)
    and a.memory.bytes == after_frames(setup.a, recording, frames)
    and b.memory.bytes == after_frames(setup.b, recording, frames)
    and bytes_agree_until(setup, recording, frames)
}

pub fn replay(setup: Setup, recording: Recording) -> Replay {
  claim result.is_played(setup, recording)

  // No frame's memories are compared whole.
  claim Cosmetic.first_difference never called and Cosmetic.differences never called

  // An alarm is never false, and never for cosmetic bytes alone. Nor is one ever missed.
  claim if result.alarm is not none { not result.a.matches(result.b, setup.cosmetic) }
  claim bytes_agree_until(setup, recording, result.frames_agreed())

  var a = InterpreterReplica(), b = InterpreterReplica(), frames: Size = 0, cursor = Cursor()
  while cursor.frame < recording.frames {
    invariant cursor.frame == frames and recording.has_cursor(cursor)

    run = recording.next_run(edit cursor, recording.frames)
    while frames < cursor.frame {
      invariant have_played(a, b, setup, recording, frames)

      a.run_frame(setup.a, setup.cosmetic, run.buttons)
      b.run_frame(setup.b, setup.cosmetic, run.buttons)

      // The machines are now where the next frame begins.
      proof frames_join(setup, recording, frames)
      frames += 1
      if differ(a, b, setup.cosmetic) { return Replay { a, b, frames, alarm: run.buttons } }
    }
  }

  Replay { a, b, frames, alarm: none }
}

// Whether the frame that has just run parted two machines that matched before it.
fn differ(a: InterpreterReplica, b: InterpreterReplica, cosmetic: Cosmetic) -> Bool {
  proved require a.is_summed(cosmetic) and b.is_summed(cosmetic)
  proved require cosmetic.match_below(a.memory.checkpoint, b.memory.checkpoint, memory_size)
  claim result == not a.matches(b, cosmetic)

  // The trees leave cosmetic bytes out, so different roots mean that some other byte differs.
  proof if a.matches(b, cosmetic) {
    cosmetic_bytes_raise_no_alarm(a.tree, b.tree, a.memory.bytes, b.memory.bytes, cosmetic)
  }

  // Different bytes can have the same root, but they'd be among those that the frame changed.
  a.tree.root != b.tree.root
    or has_changed_apart(a.memory, b.memory, cosmetic)
    or has_changed_apart(b.memory, a.memory, cosmetic)
}

fn has_changed_apart(ours: Memory, theirs: Memory, cosmetic: Cosmetic) -> Bool {
  ours.touched.any(
    address => ours.read(address) != theirs.read(address) and not cosmetic.has(address)
  )
}
