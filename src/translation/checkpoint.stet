// Turns the translated machines' checkpoint into whole memories, for the interpreter to step from.
//
// A State leaves out the screen, the meter and most of the samples. But every frame writes all of
// those afresh, so interpreting the frame before the checkpoint brings them back.
import ../game { game }
import ../interpreter/machine { Machine }
import ../interpreter/memory { Memory }
import ../recording { Recording }
import ../rules { after_frames }
import ../setup { Setup }
import ../timing { cycles_per_frame }
import ./checking { Checked }
import ./state { State, one_frame_restores_the_rest, played }

// The memories are as they were after the last frame that raised no alarm.
pub fn whole_memories(setup: Setup, checked: Checked) -> (Memory, Memory) {
  claim result.0.checkpoint == result.0.bytes and result.1.checkpoint == result.1.bytes

  // All 64 KB are those of a machine that ran from power-on, cosmetic or not.
  claim every recording: Recording {
    if setup.is_translated and checked.is_right(setup, recording, 0) {
      result.0.bytes == after_frames(setup.a, recording, checked.pair.frames)
        and result.1.bytes == after_frames(setup.b, recording, checked.pair.frames)
    }
  }

  (
    whole_memory(setup.a, checked.previous?.a, checked.pair.a),
    whole_memory(setup.b, checked.previous?.b, checked.pair.b),
  )
}

spec fn restores(machine: Machine, previous: State?, state: State, bytes: [u8]) -> Bool {
  every recording: Recording {
    every frames in 0..recording.frames + 1 {
      if is_played(machine, previous, state, recording, frames) {
        bytes == after_frames(machine, recording, frames)
      }
    }
  }
}

spec fn is_played(
  machine: Machine,
  previous: State?,
  state: State,
  recording: Recording,
  frames: Int,
) -> Bool {
  machine.program.rom == game.rom
    and state == played(machine.timing, recording, frames)
    and previous
      == if frames == 0 { none } else { some(played(machine.timing, recording, frames - 1)) }
}

fn whole_memory(machine: Machine, previous: State?, state: State) -> Memory {
  claim result.checkpoint == result.bytes and restores(machine, previous, state, result.bytes)

  var memory = Memory()
  if previous is some(before) {
    before.copy_to(edit memory)
    spec partial = memory.bytes
    machine.run(edit memory, state.buttons(), 0, cycles_per_frame)
    prove every recording: Recording {
      every frames in 0..recording.frames + 1 {
        if is_played(machine, previous, state, recording, frames) {
          memory.bytes == after_frames(machine, recording, frames)
        }
      }
    } by {
      one_frame_restores_the_rest(machine, recording, frames - 1, partial)
    }
  }

  if State.of(address => memory.read(address)) != state { panic("the translation went astray") }
  memory.save()
  memory
}
