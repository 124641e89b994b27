// Turns the translated machines' checkpoint into whole memories, for the interpreter to step from.
//
// A State leaves out the screen, the meter and most of the samples. But every frame writes all of
// those afresh, so interpreting the frame before the checkpoint brings them back.
import ./machine { Machine }
import ./memory { Memory }
import ./pair { Pair }
import ./state { State }
import ./stepping { Setup }
import ./timing { cycles_per_frame }

// `previous` is a frame before `pair`, or none if that's at power-on.
pub fn whole_memories(setup: Setup, previous: Pair?, pair: Pair) -> (Memory, Memory) {
  (whole_memory(setup.a, previous?.a, pair.a), whole_memory(setup.b, previous?.b, pair.b))
}

fn whole_memory(machine: Machine, previous: State?, state: State) -> Memory {
  var memory = Memory()
  if previous is some(before) {
    before.copy_to(edit memory)
    machine.run(edit memory, state.buttons(), 0, cycles_per_frame)
  }

  if State.of(address => memory.read(address)) != state { panic("the translation went astray") }
  memory.save()
  memory
}
