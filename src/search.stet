// Plays a recording on two machines, and finds the first frame that they end differently.
//
// Either of two engines does the playing. The one in translation/ is fast, but runs only the
// built-in game, and only by whole frames. The one in interpreter/ runs any program, and can stop
// between cycles, so it always steps the frame that's reported.
part proofs/search

import ./agreement { bytes_agree, bytes_agree_until, frame_of, frames_join }
import ./interpreter/memory { Memory }
import ./interpreter/replay { replay }
import ./interpreter/stepping { Frame, Split, first_and_lasting }
import ./layout { Address }
import ./recording { Recording }
import ./rules { after_frames }
import ./setup { Setup }
import ./timing { cycles_per_frame }
import ./translation/checking { Alarm, Checked, check, sums_agree }
import ./translation/checkpoint { whole_memories }
import ./translation/state {
  masks_compare_bytes, states_stand_for_memories, translating_is_running,
}

pub data Desync {
  frame: Size,
  // The frame's first split, and the one that lasts to its end. They're often the same.
  first: Split,
  lasting: Split,
  // Each byte that differs when the frame ends, with its values in A and B.
  damage: List<(Address, u8, u8)>,
}

pub data Outcome {
  desync: Desync?,
  frames_checked: Size,
  // How many changed bytes the two checksum trees took in.
  bytes_summed: Int,
}

pub fn search(setup: Setup, recording: Recording) -> Outcome {
  claim result.is_true(setup, recording)
  claim if setup.is_translated { sums_agree_until(setup, recording, result.frames_agreed()) }
  claim if not setup.is_translated { bytes_agree_until(setup, recording, result.frames_agreed()) }
  claim match result.desync {
    some(desync) => desync.parts(setup, recording)
    none => machines_agree(setup, recording)
  }

  if not setup.is_translated { return interpreted_search(setup, recording) }
  conclude_translated(setup, recording, check(setup, recording))
}

// Some frame of the recording ends with different bytes that aren't cosmetic.
pub spec fn machines_part(setup: Setup, recording: Recording) -> Bool {
  opaque
  any frames in 1..recording.frames + 1 { not bytes_agree(setup, recording, frames) }
}

// The machines match when the recording ends, and after every frame. In the built-in game, it's
// their checksums that are the same after every frame.
pub spec fn machines_agree(setup: Setup, recording: Recording) -> Bool {
  opaque
  bytes_agree(setup, recording, recording.frames)
    and if setup.is_translated {
      sums_agree_until(setup, recording, recording.frames)
    } else {
      bytes_agree_until(setup, recording, recording.frames)
    }
}

// The machines part, and this is a true report of it.
pub spec fn Desync.parts(self, setup: Setup, recording: Recording) -> Bool {
  machines_part(setup, recording) and @is_true(setup, recording)
}

// The frames before the reported one, or all of them if none is reported.
spec fn Outcome.frames_agreed(self) -> Int { @desync?.frame else @frames_checked }

// What's reported is true of two machines that run each cycle from power-on.
spec fn Outcome.is_true(self, setup: Setup, recording: Recording) -> Bool {
  bytes_agree(setup, recording, @frames_agreed()) and match @desync {
    some(desync) => desync.is_true(setup, recording) and @frames_checked == desync.frame + 1
    none => @frames_checked == recording.frames
  }
}

spec fn Desync.is_true(self, setup: Setup, recording: Recording) -> Bool {
  @frame < recording.frames
    and not bytes_agree(setup, recording, @frame + 1)
    and @describes(frame_of(setup, recording, @frame))
}

spec fn Desync.describes(self, frame: Frame) -> Bool {
  frame.has_splits(@first, @lasting)
    and frame.setup.cosmetic.lists_differences(
      @damage,
      frame.in_a(cycles_per_frame),
      frame.in_b(cycles_per_frame),
      frame.a.size,
    )
}

// None of these frames ends with different checksums.
spec fn sums_agree_until(setup: Setup, recording: Recording, end: Int) -> Bool {
  every frames in 1..end + 1 { sums_agree(setup, recording, frames) }
}

// The translation's alarm is never false, and never for cosmetic bytes alone. So it's not just that
// a false one would stop the program when its frame is stepped.
pub proof fn alarms_are_real(setup: Setup, recording: Recording, checked: Checked) {
  require setup.is_translated, checked.is_right(setup, recording, 0)
  claim if checked.alarm is not none { not bytes_agree(setup, recording, checked.pair.frames + 1) }

  if checked.alarm is not none { states_tell(setup, recording, checked.pair.frames + 1) }
}

fn conclude_translated(setup: Setup, recording: Recording, checked: Checked) -> Outcome {
  claim (start_again called) == not checked.pair.a.has_same_bytes(checked.pair.b, setup.cosmetic)
  claim if setup.is_translated and checked.is_right(setup, recording, 0) {
    result.is_true(setup, recording) and sums_agree_until(setup, recording, result.frames_agreed())
  }

  spec is_sound = setup.is_translated and checked.is_right(setup, recording, 0)
  Checked { pair, previous: _, cursor: _, bytes_summed, alarm } = checked
  proof masks_compare_bytes(pair.a, pair.b, setup.compared, setup.cosmetic)
  if not pair.a.matches(pair.b, setup.compared) { return start_again(setup, recording) }

  proof if is_sound { states_tell(setup, recording, pair.frames) }
  found = alarm else {
    // The scout ends the last leg early if it sees the machines part.
    if pair.frames != recording.frames { panic("the scout went astray") }
    return Outcome { desync: none, frames_checked: pair.frames, bytes_summed }
  }

  var (a, b) = whole_memories(setup, checked)
  proof if is_sound { frames_join(setup, recording, pair.frames) }
  desync = examine(setup, edit a, edit b, pair.frames, found)
  Outcome { desync, frames_checked: pair.frames + 1, bytes_summed }
}

// Different bytes can have the same checksum. If they did, this searches again the slow way.
fn start_again(setup: Setup, recording: Recording) -> Outcome {
  claim result.is_true(setup, recording)
  claim if setup.is_translated { sums_agree_until(setup, recording, result.frames_agreed()) }

  outcome = interpreted_search(setup, recording)
  proof if setup.is_translated {
    prove every frames in 1..outcome.frames_agreed() + 1 {
      sums_agree(setup, recording, frames)
    } by {
      states_tell(setup, recording, frames)
    }
  }

  outcome
}

// Runs the frame that raised an alarm, and then restores the checkpoint before it and steps it.
fn examine(setup: Setup, edit a: Memory, edit b: Memory, frame: Size, alarm: Alarm) -> Desync {
  proved require a.checkpoint == a.bytes and b.checkpoint == b.bytes
  spec examined = Frame { setup, a: old a.bytes, b: old b.bytes, buttons: alarm.buttons }
  claim result.frame == frame
  claim if examined.matches_after(0) {
    result.describes(examined) and not examined.matches_after(cycles_per_frame)
  }

  setup.a.run(edit a, alarm.buttons, 0, cycles_per_frame)
  setup.b.run(edit b, alarm.buttons, 0, cycles_per_frame)
  damage = setup.cosmetic.differences(a.bytes, b.bytes)

  // The trees may have missed a byte, if its checksum cancelled another's, but can't have added
  // one.
  if not alarm.damage.all(byte => damage.has(byte)) { panic("the checksums went astray") }

  a.restore()
  b.restore()
  (first, lasting) = first_and_lasting(setup, edit a, edit b, alarm.buttons)
  Desync { frame, first, lasting, damage }
}

fn interpreted_search(setup: Setup, recording: Recording) -> Outcome {
  claim result.is_true(setup, recording)
  claim bytes_agree_until(setup, recording, result.frames_agreed())

  var played = replay(setup, recording)
  bytes_summed = played.a.tree.updates + played.b.tree.updates
  proof frames_join(setup, recording, played.frames_agreed())
  buttons = played.alarm
    else return Outcome { desync: none, frames_checked: played.frames, bytes_summed }
  damage = played.a.tree.differences(played.b.tree)
    .map(address => (address, played.a.memory.read(address), played.b.memory.read(address)))

  played.a.memory.restore()
  played.b.memory.restore()
  alarm = Alarm { buttons, damage }
  desync = examine(setup, edit played.a.memory, edit played.b.memory, played.frames - 1, alarm)
  Outcome { desync, frames_checked: played.frames, bytes_summed }
}
