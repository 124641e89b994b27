// Plays a recording on two machines, and finds the first frame that they end differently.
import cost
import ./checking { Checked, can_check, check, sums_agree }
import ./checkpoint { whole_memories }
import ./checksums { Tree, cosmetic_bytes_raise_no_alarm }
import ./cosmetic { Cosmetic }
import ./layout { Address, memory_size }
import ./machine { Machine }
import ./memory { Memory }
import ./recording { Buttons, Recording }
import ./state { masks_compare_bytes, played }
import ./stepping { Setup, Split, first_and_lasting }
import ./timing { cycles_per_frame }

pub data Desync {
  frame: Size,
  // The frame's first split, and the one that lasts to its end. They're often the same.
  first: Split,
  lasting: Split,
  // Each byte that differs when the frame ends, with its values in A and B.
  damage: List<(Address, u8, u8)>,
}

pub data Outcome {
  desync: Desync?,
  frames_checked: Size,
  // How many changed bytes the two checksum trees took in.
  bytes_summed: Int,
}

pub fn search(setup: Setup, recording: Recording) -> Outcome {
  // The interpreter, which has its own claims, only takes over after a missed difference.
  claim if can_check(setup, recording) { result.is_true(setup, recording) or start_again called }

  if not setup.is_translated { return interpreted_search(setup, recording) }
  conclude_translated(setup, recording, check(setup, recording))
}

// What the translated game's search promises.
spec fn Outcome.is_true(self, setup: Setup, recording: Recording) -> Bool {
  agreed = @desync?.frame else recording.frames

  // No frame before the reported one ends with different checksums, and that's the whole recording
  // if none is reported. After those frames, the machines really have the same bytes.
  (every frames in 1..agreed + 1 { sums_agree(setup, recording, frames) })
    and bytes_agree(setup, recording, agreed)
    and if @desync is some(desync) {
      // An alarm is never false, and never for cosmetic bytes alone.
      desync.frame < recording.frames
        and not bytes_agree(setup, recording, desync.frame + 1)
        and @frames_checked == desync.frame + 1
    } else {
      @frames_checked == recording.frames
    }
}

// After so many frames of play, every byte is cosmetic, or is the same in both machines.
spec fn bytes_agree(setup: Setup, recording: Recording, frames: Int) -> Bool {
  played(setup.a.timing, recording, frames)
    .has_same_bytes(played(setup.b.timing, recording, frames), setup.cosmetic)
}

fn conclude_translated(setup: Setup, recording: Recording, checked: Checked) -> Outcome {
  spec is_borne_out = checked.pair.a.has_same_bytes(checked.pair.b, setup.cosmetic)
  claim (start_again called) == not is_borne_out
  claim if is_borne_out and checked.is_right(setup, recording, 0) {
    result.is_true(setup, recording)
  }

  Checked { pair, previous: _, cursor: _, bytes_summed, alarm } = checked
  proof masks_compare_bytes(pair.a, pair.b, setup.compared, setup.cosmetic)
  if not pair.a.matches(pair.b, setup.compared) { return start_again(setup, recording) }

  found = alarm else {
    // The scout ends the last leg early if it sees the machines part.
    if pair.frames != recording.frames { panic("the scout went astray") }
    return Outcome { desync: none, frames_checked: pair.frames, bytes_summed }
  }

  proof same_bytes_have_the_same_sums(setup, recording, pair.frames + 1)
  var (a, b) = whole_memories(setup, checked)
  damage = damage_in_frame(setup, edit a, edit b, found.buttons)

  // The trees may have missed a byte, if its checksum cancelled another's, but can't have added
  // one.
  if not found.damage.all(byte => damage.has(byte)) { panic("the translation went astray") }
  (first, lasting) = first_and_lasting(setup, edit a, edit b, found.buttons)
  desync = Desync { frame: pair.frames, first, lasting, damage }
  Outcome { desync, frames_checked: pair.frames + 1, bytes_summed }
}

proof fn same_bytes_have_the_same_sums(setup: Setup, recording: Recording, frames: Int) {
  claim if bytes_agree(setup, recording, frames) { sums_agree(setup, recording, frames) }

  masks_compare_bytes(
    played(setup.a.timing, recording, frames),
    played(setup.b.timing, recording, frames),
    setup.compared,
    setup.cosmetic,
  )
}

// Different bytes can have the same checksum. If they did, this searches again the slow way.
fn start_again(setup: Setup, recording: Recording) -> Outcome {
  conclude(setup, recording, replay(setup, recording, :bytes))
}

// Interprets a frame, lists the bytes that differ when it ends, and goes back to the checkpoint.
fn damage_in_frame(
  setup: Setup,
  edit a: Memory,
  edit b: Memory,
  buttons: Buttons,
) -> List<(Address, u8, u8)> {
  claim a.bytes == old a.checkpoint and b.bytes == old b.checkpoint

  setup.a.run(edit a, buttons, 0, cycles_per_frame)
  setup.b.run(edit b, buttons, 0, cycles_per_frame)
  damage = setup.cosmetic.differences(a.bytes, b.bytes)
  a.restore()
  b.restore()
  damage
}

// One machine's state in the interpreter. Between frames, its checkpoint is the start of the frame
// that has just run.
type Replica { memory: Memory, tree: Tree }

fn Replica.new() -> Replica { Replica { memory: Memory(), tree: Tree() } }

fn Replica.run_frame(edit self, machine: Machine, cosmetic: Cosmetic, buttons: Buttons) {
  claim @memory.checkpoint == (old @memory).bytes
  claim if (old self).is_summed(cosmetic) { @is_summed(cosmetic) }

  // Besides running the cycles, it only visits the bytes that changed in this frame or the last.
  claim cost.steps()
    <= 2 * cycles_per_frame
      + 40
      + 2 * (old @memory).touched.size
      + @memory.touched.size * (cosmetic.spans.size + 2)

  @memory.save()
  machine.run(edit @memory, buttons, 0, cycles_per_frame)
  @tree.catch_up(@memory, cosmetic)
}

spec fn Replica.is_summed(self, cosmetic: Cosmetic) -> Bool {
  @tree.covers(@memory.bytes, cosmetic)
}

spec fn Replica.matches(self, other: Replica, cosmetic: Cosmetic) -> Bool {
  cosmetic.match_below(@memory.bytes, other.memory.bytes, memory_size)
}

type Evidence = checksums | bytes

// Two machines that have played from power-on, until an alarm or the end of the recording.
data Replay {
  a: Replica,
  b: Replica,
  frames: Size,
  // The buttons of the frame that raised the alarm, if one did.
  alarm: Buttons?,
}

fn replay(setup: Setup, recording: Recording, evidence: Evidence) -> Replay {
  // An alarm is never false, and never for cosmetic bytes alone.
  claim if result.alarm is not none { not result.a.matches(result.b, setup.cosmetic) }
  claim if evidence is :bytes { result.is_borne_out(setup.cosmetic) }

  var a = Replica(), b = Replica(), frames: Size = 0
  for run in recording.runs() {
    invariant a.is_summed(setup.cosmetic) and b.is_summed(setup.cosmetic)

    for _ in 0..run.frames {
      invariant a.is_summed(setup.cosmetic) and b.is_summed(setup.cosmetic)
      invariant evidence is :checksums or a.matches(b, setup.cosmetic)

      a.run_frame(setup.a, setup.cosmetic, run.buttons)
      b.run_frame(setup.b, setup.cosmetic, run.buttons)
      frames += 1
      if differ(a, b, setup.cosmetic, evidence) {
        return Replay { a, b, frames, alarm: run.buttons }
      }
    }
  }

  Replay { a, b, frames, alarm: none }
}

fn differ(a: Replica, b: Replica, cosmetic: Cosmetic, evidence: Evidence) -> Bool {
  proved require a.is_summed(cosmetic) and b.is_summed(cosmetic)
  claim if result { not a.matches(b, cosmetic) }
  claim if evidence is :checksums { cost.steps() <= 2 }

  // The trees leave cosmetic bytes out, so different roots mean that some other byte differs.
  proof if a.matches(b, cosmetic) {
    cosmetic_bytes_raise_no_alarm(a.tree, b.tree, a.memory.bytes, b.memory.bytes, cosmetic)
  }

  match evidence {
    :checksums => a.tree.root != b.tree.root
    :bytes => cosmetic.first_difference(a.memory.bytes, b.memory.bytes) is not none
  }
}

// The last frame that raised no alarm really ended with the same bytes in both machines.
spec fn Replay.is_borne_out(self, cosmetic: Cosmetic) -> Bool {
  if @alarm is none {
    @a.matches(@b, cosmetic)
  } else {
    cosmetic.match_below(@a.memory.checkpoint, @b.memory.checkpoint, memory_size)
  }
}

// Different memories can have the same checksum. If they did, this starts again the slow way.
fn verified(setup: Setup, recording: Recording, take played: Replay) -> Replay {
  claim result.is_borne_out(setup.cosmetic)

  missed = if played.alarm is none {
    setup.cosmetic.first_difference(played.a.memory.bytes, played.b.memory.bytes)
  } else {
    setup.cosmetic.first_difference(played.a.memory.checkpoint, played.b.memory.checkpoint)
  }

  if missed is none { played } else { replay(setup, recording, :bytes) }
}

fn interpreted_search(setup: Setup, recording: Recording) -> Outcome {
  conclude(setup, recording, replay(setup, recording, :checksums))
}

fn conclude(setup: Setup, recording: Recording, take by_checksums: Replay) -> Outcome {
  var played = verified(setup, recording, by_checksums)
  bytes_summed = played.a.tree.updates + played.b.tree.updates
  buttons = played.alarm
    else return Outcome { desync: none, frames_checked: played.frames, bytes_summed }
  damage = played.a.tree.differences(played.b.tree)
    .map(address => (address, played.a.memory.read(address), played.b.memory.read(address)))

  played.a.memory.restore()
  played.b.memory.restore()
  (first, lasting) = first_and_lasting(setup, edit played.a.memory, edit played.b.memory, buttons)
  desync = Desync { frame: played.frames - 1, first, lasting, damage }
  Outcome { desync, frames_checked: played.frames, bytes_summed }
}
