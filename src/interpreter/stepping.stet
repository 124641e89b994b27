// Steps two machines through one frame, to find the writes at which they part.
part proofs/stepping

import ../cosmetic { Cosmetic }
import ../layout { Address, Part, memory_size }
import ../recording { Buttons }
import ../rules { after_cycle, after_cycles, after_turn, cpu_in, idles, peek }
import ../setup { Setup }
import ../timing { Cycle, cycles_per_frame, cycles_per_line }
import ./machine { Writer, next_instruction }
import ./memory { Memory, only_touched_bytes_change }

// A byte that differs after a cycle, when the machines matched before it. Only `confirm` makes one.
pub type Difference {
  pub readonly address: Address,
  pub readonly before: u8,
  pub readonly in_a: u8,
  pub readonly in_b: u8,
}

// A cycle at which the machines part.
pub data Split {
  cycle: Cycle,
  difference: Difference,
  writer: Writer,
  // The instruction that each machine ran in that cycle, if the processor is the writer.
  instructions: (u8?, u8?),
  // The cycle after which the machines match again, if they do in this frame.
  heals: Cycle? = none,
}

// Both machines' bytes as a frame begins, and the buttons that are held in it.
pub spec data Frame { setup: Setup, a: [u8], b: [u8], buttons: Buttons }

pub spec fn Frame.in_a(self, cycles: Int) -> [u8] { after_cycles(@setup.a, @a, @buttons, cycles) }
pub spec fn Frame.in_b(self, cycles: Int) -> [u8] { after_cycles(@setup.b, @b, @buttons, cycles) }

// After so many cycles, every byte is cosmetic or is the same in both machines.
pub spec fn Frame.matches_after(self, cycles: Int) -> Bool {
  opaque
  @setup.cosmetic.match_below(@in_a(cycles), @in_b(cycles), memory_size)
}

// The byte isn't cosmetic, and has these values before the split's cycle and after it. The machines
// matched before that cycle, and differ after each one from then until the split heals, if it does.
pub spec fn Frame.has_split(self, split: Split) -> Bool {
  @parts_at(split.cycle, split.difference)
    and @differs_between(split.cycle, split.heals else cycles_per_frame)
    and if split.heals is some(cycle) {
      split.cycle < cycle < cycles_per_frame and @matches_after(cycle + 1)
    }
}

spec fn Frame.parts_at(self, cycle: Int, found: Difference) -> Bool {
  opaque
  0 <= cycle < cycles_per_frame
    and @matches_after(cycle)
    and not @setup.cosmetic.has(found.address)
    and peek(@in_a(cycle), found.address) == found.before
    and peek(@in_b(cycle), found.address) == found.before
    and peek(@in_a(cycle + 1), found.address) == found.in_a
    and peek(@in_b(cycle + 1), found.address) == found.in_b
    and found.in_a != found.in_b
}

spec fn Frame.differs_between(self, start: Int, end: Int) -> Bool {
  every cycles in start + 1..end + 1 { not @matches_after(cycles) }
}

spec fn Frame.matches_until(self, cycle: Int) -> Bool {
  every cycles in 0..cycle + 1 { @matches_after(cycles) }
}

// No cycle before the first split leaves a difference, and the lasting one never heals.
pub spec fn Frame.has_splits(self, first: Split, lasting: Split) -> Bool {
  @has_split(first)
    and @matches_until(first.cycle)
    and @has_split(lasting)
    and lasting.heals is none
}

// A byte that differs now, and the part in whose turn it began to.
data Suspect { address: Address, writer: Writer }

// Runs a frame that two matching memories end differently, and returns its first split and the one
// that lasts.
pub fn first_and_lasting(
  setup: Setup,
  edit a: Memory,
  edit b: Memory,
  buttons: Buttons,
) -> (Split, Split) {
  spec frame = Frame { setup, a: old a.bytes, b: old b.bytes, buttons }
  claim if frame.matches_after(0) { frame.has_splits(result.0, result.1) }

  splits = step_through_frame(setup, edit a, edit b, buttons)
  if splits.is_empty() or splits[splits.size - 1].heals is not none {
    panic("stepping a frame didn't repeat it")
  }

  (splits[0], splits[splits.size - 1])
}

// Steps one frame on two memories that match, and returns each cycle at which they part. It stops
// early if the rest of the frame can't change that.
fn step_through_frame(
  setup: Setup,
  edit a: Memory,
  edit b: Memory,
  buttons: Buttons,
) -> List<Split> {
  spec frame = Frame { setup, a: old a.bytes, b: old b.bytes, buttons }
  claim if frame.matches_after(0) { frame.is_told_by(result, cycles_per_frame) }

  var splits = List<Split>(), suspects = List<Suspect>()
  var cycle = 0
  while cycle < cycles_per_frame {
    invariant 0 <= cycle <= cycles_per_frame
      and a.bytes == frame.in_a(cycle)
      and b.bytes == frame.in_b(cycle)
    invariant if frame.matches_after(0) {
      are_suspects(suspects, a.bytes, b.bytes, setup.cosmetic) and frame.is_told_by(splits, cycle)
    }

    proof if frame.matches_after(0) { suspects_tell(frame, suspects, cycle) }

    // Each checkpoint is now the previous cycle, so only this cycle's writes are looked at.
    a.save()
    b.save()
    matched = suspects.is_empty()
    instructions = (next_instruction(a, cycle), next_instruction(b, cycle))
    step_cycle(setup, edit a, edit b, buttons, cycle, edit suspects)
    prove a.checkpoint == frame.in_a(cycle) and b.checkpoint == frame.in_b(cycle)
    prove a.bytes == frame.in_a(cycle + 1) and b.bytes == frame.in_b(cycle + 1)
    proof if frame.matches_after(0) { suspects_tell(frame, suspects, cycle + 1) }
    if matched and suspects.first() is some(first) {
      splits.push(Split {
        cycle,
        difference: confirm(a, b, setup.cosmetic, first.address)
          else panic("a write went unnoticed"),
        writer: first.writer,
        instructions: if first.writer is :processor { instructions } else { (none, none) },
      })
    } else if not matched and suspects.is_empty() {
      splits[splits.size - 1].heals = cycle
    }

    cycle += 1
    prove if frame.matches_after(0) { frame.is_told_by(splits, cycle) }
    if a.get(:cpu_halted) != 0 and b.get(:cpu_halted) != 0 {
      // Only the devices are left, and they act on the first cycle of a line.
      if suspects.first_where(suspect => not is_in_a_device(suspect.address)) is some(suspect) {
        proof if frame.matches_after(0) { lasts_to_the_end(frame, splits, cycle, suspect.address) }
        break
      }

      proof idles_to_the_next_line(frame, splits, cycle)
      cycle = cycle.round_up(cycles_per_line)
    }
  }

  splits
}

// Gives each part its turn.
inline fn step_cycle(
  setup: Setup,
  edit a: Memory,
  edit b: Memory,
  buttons: Buttons,
  cycle: Cycle,
  edit suspects: List<Suspect>,
) {
  claim a.checkpoint == old a.checkpoint and b.checkpoint == old b.checkpoint
  claim a.bytes == after_cycle(setup.a, old a.bytes, buttons, cycle)
  claim b.bytes == after_cycle(setup.b, old b.bytes, buttons, cycle)
  claim if are_suspects(old suspects, old a.bytes, old b.bytes, setup.cosmetic) {
    are_suspects(suspects, a.bytes, b.bytes, setup.cosmetic)
  }

  if cycle % cycles_per_line == 0 {
    take_turns(setup, :pad, edit a, edit b, buttons, cycle, edit suspects)
    take_turns(setup, :timer, edit a, edit b, buttons, cycle, edit suspects)
    take_turns(setup, :sound, edit a, edit b, buttons, cycle, edit suspects)
    take_turns(setup, :video, edit a, edit b, buttons, cycle, edit suspects)
  }

  take_turns(setup, :processor, edit a, edit b, buttons, cycle, edit suspects)
}

fn is_in_a_device(address: Address) -> Bool { Part.pad.first <= address <= Part.video.last }

// Gives one part its turn in both machines. The suspects stay in the order of their turns, so that
// a device's write comes before what the processor makes of it in the same cycle. Within a turn,
// the lowest address comes first.
fn take_turns(
  setup: Setup,
  writer: Writer,
  edit a: Memory,
  edit b: Memory,
  buttons: Buttons,
  cycle: Cycle,
  edit suspects: List<Suspect>,
) {
  spec were_suspects = are_suspects(old suspects, old a.bytes, old b.bytes, setup.cosmetic)
  claim a.checkpoint == old a.checkpoint and b.checkpoint == old b.checkpoint
  claim a.bytes == after_turn(setup.a, writer, old a.bytes, buttons, cycle)
  claim b.bytes == after_turn(setup.b, writer, old b.bytes, buttons, cycle)
  claim if were_suspects { are_suspects(suspects, a.bytes, b.bytes, setup.cosmetic) }

  setup.a.take_turn(writer, edit a, buttons, cycle, cycle + 1)
  setup.b.take_turn(writer, edit b, buttons, cycle, cycle + 1)
  suspects.retain(suspect => a.read(suspect.address) != b.read(suspect.address))

  proof {
    only_touched_bytes_change(old a, a)
    only_touched_bytes_change(old b, b)
  }

  earlier = suspects.size
  add_suspects(edit suspects, a, b, setup.cosmetic, writer)
  add_suspects(edit suspects, b, a, setup.cosmetic, writer)
  spec unsorted = suspects
  prove if were_suspects { are_suspects(unsorted, a.bytes, b.bytes, setup.cosmetic) }
  if suspects.size > earlier + 1 { suspects[earlier..].sort_by(suspect => suspect.address) }
  prove is_permutation(suspects, unsorted)
}

inline fn add_suspects(
  edit suspects: List<Suspect>,
  ours: Memory,
  theirs: Memory,
  cosmetic: Cosmetic,
  writer: Writer,
) {
  claim (old suspects).is_prefix_of(suspects)
  claim if all_differ(old suspects, ours.bytes, theirs.bytes, cosmetic) {
    all_differ(suspects, ours.bytes, theirs.bytes, cosmetic)
  }

  claim every address in ours.touched {
    is_accounted_for(address, suspects, ours.bytes, theirs.bytes, cosmetic)
  }

  for address in ours.touched {
    if ours.read(address) == theirs.read(address) or cosmetic.has(address) { continue }
    if suspects.all(suspect => suspect.address != address) {
      suspects.push(Suspect { address, writer })
    }
  }
}

// Checks a suspect against the actual bytes, all of them. Each memory's checkpoint has to be
// the previous cycle.
fn confirm(a: Memory, b: Memory, cosmetic: Cosmetic, address: Address) -> Difference? {
  claim (result is not none)
    == (a.bytes[address] != b.bytes[address]
      and not cosmetic.has(address)
      and cosmetic.match_below(a.checkpoint, b.checkpoint, memory_size))
  claim if result is some(found) {
    found.address == address
      and found.in_a == a.bytes[address]
      and found.in_b == b.bytes[address]
      and found.before == a.checkpoint[address]
      and found.before == b.checkpoint[address]
  }

  if a.read(address) == b.read(address) or cosmetic.has(address) { return none }
  if cosmetic.first_difference(a.checkpoint, b.checkpoint) is not none { return none }
  Difference {
    address,
    before: a.checkpoint[address],
    in_a: a.read(address),
    in_b: b.read(address),
  }
}
