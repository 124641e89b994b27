// Steps two machines through one frame, to find the writes at which they part.
import ./cosmetic { Cosmetic }
import ./layout { Address, Part, Span, memory_size }
import ./machine { Machine, Writer, next_instruction }
import ./memory { Memory }
import ./program { Program }
import ./recording { Buttons }
import ./state { State, is_translated, masks_the_samples }
import ./timing { Cycle, Timing, cycles_per_frame, cycles_per_line }

// The two machines to compare.
pub type Setup {
  pub readonly a: Machine,
  pub readonly b: Machine,
  pub readonly cosmetic: Cosmetic,
  // Whether a State can stand in for each machine's memory, and which of its bits aren't cosmetic.
  pub readonly is_translated: Bool,
  pub readonly compared: State,
}
  claim @compared.is_mask_of(@cosmetic)
  claim if @is_translated { @compared.has_no_samples() }

// Gives two machines the same program, with its cosmetic memory and any more.
pub fn Setup.new(program: Program, a: Timing, b: Timing, more_cosmetic: [Span] = []) -> Setup {
  own = program.symbols.filter(symbol => symbol.is_cosmetic).map(symbol => symbol.span)
  cosmetic = Cosmetic(own + more_cosmetic)
  compared = State.of(address => if cosmetic.has(address) { 0 } else { 255 })
  translated = is_translated(program, cosmetic)
  proof if translated { masks_the_samples(compared, cosmetic) }
  Setup {
    is_translated: translated,
    compared,
    a: Machine { program, timing: a },
    b: Machine { program, timing: b },
    cosmetic,
  }
}

// A byte that differs after a cycle, when the machines matched before it. Only `confirm` makes one.
pub type Difference {
  pub readonly address: Address,
  pub readonly before: u8,
  pub readonly in_a: u8,
  pub readonly in_b: u8,
}

// A cycle at which the machines part.
pub data Split {
  cycle: Cycle,
  difference: Difference,
  writer: Writer,
  // The instruction that each machine ran in that cycle, if the processor is the writer.
  instructions: (u8?, u8?),
  // The cycle after which the machines match again, if they do in this frame.
  heals: Cycle? = none,
}

// A byte that differs now, and the part in whose turn it began to.
data Suspect { address: Address, writer: Writer }

// Runs a frame that two matching memories end differently, and returns its first split and the one
// that lasts.
pub fn first_and_lasting(
  setup: Setup,
  edit a: Memory,
  edit b: Memory,
  buttons: Buttons,
) -> (Split, Split) {
  splits = step_through_frame(setup, edit a, edit b, buttons)
  if splits.is_empty() or splits[splits.size - 1].heals is not none {
    panic("stepping a frame didn't repeat it")
  }

  (splits[0], splits[splits.size - 1])
}

// Steps one frame on two memories that match, and returns each cycle at which they part. It stops
// early if the rest of the frame can't change that.
fn step_through_frame(
  setup: Setup,
  edit a: Memory,
  edit b: Memory,
  buttons: Buttons,
) -> List<Split> {
  var splits = List<Split>(), suspects = List<Suspect>()
  var cycle = 0
  while cycle < cycles_per_frame {
    // Each checkpoint is now the previous cycle, so only this cycle's writes are looked at.
    a.save()
    b.save()
    matched = suspects.is_empty()
    instructions = (next_instruction(a, cycle), next_instruction(b, cycle))
    if cycle % cycles_per_line == 0 {
      for device in devices {
        take_turns(setup, device, edit a, edit b, buttons, cycle, edit suspects)
      }
    }

    take_turns(setup, :processor, edit a, edit b, buttons, cycle, edit suspects)
    if matched and suspects.first() is some(first) {
      splits.push(Split {
        cycle,
        difference: confirm(a, b, setup.cosmetic, first.address)
          else panic("a write went unnoticed"),
        writer: first.writer,
        instructions: if first.writer is :processor { instructions } else { (none, none) },
      })
    } else if not matched and suspects.is_empty() {
      splits[splits.size - 1].heals = cycle
    }

    cycle += 1
    if a.get(:cpu_halted) != 0 and b.get(:cpu_halted) != 0 {
      // Only the devices are left, and they act on the first cycle of a line.
      if suspects.any(suspect => not is_in_a_device(suspect.address)) { break }
      cycle = cycle.round_up(cycles_per_line)
    }
  }

  splits
}

const devices: [Writer; 4] = [:pad, :timer, :sound, :video]

fn is_in_a_device(address: Address) -> Bool { Part.pad.first <= address <= Part.video.last }

// Gives one part its turn in both machines. The suspects stay in the order of their turns, so that
// a device's write comes before what the processor makes of it in the same cycle. Within a turn,
// the lowest address comes first.
fn take_turns(
  setup: Setup,
  writer: Writer,
  edit a: Memory,
  edit b: Memory,
  buttons: Buttons,
  cycle: Cycle,
  edit suspects: List<Suspect>,
) {
  setup.a.take_turn(writer, edit a, buttons, cycle, cycle + 1)
  setup.b.take_turn(writer, edit b, buttons, cycle, cycle + 1)
  suspects.retain(suspect => a.read(suspect.address) != b.read(suspect.address))

  earlier = suspects.size
  add_suspects(edit suspects, a, b, setup.cosmetic, writer)
  add_suspects(edit suspects, b, a, setup.cosmetic, writer)
  if suspects.size > earlier + 1 { suspects[earlier..].sort_by(suspect => suspect.address) }
}

inline fn add_suspects(
  edit suspects: List<Suspect>,
  ours: Memory,
  theirs: Memory,
  cosmetic: Cosmetic,
  writer: Writer,
) {
  for address in ours.touched {
    if ours.read(address) == theirs.read(address) or cosmetic.has(address) { continue }
    if suspects.all(suspect => suspect.address != address) {
      suspects.push(Suspect { address, writer })
    }
  }
}

// Checks a suspect against the actual bytes, all of them. Each memory's checkpoint has to be
// the previous cycle.
fn confirm(a: Memory, b: Memory, cosmetic: Cosmetic, address: Address) -> Difference? {
  claim (result is not none)
    == (a.bytes[address] != b.bytes[address]
      and not cosmetic.has(address)
      and cosmetic.match_below(a.checkpoint, b.checkpoint, memory_size))
  claim if result is some(found) {
    found.address == address
      and found.in_a == a.bytes[address]
      and found.in_b == b.bytes[address]
      and found.before == a.checkpoint[address]
      and found.before == b.checkpoint[address]
  }

  if a.read(address) == b.read(address) or cosmetic.has(address) { return none }
  if cosmetic.first_difference(a.checkpoint, b.checkpoint) is not none { return none }
  Difference {
    address,
    before: a.checkpoint[address],
    in_a: a.read(address),
    in_b: b.read(address),
  }
}
