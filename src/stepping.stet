// Steps two machines through one frame, to find the writes at which they part.
import ./cosmetic { Cosmetic }
import ./layout { Address, Span, memory_size }
import ./machine { Machine, Writer, next_instruction }
import ./memory { Memory }
import ./program { Program }
import ./recording { Buttons }
import ./state { State, is_translated }
import ./timing { Cycle, Timing, cycles_per_frame }

// The two machines to compare.
pub data Setup {
  a: Machine,
  b: Machine,
  cosmetic: Cosmetic,
  // Whether a State can stand in for each machine's memory, and which of its bits aren't cosmetic.
  is_translated: Bool,
  compared: State,
}

// Gives two machines the same program, with its cosmetic memory and any more.
pub fn Setup.new(program: Program, a: Timing, b: Timing, more_cosmetic: [Span] = []) -> Setup {
  own = program.symbols.filter(symbol => symbol.is_cosmetic).map(symbol => symbol.span)
  cosmetic = Cosmetic(own + more_cosmetic)
  Setup {
    is_translated: is_translated(program, cosmetic),
    compared: State.of(address => if cosmetic.has(address) { 0 } else { 255 }),
    a: Machine { program, timing: a },
    b: Machine { program, timing: b },
    cosmetic,
  }
}

// A byte that differs after a cycle, when the machines matched before it. Only `confirm` makes one.
pub type Difference {
  pub readonly address: Address,
  pub readonly before: u8,
  pub readonly in_a: u8,
  pub readonly in_b: u8,
}

// A cycle at which the machines part.
pub data Split {
  cycle: Cycle,
  difference: Difference,
  writer: Writer,
  // The instruction that each machine ran in that cycle, if the processor is the writer.
  instructions: (u8?, u8?),
  // The cycle after which the machines match again, if they do in this frame.
  heals: Cycle? = none,
}

// A byte that differs now, and the part in whose turn it began to.
data Suspect { address: Address, writer: Writer }

// Runs a frame that two matching memories end differently, and returns its first split and the one
// that lasts.
pub fn first_and_lasting(
  setup: Setup,
  edit a: Memory,
  edit b: Memory,
  buttons: Buttons,
) -> (Split, Split) {
  splits = step_through_frame(setup, edit a, edit b, buttons)
  if splits.is_empty() or splits[splits.size - 1].heals is not none {
    panic("stepping a frame didn't repeat it")
  }

  (splits[0], splits[splits.size - 1])
}

// Runs one frame on two memories that match, and returns each cycle at which they part.
fn step_through_frame(
  setup: Setup,
  edit a: Memory,
  edit b: Memory,
  buttons: Buttons,
) -> List<Split> {
  var splits = List<Split>(), suspects = List<Suspect>()
  for cycle in 0..cycles_per_frame {
    // Each checkpoint is now the previous cycle, so only this cycle's writes are looked at.
    a.save()
    b.save()
    matched = suspects.is_empty()
    instructions = (next_instruction(a, cycle), next_instruction(b, cycle))
    for writer in Writer.all {
      setup.a.take_turn(writer, edit a, buttons, cycle, cycle + 1)
      setup.b.take_turn(writer, edit b, buttons, cycle, cycle + 1)
      update_suspects(edit suspects, a, b, setup.cosmetic, writer)
    }

    if matched and suspects.first() is some(first) {
      splits.push(Split {
        cycle,
        difference: confirm(a, b, setup.cosmetic, first.address)
          else panic("a write went unnoticed"),
        writer: first.writer,
        instructions: if first.writer is :processor { instructions } else { (none, none) },
      })
    } else if not matched and suspects.is_empty() {
      splits[splits.size - 1].heals = cycle
    }
  }

  splits
}

// Keeps the suspects in the order of their turns, so that a device's write comes before what the
// processor makes of it in the same cycle. Within a turn, the lowest address comes first.
fn update_suspects(
  edit suspects: List<Suspect>,
  a: Memory,
  b: Memory,
  cosmetic: Cosmetic,
  writer: Writer,
) {
  if a.touched.is_empty() and b.touched.is_empty() { return }
  suspects.retain(suspect => a.read(suspect.address) != b.read(suspect.address))
  for address in (a.touched + b.touched).sorted() {
    if a.read(address) == b.read(address) or cosmetic.has(address) { continue }
    if suspects.all(suspect => suspect.address != address) {
      suspects.push(Suspect { address, writer })
    }
  }
}

// Checks a suspect against the actual bytes, all 64 KB of them. Each memory's checkpoint has to be
// the previous cycle.
fn confirm(a: Memory, b: Memory, cosmetic: Cosmetic, address: Address) -> Difference? {
  claim (result is not none)
    == (a.bytes[address] != b.bytes[address]
      and not cosmetic.has(address)
      and cosmetic.match_below(a.checkpoint, b.checkpoint, memory_size))
  claim if result is some(found) {
    found.address == address
      and found.in_a == a.bytes[address]
      and found.in_b == b.bytes[address]
      and found.before == a.checkpoint[address]
      and found.before == b.checkpoint[address]
  }

  if a.read(address) == b.read(address) or cosmetic.has(address) { return none }
  if cosmetic.first_difference(a.checkpoint, b.checkpoint) is not none { return none }
  Difference {
    address,
    before: a.checkpoint[address],
    in_a: a.read(address),
    in_b: b.read(address),
  }
}
