// Terms and lemmas for showing that stepping finds each cycle at which the machines part.
part of stepping

// The suspects are just the bytes that differ and aren't cosmetic.
spec fn are_suspects(suspects: [Suspect], a: [u8], b: [u8], cosmetic: Cosmetic) -> Bool {
  a.size == b.size
    and all_differ(suspects, a, b, cosmetic)
    and every at in 0..a.size { is_accounted_for(at, suspects, a, b, cosmetic) }
}

spec fn all_differ(suspects: [Suspect], a: [u8], b: [u8], cosmetic: Cosmetic) -> Bool {
  every suspect in suspects {
    peek(a, suspect.address) != peek(b, suspect.address) and not cosmetic.has(suspect.address)
  }
}

spec fn is_accounted_for(
  at: Int,
  suspects: [Suspect],
  a: [u8],
  b: [u8],
  cosmetic: Cosmetic,
) -> Bool {
  0 <= at < memory_size
    and (peek(a, at) == peek(b, at)
      or cosmetic.has(Address(at))
      or any suspect in suspects { suspect.address == at })
}

proof fn suspects_tell(frame: Frame, suspects: [Suspect], cycles: Int) {
  require are_suspects(suspects, frame.in_a(cycles), frame.in_b(cycles), frame.setup.cosmetic)
  claim frame.matches_after(cycles) == (suspects.size == 0)

  if suspects.size > 0 {
    prove peek(frame.in_a(cycles), suspects[0].address)
      != peek(frame.in_b(cycles), suspects[0].address)
  }
}

// These are the frame's splits, as far as its first few cycles show them.
spec fn Frame.is_told_by(self, splits: [Split], cycles: Int) -> Bool {
  if splits.size == 0 { return @matches_until(cycles) }
  last = splits[splits.size - 1]
  @matches_until(splits[0].cycle)
    and (every at in 0..splits.size - 1 { @has_split(splits[at]) })
    and if last.heals is none {
      last.cycle < cycles
        and @parts_at(last.cycle, last.difference)
        and @differs_between(last.cycle, cycles)
    } else {
      @has_split(last) and @matches_after(cycles)
    }
}

spec fn Frame.is_halted_after(self, cycles: Int) -> Bool {
  0 < cycles <= cycles_per_frame
    and cpu_in(@in_a(cycles)).is_halted
    and cpu_in(@in_b(cycles)).is_halted
}

proof fn lasts_to_the_end(frame: Frame, splits: [Split], cycles: Int, address: Address) {
  require frame.is_halted_after(cycles),
    frame.is_told_by(splits, cycles),
    not frame.matches_after(cycles)
  require not is_in_a_device(address), not frame.setup.cosmetic.has(address)
  require peek(frame.in_a(cycles), address) != peek(frame.in_b(cycles), address)
  claim frame.is_told_by(splits, cycles_per_frame)

  prove every later in cycles..cycles_per_frame + 1 { not frame.matches_after(later) } by {
    idles(frame.setup.a, frame.a, frame.buttons, cycles, later, address)
    idles(frame.setup.b, frame.b, frame.buttons, cycles, later, address)
  }
}

proof fn idles_to_the_next_line(frame: Frame, splits: [Split], cycles: Int) {
  spec next = cycles.ceil_div(cycles_per_line) * cycles_per_line

  require frame.is_halted_after(cycles)

  claim frame.in_a(next) == frame.in_a(cycles) and frame.in_b(next) == frame.in_b(cycles)
  claim if frame.is_told_by(splits, cycles) { frame.is_told_by(splits, next) }

  idles(frame.setup.a, frame.a, frame.buttons, cycles, next, 0)
  idles(frame.setup.b, frame.b, frame.buttons, cycles, next, 0)
  prove every later in cycles..next + 1 {
    frame.matches_after(later) == frame.matches_after(cycles)
  } by {
    idles(frame.setup.a, frame.a, frame.buttons, cycles, later, 0)
    idles(frame.setup.b, frame.b, frame.buttons, cycles, later, 0)
  }
}
